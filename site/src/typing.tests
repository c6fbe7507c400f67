// The title, labels and bottle that are on show are those that the room uses.
import random
import test_tabs { BrowserTab, css }
import ./page_helpers {
  build_room_a, drag, enter, ink, new_room, notices, open_game, open_on_phone, outcomes, board,
  saved_rooms, skip_replay, swipe, touch,
}
import ./rules/gesture { Tool }
import ./rules/room { Room }

with test_tabs

fn new_room_on_phone() -> BrowserTab {
  tab = open_on_phone()
  new_room(tab)
  tab
}

const fields: List<Text> = ["Title", "Bottle", "Plumb’s label", "Oolu’s label"]

fn expect_fields_to_show_the_room(tab: BrowserTab) {
  level = saved_rooms(tab)[0].level
  expect fields.map(field => tab.value(field))
    == [level.title, "{level.bottle}", "{level.parcels[0].limit}", "{level.parcels[1].limit}"]
}

test "a new label replays the deliveries, and is a step of the same Undo as a stroke" {
  tab = build_room_a()
  skip_replay(tab)
  enter(tab, "Plumb’s label", "10")
  expect outcomes(tab) == ["On its way", "On its way"]
  skip_replay(tab)
  expect outcomes(tab) == ["Broken", "Delivered"]
  expect tab.texts(css(".knock"))[0] == "Hardest hit 10.8 Breaks above 10 m/s"
  tab.click("Undo")
  expect tab.value("Plumb’s label") == "15" and ink(tab) == "9 used 21 left"
  tab.click("Undo")
  expect ink(tab) == "0 used 30 left"
  tab.click("Redo")
  enter(tab, "Bottle", "9")
  expect ink(tab) == "9 used 0 left"
}

test "a refused entry says why, is put back, and adds no step to Undo" {
  set_time_limit(120s)
  tab = build_room_a()
  for (field, typed, reason) in [
    ("Plumb’s label", "0", "A label is a speed of 1 to 30."),
    ("Plumb’s label", "31", "A label is a speed of 1 to 30."),
    ("Plumb’s label", "", "A label is a speed of 1 to 30."),
    ("Bottle", "", "A bottle holds 1 to 60 ink."),
    ("Bottle", "61", "A bottle holds 1 to 60 ink."),
    ("Bottle", "8", "The bottle can’t hold less than the ink that’s drawn."),
    ("Title", "", "A title has 1 to 40 characters, and can’t be blank."),
    ("Title", "x".repeat(41)[..], "A title has 1 to 40 characters, and can’t be blank."),
  ] {
    before = tab.value(field)
    enter(tab, field, typed)
    expect notices(tab) == [reason] and tab.value(field) == before
  }

  tab.click("Undo")
  expect ink(tab) == "0 used 30 left" and tab.is_disabled("Undo")
}

test "an entry moves no button from under the press that ends it" {
  set_time_limit(120s)
  (width, height) = each((360, 740), (1024, 700))
  tab = build_room_a()
  tab.resize(width, height)
  for (field, typed) in [("Title", "W".repeat(40)[..]), ("Bottle", "60"), ("Plumb’s label", "10")] {
    skip_replay(tab)
    tab.type(field, typed)
    before = tab.bounding_boxes(css(".builder button, .sharing"))
    tab.press("enter")
    expect tab.bounding_boxes(css(".builder button, .sharing")).map(box => box.y)
      == before.map(box => box.y)
  }
}

test "a finger's stroke takes the label that was just typed, as a step of its own" {
  tab = new_room_on_phone()
  tab.type("Plumb’s label", "10")
  swipe(tab, 8.0, 10.0, 16.0, 14.0)
  expect tab.is_disabled("Share") and ink(tab) == "9 used 21 left"
  skip_replay(tab)
  expect outcomes(tab) == ["Broken", "Delivered"]
  expect tab.texts(css(".knock"))[0] == "Hardest hit 10.8 Breaks above 10 m/s"
  tab.tap("Undo")
  expect ink(tab) == "0 used 30 left" and tab.value("Plumb’s label") == "10"
  tab.tap("Undo")
  expect tab.value("Plumb’s label") == "15" and tab.is_disabled("Undo")
}

test "a title that's typed before a finger's stroke outlasts a reload" {
  tab = new_room_on_phone()
  tab.type("Title", "Lobby")
  swipe(tab, 8.0, 10.0, 16.0, 14.0)
  tab.reload()
  expect tab.value("Title") == "Lobby" and ink(tab) == "9 used 21 left"
}

test "a finger's stroke is paid for from the bottle that was just typed, unless that's refused" {
  (typed, bottle, reason, count) = each(
    ("9", "9", "There isn’t enough ink. Erase a ramp to get its ink back.", "9 used 0 left"),
    ("8", "30", "The bottle can’t hold less than the ink that’s drawn.", "13 used 17 left"),
  )
  tab = new_room_on_phone()
  swipe(tab, 8.0, 10.0, 16.0, 14.0)
  tab.type("Bottle", typed)
  swipe(tab, 1.0, 20.0, 5.0, 20.0)
  expect tab.value("Bottle") == bottle and ink(tab) == count and notices(tab) == [reason]
}

// Reads the notices, and the room after each Undo until it's as it was at the start.
fn take_back(tab: BrowserTab, start: Room) -> (List<Text>, List<Room>) {
  said = notices(tab)
  var versions = List<Room>()
  while saved_rooms(tab) != [start] {
    expect versions.size < 2
    versions.extend(saved_rooms(tab))
    tab.press_in(board(), "ctrl+z")
  }

  (said, versions)
}

test "with any tool, a finger ends any entry as it comes down, and does just what a mouse does" {
  set_time_limit(120s)
  tool = each(Tool.all)
  tab = new_room_on_phone()
  swipe(tab, 8.0, 10.0, 16.0, 14.0)
  tab.tap(tool.label)
  start = saved_rooms(tab)[0]

  // Move takes Plumb's hatch, and Adjust and Erase take the ramp.
  (x, y) = if tool == :move { (10.0, 5.0) } else { (12.0, 12.0) }
  for (field, typed) in [("Title", "Lobby"), ("Bottle", "10"), ("Oolu’s label", "31")] {
    tab.type(field, typed)
    touch(tab, x, y)
    expect_fields_to_show_the_room(tab)
    tab.cancel_touch()
    _ = take_back(tab, start)

    tab.type(field, typed)
    swipe(tab, x, y, x - 3.0, y + 2.0)
    by_finger = take_back(tab, start)
    tab.type(field, typed)
    drag(tab, x, y, x - 3.0, y + 2.0)
    expect by_finger == take_back(tab, start) and not by_finger.1.is_empty()
  }
}

test "a figure that isn't a whole number is refused with the reason, and put back" {
  set_time_limit(120s)
  key = each("enter", "tab")
  tab = build_room_a()
  label_reason = "A label has to be a whole number from 1 to 30."
  bottle_reason = "A bottle has to hold a whole number of ink, from 1 to 60."
  for (field, typed, kept, reason) in [
    ("Plumb’s label", "10.5", "15", label_reason),
    ("Plumb’s label", "10.0", "15", label_reason),
    ("Plumb’s label", "1e1", "15", label_reason),
    ("Bottle", "8.5", "30", bottle_reason),
    ("Bottle", "12.5", "30", bottle_reason),
    ("Bottle", "2.5", "30", bottle_reason),
    ("Bottle", "1e30", "30", bottle_reason),
  ] {
    tab.type(field, typed)
    tab.press(key)
    expect tab.value(field) == kept and notices(tab) == [reason]
    tab.focus(board())
    expect tab.value(field) == kept and ink(tab) == "9 used 21 left"
  }

  skip_replay(tab)
  expect outcomes(tab) == ["Delivered", "Delivered"] and ink(tab) == "9 used 21 left"
  tab.click("Undo")
  expect ink(tab) == "0 used 30 left" and tab.is_disabled("Undo")
  tab.type("Plumb’s label", "10")
  tab.press(key)
  expect saved_rooms(tab)[0].level.parcels[0].limit == 10 and notices(tab) == []
}

test "a leading zero, a plus sign or a trailing point is taken, but not a figure that's out of range" {
  tab = open_game()
  new_room(tab)
  for (typed, taken) in [("010", "10"), ("+11", "11"), ("12.", "12")] {
    enter(tab, "Plumb’s label", typed)
    expect tab.value("Plumb’s label") == taken and notices(tab) == []
  }

  for typed in ["100", "-3"] {
    enter(tab, "Plumb’s label", typed)
    expect tab.value("Plumb’s label") == "12" and notices(tab) == ["A label is a speed of 1 to 30."]
  }
}

type Ending = enter | tab | stroke

// A number field ignores most other keys. The blanks make it likelier that a scrap stands alone.
const scraps: List<Text> = [
  "", "", "0", "1", "2", "12", "99999999999999999999", ".", ".5", "e", "e1", "-",
]

test "whatever is typed as a figure is either used as it stands, or refused with one notice" {
  set_time_limit(120s)
  ending = each(Ending.all)
  tab = new_room_on_phone()
  var rng = random.new(u32(Int(ending)))
  for _ in 0..16 {
    field = fields[1 + rng.below(3)]
    typed = List.filled_by(2, _ => scraps[rng.below(scraps.size)]).join("")
    before = tab.value(field)
    tab.type(field, typed)
    if ending == :stroke { swipe(tab, 2.0, 20.0, 2.0, 20.0) } else { tab.press(ending.name) }
    expect_fields_to_show_the_room(tab)

    // The browser hands "12." to the page as "12".
    figure = (typed.strip_suffix(".") else typed).parse_digits(10) else 0
    if 1 <= figure <= (if field == "Bottle" { 60 } else { 30 }) {
      expect tab.value(field) == "{figure}" and notices(tab) == []
    } else {
      expect tab.value(field) == before and notices(tab).size == 1
    }
  }
}

test "text that's no number at all gets just the one notice when a stroke ends it" {
  tab = new_room_on_phone()
  tab.type("Bottle", "--")
  if each(false, true) { swipe(tab, 1.0, 20.0, 5.0, 20.0) } else { drag(tab, 1.0, 20.0, 5.0, 20.0) }
  expect tab.value("Bottle") == "30"
    and ink(tab) == "4 used 26 left"
    and not tab.is_focused("Bottle")
  expect not tab.has_text(css("body"), "Please enter")
  expect notices(tab) == ["A bottle has to hold a whole number of ink, from 1 to 60."]
}
