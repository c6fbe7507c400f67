import test_tabs { BrowserTab, css, wait }
import ./paint/colors { color_of }
import ./playing {
  build_room_a, color_at, drag_and_hold, enter, heading, ink, notices, outcomes, room, skip_replay,
}

with test_tabs

fn guests(tab: BrowserTab) -> List<Text> { tab.texts(css(".deliveries h3")) }

test "a new label replays the deliveries, and is a step of the same Undo as a stroke" {
  tab = build_room_a()
  skip_replay(tab)
  enter(tab, "Plumb’s label", "10")
  expect outcomes(tab) == ["On its way", "On its way"]
  skip_replay(tab)
  expect outcomes(tab) == ["Broken", "Delivered"]
  expect tab.texts(css(".knock"))[0] == "Hardest hit 10.8 Breaks above 10 m/s"
  tab.click("Undo")
  expect tab.value("Plumb’s label") == "15" and ink(tab) == "9 used 21 left"
  tab.click("Undo")
  expect ink(tab) == "0 used 30 left"
  tab.click("Redo")
  enter(tab, "Bottle", "9")
  expect ink(tab) == "9 used 0 left"
}

test "a refused entry says why, is put back, and adds no step to Undo" {
  set_time_limit(120s)
  tab = build_room_a()
  for (field, typed, reason) in [
    ("Plumb’s label", "0", "A label is a speed of 1 to 30."),
    ("Plumb’s label", "31", "A label is a speed of 1 to 30."),
    ("Plumb’s label", "", "A label is a speed of 1 to 30."),
    ("Bottle", "", "A bottle holds 1 to 60 ink."),
    ("Bottle", "61", "A bottle holds 1 to 60 ink."),
    ("Bottle", "8", "The bottle can’t hold less than the ink that’s drawn."),
    ("Title", "", "A title has 1 to 40 characters, and can’t be blank."),
    ("Title", "x".repeat(41)[..], "A title has 1 to 40 characters, and can’t be blank."),
  ] {
    before = tab.value(field)
    enter(tab, field, typed)
    expect notices(tab) == [reason] and tab.value(field) == before
  }

  tab.click("Remove Oolu")
  expect notices(tab) == ["A room needs at least two guests."] and guests(tab).size == 2
  tab.click("Undo")
  expect ink(tab) == "0 used 30 left" and tab.is_disabled("Undo")
}

test "guests come and go, up to four, and the room is kept" {
  set_time_limit(120s)
  tab = build_room_a()
  for button in ["Add Tock", "Add Blorp", "Add Krabb"] { tab.click(button) }
  expect notices(tab) == ["A room takes at most four guests."]
  tab.click("Remove Plumb")
  enter(tab, "Title", "dear e. a.")
  tab.reload()
  expect guests(tab) == ["Envoy Oolu", "Legate Tock", "Attaché Blorp"]
  expect heading(tab) == "Workshop · Built by you: dear e. a." and ink(tab) == "9 used 21 left"
  expect color_at(tab, room(), 1.0, 14.0) == color_of(:tock)
}

test "the room turns back when the guest whose way up it is has gone" {
  tab = build_room_a()
  tab.click("Add Tock")
  tab.click("Turn the room Tock’s way up")
  wait(1s)
  expect color_at(tab, room(), 20.0, 23.0) != color_of(:plumb)
  tab.click(each("Remove Tock", "Undo"))
  expect color_at(tab, room(), 20.0, 23.0) == color_of(:plumb)
}

test "an entry moves no button from under the press that ends it" {
  set_time_limit(120s)
  (width, height) = each((360, 740), (1024, 700))
  tab = build_room_a()
  tab.resize(width, height)
  for (field, typed) in [("Title", "W".repeat(40)[..]), ("Bottle", "60"), ("Plumb’s label", "10")] {
    skip_replay(tab)
    tab.type(field, typed)
    before = tab.bounding_boxes(css(".builder button, .sharing"))
    tab.press("enter")
    expect tab.bounding_boxes(css(".builder button, .sharing")).map(box => box.y)
      == before.map(box => box.y)
  }
}

test "the busiest room and its shelf fit a phone and a small laptop, and hold still in a move" {
  set_time_limit(120s)
  (width, height) = each((320, 740), (1024, 700))
  tab = build_room_a()
  for guest in ["Vesper", "Blorp"] { tab.click("Add {guest}") }
  enter(tab, "Title", "W".repeat(40))
  tab.resize(width, height)
  expect not tab.overflows_horizontally(css("html"))
  tab.click("Workshop")
  expect not tab.overflows_horizontally(css(".shelf"))
  tab.click("Close")

  tab.click("Move")
  tab.hover(room())
  before = tab.bounding_box(room())
  drag_and_hold(tab, 10.0, 5.0, 5.0, 5.0)
  expect tab.bounding_box(room()) == before
}

test "an entry that isn't a whole number is put back" {
  tab = build_room_a()
  for typed in ["2.5", "1e30"] {
    enter(tab, "Bottle", typed)
    tab.focus(room())
    expect tab.value("Bottle") == "30" and ink(tab) == "9 used 21 left"
  }
}

test "random use of a room doesn't break the page, or the room's laws" {
  set_time_limit(120s)
  build_room_a().run_random_steps(40)
}
