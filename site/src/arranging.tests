// Moves hatches and trays, and draws and erases girders, in the room itself.
import test_tabs { BrowserTab, css, role }
import ./page_helpers {
  build_room_a, color_at, drag, begin_drag, ink, new_room, notices, open_game, outcomes, point_at,
  board, saved_rooms, skip_replay, swipe,
}
import ./paint/colors
import ./rules/level { Level }
import ./rules/ramp { line, peg }
import ./rules/rule_helpers { room_a }

with test_tabs

fn girder_count(tab: BrowserTab) -> Text { tab.texts(css(".girders")).join("") }
fn saved_level(tab: BrowserTab) -> Level { saved_rooms(tab)[0].level }

test "a refused move says why, changes nothing, and adds no step to Undo" {
  set_time_limit(120s)
  tab = build_room_a()
  tab.click("Move")
  for (x1, y1, x2, y2, reason) in [
    (10.0, 5.0, 10.0, 10.0, "A hatch has to be at least one square from every ramp."),
    (10.0, 5.0, 0.0, 5.0, "A hatch has to be at least one square from every wall."),
    (10.0, 5.0, 22.0, 22.0, "A hatch has to be at least one square from every tray."),
    (10.0, 5.0, 22.0, 23.0, "A hatch has to be at least one square from every tray."),
    (10.0, 5.0, 15.0, 18.0, "Two hatches have to be at least two squares apart."),
    (22.0, 23.0, 23.0, 23.0, "A tray has to lie wholly in the room."),
    (2.0, 1.0, 22.0, 21.0, "Two trays can’t touch."),
  ] {
    drag(tab, x1, y1, x2, y2)
    expect notices(tab) == [reason] and saved_level(tab) == room_a().level
  }

  tab.click("Undo")
  expect ink(tab) == "0 used 30 left" and tab.is_disabled("Undo")
}

test "a move is previewed in every picture, and is saved as one step when it's let go" {
  tab = build_room_a()
  tab.click("Move")
  begin_drag(tab, 10.0, 5.0, 1.0, 5.0)
  expect outcomes(tab) == ["Broken", "Delivered"] and saved_level(tab) == room_a().level
  for picture in [board(), role(:img, "The room as Plumb sees it")] {
    expect color_at(tab, picture, 1.0, 4.45) == colors.wood
  }

  point_at(tab, 16.0, 19.0)
  tab.pointer_up()
  drag(tab, 2.0, 1.0, 22.0, 20.0)
  expect saved_level(tab) == room_a([:hatch(:plumb, peg(16, 19)), :tray(:oolu, peg(22, 19))]).level
  for _ in 0..2 { tab.click("Undo") }
  expect saved_level(tab) == room_a().level and ink(tab) == "9 used 21 left"
}

test "a girder costs no ink, keeps off a hatch, and can be erased" {
  tab = build_room_a()
  tab.click("Girder")
  drag(tab, 9.0, 5.0, 11.0, 5.0)
  expect notices(tab) == ["A hatch has to be at least one square from every girder."]
  drag(tab, 9.0, 6.0, 11.0, 6.0)
  skip_replay(tab)
  expect ink(tab) == "9 used 21 left" and outcomes(tab) == ["Stranded", "Delivered"]
  expect color_at(tab, board(), 11.02, 4.63) == colors.alarm
  expect girder_count(tab) == "1 of 12 girders"
  tab.click("Clear")
  expect saved_level(tab).girders == [line(9, 6, 11, 6)]
  tab.click("Erase")
  drag(tab, 10.0, 6.0, 10.0, 6.0)
  expect saved_level(tab).girders == []
}

test "one sweep erases ramps and girders as one step, but spares a girder that's under a ramp" {
  tab = build_room_a()
  tab.click("Girder")
  drag(tab, 16.0, 14.0, 8.0, 10.0)
  drag(tab, 8.0, 16.0, 16.0, 16.0)
  tab.click("Erase")
  drag(tab, 12.0, 8.0, 12.0, 18.0)
  expect ink(tab) == "0 used 30 left" and girder_count(tab) == "1 of 12 girders"
  expect saved_level(tab).girders == [line(16, 14, 8, 10)]
  tab.click("Undo")
  expect ink(tab) == "9 used 21 left" and girder_count(tab) == "2 of 12 girders"
}

test "Adjust leaves a girder alone, and a right-click and Shift work while Move is the tool" {
  set_time_limit(120s)
  tab = build_room_a()
  tab.click("Girder")
  drag(tab, 2.0, 20.0, 6.0, 20.0)
  before = saved_rooms(tab)
  tab.click("Adjust")
  drag(tab, 4.0, 20.0, 4.0, 17.0)
  expect saved_rooms(tab) == before and notices(tab) == []

  tab.click("Move")
  point_at(tab, 4.0, 20.0)
  tab.right_click(board())
  expect girder_count(tab) == "0 of 12 girders" and ink(tab) == "9 used 21 left"
  expect tab.attribute("Move", "aria-pressed") == "true"

  tab.key_down("shift")
  drag(tab, 16.0, 14.0, 14.0, 13.0)
  tab.key_up("shift")
  expect saved_rooms(tab)[0].draft == [line(8, 10, 14, 13)] and ink(tab) == "7 used 23 left"
}

test "a thirteenth girder is refused, and so is a repeated one, which doesn't cost the Redo" {
  set_time_limit(120s)
  tab = open_game()
  new_room(tab)
  tab.click("Girder")
  for y in 6..=17 { drag(tab, 0.0, F64(y), 1.0, F64(y)) }
  drag(tab, 0.0, 20.0, 1.0, 20.0)
  expect notices(tab) == ["A room takes at most 12 girders."]
  expect girder_count(tab) == "12 of 12 girders"
  tab.click("Undo")
  expect girder_count(tab) == "11 of 12 girders"
  drag(tab, 1.0, 6.0, 0.0, 6.0)
  expect notices(tab) == ["That girder is already there."]
  expect girder_count(tab) == "11 of 12 girders" and tab.is_enabled("Redo")
}

test "the eraser lights up the line that it would take, and Adjust lights up only a ramp" {
  tab = build_room_a()
  tab.click("Girder")
  drag(tab, 2.0, 20.0, 6.0, 20.0)
  for (tool, x, y, is_lit) in [
    ("Erase", 4.5, 20.33, true),
    ("Erase", 14.36, 13.54, true),
    ("Adjust", 4.5, 20.33, false),
    ("Adjust", 14.36, 13.54, true),
  ] {
    tab.click(tool)
    skip_replay(tab)
    unlit = color_at(tab, board(), x, y)
    point_at(tab, x - 1.5, y - 0.5)
    expect (color_at(tab, board(), x, y) != unlit) == is_lit
  }
}

test "the side views and Share are the same whichever girder was drawn first" {
  set_time_limit(120s)
  tab = open_game()
  tab.click("Level 3")
  new_room(tab)
  drag(tab, 8.0, 9.0, 10.0, 10.0)
  drag(tab, 13.0, 16.0, 17.0, 18.0)
  tab.click("Girder")
  drag(tab, 12.0, 9.0, 10.0, 10.0)
  drag(tab, 10.0, 10.0, 6.0, 8.0)
  skip_replay(tab)
  (screen, is_shareable) = (tab.screen(), tab.is_enabled("Share"))

  for _ in 0..2 { tab.click("Undo") }
  drag(tab, 10.0, 10.0, 6.0, 8.0)
  drag(tab, 12.0, 9.0, 10.0, 10.0)
  skip_replay(tab)
  expect saved_level(tab).girders == [line(10, 10, 6, 8), line(12, 9, 10, 10)]
  expect tab.is_enabled("Share") == is_shareable and tab.screen() == screen
}

test "the keyboard and a finger can each move things and draw girders" {
  set_time_limit(120s)
  tab = open_game()
  new_room(tab)
  tab.focus(board())
  for key in ["g", "enter", "left", "left", "enter"] { tab.press(key) }
  tab.press("m")
  for _ in 0..7 { tab.press("up") }
  for key in ["enter", "left", "enter", "enter", "left", "escape"] { tab.press(key) }
  swipe(tab, 22.0, 23.0, 18.0, 23.0)
  expect saved_level(tab)
    == room_a([
      :girders([line(12, 12, 10, 12)]),
      :hatch(:plumb, peg(9, 5)),
      :tray(:plumb, peg(18, 24)),
    ]).level
}

test "a level has no tools for building, and its girders can't be erased" {
  tab = build_room_a()
  tab.click("Move")
  tab.click("Level 4")
  for key in ["g", "m"] { tab.press(key) }
  expect tab.texts(css(".tools button")) == ["Draw", "Adjust", "Erase"]
  expect tab.attribute("Draw", "aria-pressed") == "true"
  tab.click("Erase")
  drag(tab, 10.0, 3.0, 14.0, 3.0)
  expect color_at(tab, board(), 12.0, 3.2) == colors.wood and tab.is_disabled("Undo")
}
