// Moves hatches and trays, and draws and erases girders, in the room itself.
import test_tabs { BrowserTab, css, role }
import ./page_helpers {
  build_room_a, color_at, drag, drag_and_hold, ink, new_room, notices, open_game, outcomes,
  point_at, room, saved_rooms, skip_replay, swipe,
}
import ./paint/colors
import ./rules/level { Level }
import ./rules/ramp { line, peg }
import ./rules/rule_helpers { room_a }

with test_tabs

fn saved_level(tab: BrowserTab) -> Level { saved_rooms(tab)[0].level }

test "a refused move says why, changes nothing, and adds no step to Undo" {
  set_time_limit(120s)
  tab = build_room_a()
  tab.click("Move")
  for (x1, y1, x2, y2, reason) in [
    (10.0, 5.0, 10.0, 10.0, "A hatch has to be at least one square from every ramp."),
    (10.0, 5.0, 0.0, 5.0, "A hatch has to be at least one square from every wall."),
    (10.0, 5.0, 22.0, 22.0, "A hatch has to be at least one square from every tray."),
    (10.0, 5.0, 22.0, 23.0, "A hatch has to be at least one square from every tray."),
    (10.0, 5.0, 15.0, 18.0, "Two hatches have to be at least two squares apart."),
    (22.0, 23.0, 23.0, 23.0, "A tray has to lie wholly in the room."),
    (2.0, 1.0, 22.0, 21.0, "Two trays can’t touch."),
  ] {
    drag(tab, x1, y1, x2, y2)
    expect notices(tab) == [reason] and saved_level(tab) == room_a().level
  }

  tab.click("Undo")
  expect ink(tab) == "0 used 30 left" and tab.is_disabled("Undo")
}

test "a move is previewed in every picture, and is saved as one step when it's let go" {
  tab = build_room_a()
  tab.click("Move")
  drag_and_hold(tab, 10.0, 5.0, 1.0, 5.0)
  expect outcomes(tab) == ["Broken", "Delivered"] and saved_level(tab) == room_a().level
  for picture in [room(), role(:img, "The room as Plumb sees it")] {
    expect color_at(tab, picture, 1.0, 4.45) == colors.wood
  }

  point_at(tab, 16.0, 19.0)
  tab.pointer_up()
  drag(tab, 2.0, 1.0, 22.0, 20.0)
  expect saved_level(tab) == room_a([:hatch(:plumb, peg(16, 19)), :tray(:oolu, peg(22, 19))]).level
  for _ in 0..2 { tab.click("Undo") }
  expect saved_level(tab) == room_a().level and ink(tab) == "9 used 21 left"
}

test "a girder costs no ink, keeps off a hatch, and can be erased" {
  tab = build_room_a()
  tab.click("Girder")
  drag(tab, 9.0, 5.0, 11.0, 5.0)
  expect notices(tab) == ["A hatch has to be at least one square from every girder."]
  drag(tab, 9.0, 6.0, 11.0, 6.0)
  skip_replay(tab)
  expect ink(tab) == "9 used 21 left" and outcomes(tab) == ["Stranded", "Delivered"]
  expect color_at(tab, room(), 11.02, 4.63) == colors.alarm
  expect tab.texts(css(".girders")) == ["1 of 12 girders"]
  tab.click("Clear")
  expect saved_level(tab).girders == [line(9, 6, 11, 6)]
  tab.click("Erase")
  drag(tab, 10.0, 6.0, 10.0, 6.0)
  expect saved_level(tab).girders == []
}

test "the side views and Share are the same whichever girder was drawn first" {
  set_time_limit(120s)
  tab = open_game()
  tab.click("Level 3")
  new_room(tab)
  drag(tab, 8.0, 9.0, 10.0, 10.0)
  drag(tab, 13.0, 16.0, 17.0, 18.0)
  tab.click("Girder")
  drag(tab, 12.0, 9.0, 10.0, 10.0)
  drag(tab, 10.0, 10.0, 6.0, 8.0)
  skip_replay(tab)
  (screen, is_shareable) = (tab.screen(), tab.is_enabled("Share"))

  for _ in 0..2 { tab.click("Undo") }
  drag(tab, 10.0, 10.0, 6.0, 8.0)
  drag(tab, 12.0, 9.0, 10.0, 10.0)
  skip_replay(tab)
  expect saved_level(tab).girders == [line(10, 10, 6, 8), line(12, 9, 10, 10)]
  expect tab.is_enabled("Share") == is_shareable and tab.screen() == screen
}

test "the keyboard and a finger can each move things and draw girders" {
  set_time_limit(120s)
  tab = open_game()
  new_room(tab)
  tab.focus(room())
  for key in ["g", "enter", "left", "left", "enter"] { tab.press(key) }
  tab.press("m")
  for _ in 0..7 { tab.press("up") }
  for key in ["enter", "left", "enter", "enter", "left", "escape"] { tab.press(key) }
  swipe(tab, 22.0, 23.0, 18.0, 23.0)
  expect saved_level(tab)
    == room_a([
      :girders([line(12, 12, 10, 12)]),
      :hatch(:plumb, peg(9, 5)),
      :tray(:plumb, peg(18, 24)),
    ]).level
}

test "a level has no tools for building, and its girders can't be erased" {
  tab = build_room_a()
  tab.click("Move")
  tab.click("Level 4")
  for key in ["g", "m"] { tab.press(key) }
  expect tab.texts(css(".tools button")) == ["Draw", "Adjust", "Erase"]
  expect tab.attribute("Draw", "aria-pressed") == "true"
  tab.click("Erase")
  drag(tab, 10.0, 3.0, 14.0, 3.0)
  expect color_at(tab, room(), 12.0, 3.2) == colors.wood and tab.is_disabled("Undo")
}
