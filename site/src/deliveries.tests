import test_tabs { css, role, wait }
import ./page_helpers {
  color_at, drag, begin_drag, open_game, outcomes, board, skip_replay, verdict, watch_replay,
  wind_to,
}
import ./paint/colors { tint_of }

with test_tabs

test "with no ramps, both parcels hit their own floors too hard" {
  tab = open_game()
  expect outcomes(tab) == ["On its way", "On its way"]
  watch_replay()
  expect outcomes(tab) == ["Broken", "Broken"]

  // Each falls 18.18 meters, one at 10 meters a second squared and the other at 8.
  expect tab.texts(css(".knock"))
    == ["Hardest hit 19.1 Breaks above 15 m/s", "Hardest hit 17.1 Breaks above 14 m/s"]
  expect tab.texts(css(".guest")) == ["Dame Plumb Falls down", "Envoy Oolu Falls up"]
}

test "every stroke replays every delivery" {
  tab = open_game()
  drag(tab, 8.0, 8.0, 12.0, 8.0)
  watch_replay()
  expect outcomes(tab) == ["Stranded", "Broken"]
  drag(tab, 12.0, 16.0, 16.0, 16.0)
  expect outcomes(tab) == ["On its way", "On its way"]
  watch_replay()
  expect outcomes(tab) == ["Stranded", "Stranded"]
}

test "a stroke's result is previewed before it's let go" {
  tab = open_game()
  begin_drag(tab, 8.0, 10.0, 16.0, 14.0)
  expect outcomes(tab) == ["Delivered", "Delivered"]
}

test "each side view shows the same ramp, turned for its ambassador" {
  tab = open_game()
  tab.click("Level 8")
  tab.resize(1280, 800, pixel_ratio: 3.0)
  drag(tab, 2.0, 18.0, 8.0, 18.0)
  for (name, x, y) in [
    ("Plumb", 5.0, 18.0), ("Oolu", 19.0, 6.0), ("Krabb", 6.0, 5.0), ("Tock", 18.0, 19.0),
  ] {
    expect color_at(tab, role(:img, "The room as {name} sees it"), x, y) == colors.ink
  }
}

test "every picture shows every ramp, and the last one that's drawn still counts" {
  set_time_limit(120s)
  tab = open_game()
  tab.resize(1280, 800, pixel_ratio: 2.0)
  shelves = [(2.0, 16.0), (2.0, 18.0), (2.0, 20.0), (2.0, 22.0), (18.0, 4.0), (9.0, 8.0)]
  drag(tab, 9.0, 10.0, 15.0, 13.0)
  for (x, y) in shelves { drag(tab, x, y, x + 3.0, y) }
  skip_replay(tab)
  expect outcomes(tab) == ["Stranded", "Delivered"]
  for (x, y) in shelves {
    expect color_at(tab, board(), x + 2.5, y) == colors.ink
    expect color_at(tab, role(:img, "The room as Plumb sees it"), x + 2.5, y) == colors.ink
    expect color_at(tab, role(:img, "The room as Oolu sees it"), 21.5 - x, 24.0 - y) == colors.ink
  }
}

test "a girder shows in the room and in the side views" {
  tab = open_game()
  tab.click("Level 4")
  tab.resize(1280, 800, pixel_ratio: 3.0)

  // This is between two rivets.
  expect color_at(tab, board(), 12.0, 3.2) == colors.wood
  expect color_at(tab, role(:img, "The room as Krabb sees it"), 20.8, 12.0) == colors.wood
}

test "a parcel that runs out of time is shown as too slow, and isn't counted" {
  tab = open_game()
  drag(tab, 7.0, 0.0, 20.0, 7.0)
  drag(tab, 0.0, 3.0, 12.0, 0.0)
  skip_replay(tab)
  expect outcomes(tab) == ["Broken", "Too slow"] and verdict(tab) == "0 of 2 delivered"
}

test "a stranded parcel wears a badge once it has stopped, in the room and in its side view" {
  tab = open_game()
  tab.resize(1280, 800, pixel_ratio: 3.0)
  drag(tab, 8.0, 8.0, 12.0, 8.0)
  for (key, has_badge) in [("home", false), ("end", true)] {
    wind_to(tab, key)
    for picture in [board(), role(:img, "The room as Plumb sees it")] {
      expect (color_at(tab, picture, 11.0, 6.63) == colors.alarm) == has_badge
    }
  }
}

test "a delivered parcel leaves its tray's name as it was" {
  tab = open_game()
  drag(tab, 9.0, 10.0, 15.0, 13.0)
  var readings = List<List<Text>>()
  for key in ["home", "end"] {
    wind_to(tab, key)
    readings.push(List.filled_by(14, i => color_at(tab, board(), 20.7 + F64(i) / 5.0, 24.3)))
  }

  expect outcomes(tab) == ["Delivered", "Delivered"] and readings[1] == readings[0]
  expect readings[1].has(colors.white) and readings[1].any(color => color != colors.white)
}

test "the slider holds the replay at a moment, and Replay starts it again" {
  tab = open_game()
  oolus_view = role(:img, "The room as Oolu sees it")
  expect color_at(tab, oolus_view, 10.5, 9.0) == tint_of(:oolu)
  tab.type("Moment in the replay", "120")
  wait(3s)
  expect tab.texts(css(".clock")) == ["1.0 s"]
  expect tab.texts(css(".knock b")) == ["0.0", "15 m/s", "0.0", "14 m/s"]

  // In a second, one parcel has fallen 5 meters and the other 4. These are just under their labels.
  expect color_at(tab, board(), 10.27, 10.41) == colors.wrapping
  expect color_at(tab, board(), 14.16, 15.4) == colors.wrapping
  expect color_at(tab, oolus_view, 10.5, 9.0) != tint_of(:oolu)
  tab.click("Replay")
  expect tab.texts(css(".clock")) == ["0.0 s"]
}

test "a ramp lands under the pointer or the arrow keys while the room is turned" {
  tab = open_game()
  tab.click("Level 2")
  tab.click("Turn the room Krabb’s way up")
  wait(1s)
  drag(tab, 2.0, 20.0, 6.0, 20.0)
  for key in ["enter", "up", "up", "enter"] { tab.press(key) }
  expect color_at(tab, board(), 3.5, 20.0) == colors.ink
    and color_at(tab, board(), 6.0, 19.0) == colors.ink

  tab.click("Turn the room Krabb’s way up")
  wait(1s)
  expect color_at(tab, board(), 20.0, 20.5) == colors.ink
    and color_at(tab, board(), 3.5, 20.0) == colors.paper
}

test "another level opens upright, even in the middle of a turn" {
  tab = open_game()
  tab.click("Turn the room Oolu’s way up")
  tab.click("Level 2")
  wait(1s)
  expect color_at(tab, board(), 7.0, 21.0) == colors.color_of(:plumb)
}

test "each trail is in its owner's color, and follows a stroke that's still in hand" {
  tab = open_game()
  tab.resize(1280, 800, pixel_ratio: 2.0)

  // These are the dots for 1.2 seconds, when the parcels have fallen 7.25 and 5.8 meters.
  expect color_at(tab, board(), 10.0, 12.25) == colors.color_of(:plumb)
  expect color_at(tab, board(), 14.0, 13.2) == colors.color_of(:oolu)
  begin_drag(tab, 8.0, 8.0, 12.0, 8.0)
  expect color_at(tab, board(), 10.0, 12.25) != colors.color_of(:plumb)
  expect color_at(tab, board(), 14.0, 13.2) == colors.color_of(:oolu)
}
