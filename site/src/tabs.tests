// Two or three tabs that share a level or a room, and follow each other's changes to it.
import test_tabs { wait }
import ./page_helpers {
  best, build_room_a, color_at, delete_room, drag, begin_drag, enter, heading, ink, link_a, link_to,
  notices, on_first_level, open_game, outcomes, board, room_keys, saved_rooms, skip_replay,
  toggle_hold,
}
import ./paint/colors { color_of }
import ./rules/ramp { line }
import ./rules/rule_helpers { room_a }

with test_tabs

test "two tabs keep the better of their drawings" {
  (first, second) = (open_game(), open_game())
  drag(first, 9.0, 10.0, 15.0, 13.0)
  second.click("Clear")
  drag(second, 8.0, 10.0, 16.0, 14.0)
  expect best(first) == ["Your best is 7."] and best(second) == best(first)
}

test "a tab that was left open doesn't wipe out what was drawn in another" {
  (forgotten, busy) = (open_game(), open_game())
  drag(busy, 2.0, 16.0, 9.0, 16.0)
  busy.close()
  drag(forgotten, 2.0, 14.0, 4.0, 14.0)
  forgotten.reload()
  expect ink(forgotten) == "9 used 21 left"
}

test "another tab's stroke is replayed here too" {
  (first, second) = (open_game(), open_game())
  skip_replay(first)
  drag(second, 2.0, 16.0, 9.0, 16.0)
  expect outcomes(first) == ["On its way", "On its way"]
}

test "tabs that draw at the same time keep each other's levels, and the first stroke to land" {
  set_time_limit(120s)
  (first, second, third) = (open_game(), open_game(), open_game())
  third.click("Level 2")
  begin_drag(first, 9.0, 10.0, 15.0, 13.0)
  begin_drag(second, 8.0, 10.0, 16.0, 14.0)
  begin_drag(third, 13.0, 16.0, 18.0, 10.0)
  for tab in [first, third, second] { tab.pointer_up() }

  first.reload()
  expect ink(first) == "8 used 22 left" and best(first) == ["Your best is 8."]
  first.click("Level 1, gold seal")
  expect ink(first) == "7 used 23 left" and best(first) == ["Your best is 7."]
  expect ink(second) == ink(first)
}

test "tabs that draw at the same time keep each other's rooms, and the better best" {
  set_time_limit(120s)
  (first, second) = (open_game(link_to(room_a())), open_game(link_to(room_a())))
  third = open_game(link_to(room_a([:bottle(9)])))
  begin_drag(first, 9.0, 10.0, 15.0, 13.0)
  begin_drag(second, 2.0, 20.0, 5.0, 20.0)
  begin_drag(third, 8.0, 10.0, 16.0, 14.0)
  for tab in [first, third, second] { tab.pointer_up() }
  expect ink(second) == "7 used 23 left"
  second.click("Clear")
  drag(second, 8.0, 10.0, 16.0, 14.0)
  expect saved_rooms(first).map(saved => (saved.draft, saved.score()))
    == [([line(8, 10, 16, 14)], 7), ([line(8, 10, 16, 14)], 9)]
}

test "two tabs share a room, and when one deletes it the other goes to level 1" {
  set_time_limit(120s)
  (first, second) = (build_room_a(), open_game())
  drag(second, 2.0, 20.0, 5.0, 20.0)
  expect ink(first) == "12 used 18 left"
  first.click("Undo")
  expect ink(first) == "9 used 21 left" and ink(second) == ink(first)
  second.click("Level 4")
  delete_room(second, 1)
  expect heading(first) == on_first_level and ink(first) == "0 used 30 left"
  expect heading(second) == "Level 4 of 12: The Partition"
}

test "a stroke doesn't bring back a room whose deletion hasn't been heard of yet" {
  tab = build_room_a()
  key = room_keys(tab)[0]
  tab.store(:local, key, none, is_heard: false)
  drag(tab, 2.0, 20.0, 5.0, 20.0)
  expect tab.stored(:local, key) is none
  expect heading(tab) == on_first_level and ink(tab) == "0 used 30 left"
}

test "another tab's change to the room is a step for Undo" {
  (first, second) = (build_room_a(), open_game())
  enter(second, "Bottle", "12")
  expect ink(first) == "9 used 3 left" and first.value("Bottle") == "12"
  first.click("Undo")
  expect ink(first) == "9 used 21 left" and ink(second) == ink(first)
}

test "a tab whose room is deleted says so once, and starts afresh on level 1" {
  set_time_limit(120s)
  first = open_game(link_a)
  toggle_hold(first, "Oolu")
  first.click("Erase")
  first.click("Turn the room Oolu’s way up")
  wait(1s)
  expect color_at(first, board(), 20.0, 23.0) != color_of(:plumb)

  second = open_game()
  second.click("Level 4")
  delete_room(second, 1)
  expect heading(first) == on_first_level and outcomes(first) == ["On its way", "On its way"]
  expect notices(first) == ["That room is no longer on the shelf."]
  expect color_at(first, board(), 20.0, 23.0) == color_of(:plumb)
  expect first.attribute("Draw", "aria-pressed") == "true"
  expect heading(second) == "Level 4 of 12: The Partition" and notices(second) == []
}
