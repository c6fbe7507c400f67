import test_tabs { css }
import ./playing {
  build_room_a, delete_room, drag, heading, ink, new_room, open_game, open_room, room_keys, shelved,
  skip_replay, verdict,
}

with test_tabs

const in_copy_of_first = "Workshop · Built by you: Two Sides to Everything"
const on_first_level = "Level 1 of 12: Two Sides to Everything"

test "a new room is a copy without ramps or hints, where a pass wins nothing" {
  tab = open_game()
  expect shelved(tab) == []
  drag(tab, 2.0, 20.0, 5.0, 20.0)
  new_room(tab)
  expect heading(tab) == in_copy_of_first and ink(tab) == "0 used 30 left"
  expect not tab.is_visible("Hint") and tab.is_disabled("Undo")
  drag(tab, 8.0, 10.0, 16.0, 14.0)
  skip_replay(tab)
  expect verdict(tab) == "All delivered" and ink(tab) == "9 used 21 left"
  expect tab.count(css(".targets, .best, .wax")) == 0 and not tab.is_visible("Next level")
  expect shelved(tab) == ["Two Sides to Everything Built by you"]
  tab.click("Level 1")
  expect ink(tab) == "3 used 27 left" and tab.is_visible("Hint")
}

test "each room keeps its own drawing and Undo, and a reload returns to the tab's own room" {
  set_time_limit(120s)
  tab = build_room_a()
  new_room(tab)
  drag(tab, 2.0, 20.0, 5.0, 20.0)
  open_room(tab, 1)
  expect ink(tab) == "9 used 21 left" and tab.is_enabled("Undo")

  other = open_game()
  expect heading(other) == in_copy_of_first and ink(other) == "9 used 21 left"
  open_room(tab, 2)
  other.reload()
  expect ink(other) == "9 used 21 left"
  other.click("Level 4")
  for each_tab in [tab, other] { each_tab.reload() }
  expect ink(tab) == "3 used 27 left" and heading(other) == "Level 4 of 12: The Partition"
}

test "deleting a room asks first, and lasts" {
  tab = build_room_a()
  delete_room(tab, 1, answer: "Cancel")
  expect heading(tab) == in_copy_of_first
  delete_room(tab, 1)
  expect heading(tab) == on_first_level
  tab.reload()
  expect heading(tab) == on_first_level and shelved(tab) == []
}

test "two tabs share a room, and when one deletes it the other goes to level 1" {
  set_time_limit(120s)
  (first, second) = (build_room_a(), open_game())
  drag(second, 2.0, 20.0, 5.0, 20.0)
  expect ink(first) == "12 used 18 left"
  first.click("Undo")
  expect ink(first) == "9 used 21 left" and ink(second) == ink(first)
  second.click("Level 4")
  delete_room(second, 1)
  expect heading(first) == on_first_level and ink(first) == "0 used 30 left"
  expect heading(second) == "Level 4 of 12: The Partition"
}

test "a stroke doesn't bring back a room whose deletion hasn't been heard of yet" {
  tab = build_room_a()
  key = room_keys(tab)[0]
  tab.store(:local, key, none, is_heard: false)
  drag(tab, 2.0, 20.0, 5.0, 20.0)
  expect tab.stored(:local, key) is none
  expect heading(tab) == on_first_level and ink(tab) == "0 used 30 left"
}

test "a browser that can't save says so, and the room stays on the page" {
  tab = open_game()
  tab.set_storage_full(true)
  new_room(tab)
  expect tab.is_visible("This room couldn’t be saved on this device.")
  drag(tab, 2.0, 20.0, 5.0, 20.0)
  tab.click("Level 2")
  open_room(tab, 1)
  expect ink(tab) == "3 used 27 left"
}
