import json
import test_tabs { BrowserTab, css }
import ./page_helpers {
  all_saves, build_room_a, delete_room, drag, heading, in_room_a, ink, link_to, new_room, notices,
  on_first_level, open_game, open_room, shelf_entry, shelved, skip_replay, store_room, verdict,
}
import ./rules/album { Album }
import ./rules/levels { level_at, level_count }
import ./rules/room { Room }
import ./rules/rule_helpers { copy_of, room_a }
import ./wording

with test_tabs

const in_copy_of_first = "Workshop · Built by you: Two Sides to Everything"

test "a new room is a copy without ramps or hints, where a pass wins nothing" {
  tab = open_game()
  expect shelved(tab) == []
  drag(tab, 2.0, 20.0, 5.0, 20.0)
  new_room(tab)
  expect heading(tab) == in_copy_of_first and ink(tab) == "0 used 30 left"
  expect not tab.is_visible("Hint") and tab.is_disabled("Undo")
  drag(tab, 8.0, 10.0, 16.0, 14.0)
  skip_replay(tab)
  expect verdict(tab) == "All delivered" and ink(tab) == "9 used 21 left"
  expect tab.count(css(".targets, .best, .wax")) == 0 and not tab.is_visible("Next level")
  expect shelved(tab) == ["Two Sides to Everything Built by you"]
  tab.click("Level 1")
  expect ink(tab) == "3 used 27 left" and tab.is_visible("Hint")
}

test "each room keeps its own drawing and Undo, and a reload returns to the tab's own room" {
  set_time_limit(120s)
  tab = build_room_a()
  new_room(tab)
  drag(tab, 2.0, 20.0, 5.0, 20.0)
  open_room(tab, 1)
  expect ink(tab) == "9 used 21 left" and tab.is_enabled("Undo")

  other = open_game()
  expect heading(other) == in_copy_of_first and ink(other) == "9 used 21 left"
  open_room(tab, 2)
  other.reload()
  expect ink(other) == "9 used 21 left"
  other.click("Level 4")
  for each_tab in [tab, other] { each_tab.reload() }
  expect ink(tab) == "3 used 27 left" and heading(other) == "Level 4 of 12: The Partition"
}

test "deleting a room asks first, and lasts" {
  tab = build_room_a()
  delete_room(tab, 1, answer: "Cancel")
  expect heading(tab) == in_copy_of_first
  delete_room(tab, 1)
  expect heading(tab) == on_first_level
  tab.reload()
  expect heading(tab) == on_first_level and shelved(tab) == []
}

test "a browser that can't save says so, and the room stays on the page" {
  tab = open_game()
  tab.set_storage_full(true)
  new_room(tab)
  expect tab.is_visible("This room couldn’t be saved on this device.")
  drag(tab, 2.0, 20.0, 5.0, 20.0)
  tab.click("Level 2")
  open_room(tab, 1)
  expect ink(tab) == "3 used 27 left"
}

// Saves each level's plan as its draft and its best.
fn pass_every_level(tab: BrowserTab) {
  var album = Album {}
  for number in 1..=level_count { album.by_level[number] = level_at(number).plan }
  for key in ["drafts", "bests"] { tab.store(:local, key, json.encode(album)) }
}

// A level as a received room, which has been passed at par.
fn store_passed_room(tab: BrowserTab, serial: u32) {
  number = Int(serial) % level_count + 1
  plan = level_at(number).plan
  setup = copy_of(number, plan).with_change(:title("Room {serial}"))
  passed = Room { ..shelf_entry(:received, setup, serial: serial), draft: plan, best: plan }
  store_room(tab, "room/{serial}", passed, is_heard: false)
}

test "a full shelf refuses a new room, and a deleted or a damaged one costs no other" {
  set_time_limit(120s)
  tab = open_game(link_to(room_a()))
  pass_every_level(tab)
  for serial in 2..=30 { store_passed_room(tab, u32(serial)) }
  tab.click("Level 2, gold seal")
  tab.reload()
  (listed, before) = (shelved(tab), all_saves(tab))
  expect listed.size == 30 and listed[29] == "Room 30 Received · Gold seal"

  new_room(tab)
  expect notices(tab) == [wording.shelf_is_full]
  tab.click("Close")
  tab.visit(link_to(room_a([:bottle(9)])))
  expect notices(tab) == [wording.shelf_is_full] and all_saves(tab) == before
  tab.visit(link_to(room_a()))
  expect heading(tab) == in_room_a and notices(tab) == []

  delete_room(tab, 1)
  tab.reload()
  expect shelved(tab) == listed[1..]
  tab.store(:local, "room/2", `{"serial":2,"orig`, is_heard: false)
  tab.reload()
  expect shelved(tab) == listed[2..] and tab.count(css(".stamp .seal-gold")) == 12

  // The rooms' seals don't count toward the title, or its total.
  skip_replay(tab)
  expect tab.has_text(css(".finale"), "Your best drawings take 149 ink, and par is 149.")
  open_room(tab, 1)
  skip_replay(tab)
  expect ink(tab) == "10 used 20 left" and verdict(tab) == "All delivered: Gold seal"
  expect tab.count(css(".finale")) == 0
}
