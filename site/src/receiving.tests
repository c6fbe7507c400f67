import json
import test_tabs { BrowserTab, css }
import ./paint/colors
import ./playing {
  all_saves, best, build_room_a, color_at, delete_room, drag, drag_and_hold, enter, heading, ink,
  link_to, new_room, notices, open_game, open_room, outcomes, room, saved_rooms, share, shelf_entry,
  shelved, skip_replay, store_room, verdict,
}
import ./rules/album { Album }
import ./rules/levels { level_at, level_count }
import ./rules/link { forged }
import ./rules/ramp { line, peg }
import ./rules/shelf { Room }
import ./rules/trials { copy_of, fullest_room, room_a }
import ./wording

with test_tabs

const in_room_a = "Workshop · Received: Two Sides to Everything"

fn targets(tab: BrowserTab) -> List<Text> { tab.texts(css(".targets li")) }

test "a friend's room opens blank, plays like a level, and is found again by its link" {
  set_time_limit(120s)
  author = build_room_a()
  link = share(author)
  friend = open_game(link, browser: "friend")
  expect heading(friend) == in_room_a and ink(friend) == "0 used 30 left"
  expect targets(friend) == ["Gold ≤ 9", "Silver ≤ 13", "Bronze ≤ 30"]

  // These are on the rings round the ends of the author's ramp.
  for is_penciled in [false, true] {
    for (x, y) in [(7.76, 10.0), (16.24, 14.0)] {
      expect (color_at(friend, room(), x, y) != colors.paper) == is_penciled
    }

    friend.click(if is_penciled { "Hide" } else { "Hint" })
  }

  drag(friend, 9.0, 10.0, 15.0, 13.0)
  skip_replay(friend)
  expect verdict(friend) == "All delivered: Gold seal" and not friend.is_visible("Next level")
  expect friend.has_text(css(".verdict"), "That’s 2 under par.")
  for tab in [author, friend] {
    tab.click("Level 1")
    expect ink(tab) == "0 used 30 left" and best(tab) == []
  }

  friend.visit(link)
  expect ink(friend) == "7 used 23 left" and best(friend) == ["Your best is 7."]
  expect shelved(friend) == ["Two Sides to Everything Received · Gold seal"]
  friend.click("Clear")
  friend.reload()
  friend.click("Bring it back")
  expect heading(friend) == in_room_a and ink(friend) == "7 used 23 left"
}

test "a link with another bottle is another room, with no limit above that bottle" {
  tab = open_game(link_to(room_a()))
  drag(tab, 9.0, 10.0, 15.0, 13.0)
  tab.visit(link_to(room_a([:bottle(9)])))
  expect ink(tab) == "0 used 9 left" and best(tab) == [] and tab.is_disabled("Undo")
  expect targets(tab) == ["Gold ≤ 9", "Silver ≤ 9", "Bronze ≤ 9"]
  open_room(tab, 1)
  expect best(tab) == ["Your best is 7."] and shelved(tab).size == 2
}

test "a friend gets the very room that was built, and can copy it but not edit it" {
  set_time_limit(120s)
  (author, title) = (build_room_a(), `<b>Thé & "co" #1? 100%</b>`)
  author.click("Add Tock")
  author.click("Move")
  drag(author, 19.0, 12.0, 17.0, 17.0)
  enter(author, "Tock’s label", "18")
  skip_replay(author)
  expect author.texts(css(".knock"))[2] == "Hardest hit 19.7 Breaks above 18 m/s"
  author.click("Girder")
  drag(author, 4.0, 14.0, 7.0, 19.0)
  enter(author, "Title", title)

  friend = open_game(share(author), browser: "friend")
  expect friend.count(css(".builder, .sharing")) == 0
  for tool in ["m", "a", "e"] {
    friend.press(tool)
    if tool != "m" { drag(friend, 5.5, 16.5, 9.0, 16.5) }
  }

  expect friend.is_disabled("Undo")
  friend.click("Draw")
  drag(friend, 8.0, 10.0, 16.0, 14.0)
  for tab in [author, friend] {
    skip_replay(tab)
    expect tab.texts(css(".memo h2")) == [title] and outcomes(tab).all(it => it == "Delivered")
    expect tab.texts(css(".knock p:first-child b")) == ["10.8", "9.7", "13.5"]
  }

  new_room(friend)
  expect saved_rooms(friend)[1].level == saved_rooms(author)[0].level
  expect ink(friend) == "0 used 30 left" and friend.value("Title") == title
}

test "a link that's cut short or forged is refused, and every save stays as it was" {
  set_time_limit(120s)
  link = link_to(room_a())
  tab = open_game(link)
  drag(tab, 9.0, 10.0, 15.0, 13.0)
  tab.click("Level 2")
  before = all_saves(tab)
  code = link["/#room=".size..]
  for damaged in [
    Text(code[..code.size / 2]),
    "",
    "%zz%ff",
    forged(it => it.parcels[0].limit = 10),
    forged(it => it.bottle = 8),
    forged(it => it.parcels[0].hatch = peg(22, 23)),
    forged(it => it.parcels[1].owner = :plumb),
    forged(it => it.plan = []),
  ] {
    other = open_game("/#room={damaged}")
    expect notices(other) == [wording.link_is_bad] and all_saves(other) == before
    expect heading(other) == "Level 2 of 12: A Sideways Glance"
    other.close()
  }
}

// Saves each level's plan as its draft and its best.
fn pass_every_level(tab: BrowserTab) {
  var album = Album {}
  for number in 1..=level_count { album.by_level[number] = level_at(number).plan }
  for key in ["drafts", "bests"] { tab.store(:local, key, json.encode(album)) }
}

// A level as a received room, which has been passed at par.
fn store_passed_room(tab: BrowserTab, serial: u32) {
  number = Int(serial) % level_count + 1
  plan = level_at(number).plan
  setup = copy_of(number, plan).with_change(:title("Room {serial}"))
  passed = Room { ..shelf_entry(:received, setup, serial: serial), draft: plan, best: plan }
  store_room(tab, "room/{serial}", passed, is_heard: false)
}

test "a full shelf refuses a new room, and a deleted or a damaged one costs no other" {
  set_time_limit(120s)
  tab = open_game(link_to(room_a()))
  pass_every_level(tab)
  for serial in 2..=30 { store_passed_room(tab, u32(serial)) }
  tab.click("Level 2, gold seal")
  tab.reload()
  (listed, before) = (shelved(tab), all_saves(tab))
  expect listed.size == 30 and listed[29] == "Room 30 Received · Gold seal"

  new_room(tab)
  expect notices(tab) == [wording.shelf_is_full]
  tab.click("Close")
  tab.visit(link_to(room_a([:bottle(9)])))
  expect notices(tab) == [wording.shelf_is_full] and all_saves(tab) == before
  tab.visit(link_to(room_a()))
  expect heading(tab) == in_room_a and notices(tab) == []

  delete_room(tab, 1)
  tab.reload()
  expect shelved(tab) == listed[1..]
  tab.store(:local, "room/2", `{"serial":2,"orig`, is_heard: false)
  tab.reload()
  expect shelved(tab) == listed[2..] and tab.count(css(".stamp .seal-gold")) == 12

  // The rooms' seals don't count toward the title, or its total.
  skip_replay(tab)
  expect tab.has_text(css(".finale"), "Your best drawings take 149 ink, and par is 149.")
  open_room(tab, 1)
  skip_replay(tab)
  expect ink(tab) == "10 used 20 left" and verdict(tab) == "All delivered: Gold seal"
  expect tab.count(css(".finale")) == 0
}

test "tabs that draw at the same time keep each other's rooms, and the better best" {
  set_time_limit(120s)
  (first, second) = (open_game(link_to(room_a())), open_game(link_to(room_a())))
  third = open_game(link_to(room_a([:bottle(9)])))
  drag_and_hold(first, 9.0, 10.0, 15.0, 13.0)
  drag_and_hold(second, 2.0, 20.0, 5.0, 20.0)
  drag_and_hold(third, 8.0, 10.0, 16.0, 14.0)
  for tab in [first, third, second] { tab.pointer_up() }
  expect ink(second) == "7 used 23 left"
  second.click("Clear")
  drag(second, 8.0, 10.0, 16.0, 14.0)
  expect saved_rooms(first).map(saved => (saved.draft, saved.score()))
    == [([line(8, 10, 16, 14)], 7), ([line(8, 10, 16, 14)], 9)]
}

test "the fullest room can be received, and shared in under 2,000 characters" {
  set_time_limit(120s)
  tab = open_game(link_to(fullest_room()))
  expect targets(tab) == ["Gold ≤ 60", "Silver ≤ 60", "Bronze ≤ 60"]
  setup = fullest_room()
  store_room(tab, "room/fullest", shelf_entry(:built, setup, serial: 2))
  open_room(tab, 2)
  tab.click("Share")
  expect tab.value("Link").ends_with(link_to(setup)) and tab.value("Link").size <= 2000
}
