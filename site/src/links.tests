// Opening a link: the room that it gives, the one room that it shelves, and what it leaves alone.
// Making a link is in sharing.tests.
import json
import random
import test_tabs { BrowserTab, css, open_blank_tab }
import ./page_helpers {
  all_saves, best, build_room_a, color_at, delete_room, drag, enter, heading, in_room_a, ink,
  link_a, link_to, new_room, notices, on_first_level, open_game, open_room, outcomes, board,
  room_keys, saved_rooms, share, shelf_entry, shelved, skip_replay, store_room, targets,
  toggle_hold, verdict, watch_replay,
}
import ./paint/colors
import ./rules/album { Album }
import ./rules/link { forged }
import ./rules/ramp { line, peg }
import ./rules/room { Room }
import ./rules/rule_helpers { room_a }
import ./wording

with test_tabs

const unsealed = "Two Sides to Everything Received"
const sealed = "Two Sides to Everything Received · Gold seal"

fn draw_gold(tab: BrowserTab) { drag(tab, 9.0, 10.0, 15.0, 13.0) }

test "a friend's room opens blank, plays like a level, and is found again by its link" {
  set_time_limit(120s)
  author = build_room_a()
  link = share(author)
  friend = open_game(link, browser: "friend")
  expect heading(friend) == in_room_a and ink(friend) == "0 used 30 left"
  expect targets(friend) == ["Gold ≤ 9", "Silver ≤ 13", "Bronze ≤ 30"]

  // These are on the rings round the ends of the author's ramp.
  for is_penciled in [false, true] {
    for (x, y) in [(7.76, 10.0), (16.24, 14.0)] {
      expect (color_at(friend, board(), x, y) != colors.paper) == is_penciled
    }

    friend.click(if is_penciled { "Hide" } else { "Hint" })
  }

  drag(friend, 9.0, 10.0, 15.0, 13.0)
  skip_replay(friend)
  expect verdict(friend) == "All delivered: Gold seal" and not friend.is_visible("Next level")
  expect friend.has_text(css(".verdict"), "That’s 2 under par.")
  for tab in [author, friend] {
    tab.click("Level 1")
    expect ink(tab) == "0 used 30 left" and best(tab) == []
  }

  friend.visit(link)
  expect ink(friend) == "7 used 23 left" and best(friend) == ["Your best is 7."]
  expect shelved(friend) == ["Two Sides to Everything Received · Gold seal"]
  friend.click("Clear")
  friend.reload()
  friend.click("Bring it back")
  expect heading(friend) == in_room_a and ink(friend) == "7 used 23 left"
}

test "a link with another bottle is another room, with no limit above that bottle" {
  tab = open_game(link_to(room_a()))
  drag(tab, 9.0, 10.0, 15.0, 13.0)
  tab.visit(link_to(room_a([:bottle(9)])))
  expect ink(tab) == "0 used 9 left" and best(tab) == [] and tab.is_disabled("Undo")
  expect targets(tab) == ["Gold ≤ 9", "Silver ≤ 9", "Bronze ≤ 9"]
  open_room(tab, 1)
  expect best(tab) == ["Your best is 7."] and shelved(tab).size == 2
}

test "a friend gets the very room that was built, and can copy it but not edit it" {
  set_time_limit(120s)
  (author, title) = (build_room_a(), `<b>Thé & "co" #1? 100%</b>`)
  author.click("Add Tock")
  author.click("Move")
  drag(author, 19.0, 12.0, 17.0, 17.0)
  enter(author, "Tock’s label", "18")
  skip_replay(author)
  expect author.texts(css(".knock"))[2] == "Hardest hit 19.7 Breaks above 18 m/s"
  author.click("Girder")
  drag(author, 4.0, 14.0, 7.0, 19.0)
  enter(author, "Title", title)

  friend = open_game(share(author), browser: "friend")
  expect friend.count(css(".builder, .sharing")) == 0
  for tool in ["m", "a", "e"] {
    friend.press(tool)
    if tool != "m" { drag(friend, 5.5, 16.5, 9.0, 16.5) }
  }

  expect friend.is_disabled("Undo")
  friend.click("Draw")
  drag(friend, 8.0, 10.0, 16.0, 14.0)
  for tab in [author, friend] {
    skip_replay(tab)
    expect tab.texts(css(".memo h2")) == [title] and outcomes(tab).all(it => it == "Delivered")
    expect tab.texts(css(".knock p:first-child b")) == ["10.8", "9.7", "13.5"]
  }

  new_room(friend)
  expect saved_rooms(friend)[1].level == saved_rooms(author)[0].level
  expect ink(friend) == "0 used 30 left" and friend.value("Title") == title
}

test "a link that's cut short or forged is refused, and every save stays as it was" {
  set_time_limit(120s)
  link = link_to(room_a())
  tab = open_game(link)
  drag(tab, 9.0, 10.0, 15.0, 13.0)
  tab.click("Level 2")
  before = all_saves(tab)
  code = link["/#room=".size..]
  for damaged in [
    Text(code[..code.size / 2]),
    "",
    "%zz%ff",
    forged(it => it.parcels[0].limit = 10),
    forged(it => it.bottle = 8),
    forged(it => it.parcels[0].hatch = peg(22, 23)),
    forged(it => it.parcels[1].owner = :plumb),
    forged(it => it.plan = []),
  ] {
    other = open_game("/#room={damaged}")
    expect notices(other) == [wording.link_is_bad] and all_saves(other) == before
    expect heading(other) == "Level 2 of 12: A Sideways Glance"
    other.close()
  }
}

test "two tabs that open a link at once share one room, which the link opens from then on" {
  // A tab in another browser stands in for one whose save hasn't reached this tab yet.
  (unheard, tab) = (open_game(link_a, browser: "unheard"), open_game(link_a))
  for key in room_keys(unheard) { tab.store(:local, key, unheard.stored(:local, key)) }
  expect shelved(tab) == [unsealed]
  draw_gold(tab)
  tab.close()
  later = open_game(link_a)
  expect ink(later) == "7 used 23 left" and best(later) == ["Your best is 7."]
  expect shelved(later) == [sealed]
}

test "a link that was first opened while storage was full still has one room" {
  first = open_game()
  first.set_storage_full(true)
  first.visit(link_a)
  expect room_keys(first) == []
  first.set_storage_full(false)
  second = open_game(link_a)
  draw_gold(first)
  expect saved_rooms(first).map(saved => saved.draft) == [[line(9, 10, 15, 13)]]
  expect ink(second) == "7 used 23 left" and shelved(second) == [sealed]
}

test "of twins that are already on the shelf, a link opens the one with a best, and both stay" {
  tab = open_game()
  (winner, gold) = (each(1, 2), [line(9, 10, 15, 13)])
  for serial in 1..=2 {
    blank = shelf_entry(:received, room_a(), serial: u32(serial))
    twin = if serial == winner { Room { ..blank, best: gold } } else { blank }
    store_room(tab, "room/{serial}", twin)
  }

  later = open_game(link_a)
  expect best(later) == ["Your best is 7."] and room_keys(later) == ["room/1", "room/2"]
  expect shelved(later) == (if winner == 1 { [sealed, unsealed] } else { [unsealed, sealed] })
}

test "a room that was saved under another key is found by its link, with its draft and its best" {
  tab = open_blank_tab()
  level = `"level":{"title":"Two Sides to Everything","memo":"","parcels":[`
    + `{"owner":"plumb","hatch":{"x":10,"y":5},"tray":{"x":22,"y":24},"limit":15},`
    + `{"owner":"oolu","hatch":{"x":14,"y":19},"tray":{"x":2,"y":0},"limit":14}],`
    + `"girders":[],"bottle":30,"plan":[{"from":{"x":8,"y":10},"to":{"x":16,"y":14}}]},`
  work = `"draft":[{"from":{"x":8,"y":10},"to":{"x":16,"y":14}}],`
    + `"best":[{"from":{"x":9,"y":10},"to":{"x":15,"y":13}}]}`
  tab.store(:local, "room/old", `{"serial":1,"origin":"received",` + level + work)
  tab.visit(link_a)
  expect ink(tab) == "9 used 21 left" and best(tab) == ["Your best is 7."]
  expect tab.is_visible("Bring it back")
  expect shelved(tab) == [sealed] and room_keys(tab) == ["room/old"]
}

test "however many tabs open links without hearing of each other, each link has one room" {
  set_time_limit(120s)
  var rng = random.new(each(0..2))
  var links: List<Text> = [
    link_a,
    "/#room={link_a["/#room=".size..].upper_ascii()}",
    link_to(room_a([:bottle(9)])),
    link_to(room_a([:title("Lobby")])),
  ]
  tab = open_game()
  for browser in ["first", "second", "third"] {
    unheard = open_game(browser: browser)
    rng.shuffle(edit links)
    for address in links {
      if rng.below(4) == 0 { new_room(unheard) }
      unheard.visit(address)
    }

    for key in room_keys(unheard) { tab.store(:local, key, unheard.stored(:local, key)) }
    unheard.close()
  }

  received = saved_rooms(tab).filter(saved => saved.origin == :received)
  expect received.map(saved => (saved.level.title, saved.level.bottle)).sorted()
    == [("Lobby", 30), ("Two Sides to Everything", 9), ("Two Sides to Everything", 30)]
}

test "a second tab that opens a link gets the work that the first couldn't save" {
  first = open_game()
  first.set_storage_full(true)
  first.visit(link_a)
  draw_gold(first)
  first.set_storage_full(false)
  second = open_game(link_a)
  for tab in [first, second] {
    expect ink(tab) == "7 used 23 left" and best(tab) == ["Your best is 7."]
  }

  expect room_keys(first).size == 1
}

test "a deleted room's link opens it blank, with nothing to undo and no hints" {
  set_time_limit(120s)
  tab = open_game(link_a)
  draw_gold(tab)
  tab.click("Hint")

  // It's deleted in this tab or another, while it's open here or not.
  deleter = if each(false, true) { open_game() } else { tab }
  if each(false, true) { tab.click("Level 2") }
  delete_room(deleter, 1)
  deleter.visit(link_a)
  tab.visit(link_a)
  expect ink(tab) == "0 used 30 left" and best(tab) == [] and shelved(tab) == [unsealed]
  expect tab.is_disabled("Undo") and tab.is_visible("Hint")
}

test "a deleted room starts afresh even if it was a stroke in another room that found it gone" {
  set_time_limit(120s)
  tab = open_game(link_a)
  key = room_keys(tab)[0]
  draw_gold(tab)
  tab.click("Hint")
  new_room(tab)
  tab.store(:local, key, none, is_heard: false)
  draw_gold(tab)
  tab.visit(link_a)
  expect heading(tab) == in_room_a and ink(tab) == "0 used 30 left"
  expect tab.is_disabled("Undo") and tab.is_visible("Hint")
}

test "each link is read once and taken out of the address, even if it's refused" {
  tab = open_game("/#room=00")
  expect notices(tab) == [wording.link_is_bad] and tab.address() == "/"
  tab.visit("/#room=00")
  expect notices(tab) == [wording.link_is_bad] and tab.address() == "/"
  tab.visit(link_a)
  expect heading(tab) == in_room_a and notices(tab) == [] and tab.address() == "/"
}

test "a damaged room's link shelves it afresh, once, and leaves the damaged text alone" {
  tab = open_game(link_a)
  key = room_keys(tab)[0]
  tab.store(:local, key, `{"serial":1,"orig`)
  for _ in 0..2 { expect shelved(open_game(link_a)) == [unsealed] }
  expect tab.stored(:local, key) == `{"serial":1,"orig` and room_keys(tab).size == 2
}

test "a link in a new tab gives no seal to the level whose mail is held in another" {
  first = open_game()
  toggle_hold(first, "Oolu")
  draw_gold(first)
  second = open_game(link_a)
  for tab in [first, second] { expect tab.count(css(".sealed")) == 0 and best(tab) == [] }
  toggle_hold(first, "Oolu")
  expect best(first) == ["Your best is 7."] and second.is_visible("Level 1, gold seal")
}

test "nor does it give one to a received room whose mail is held" {
  first = open_game(link_a)
  toggle_hold(first, "Oolu")
  draw_gold(first)
  second = open_game(link_to(room_a([:bottle(9)])))
  expect shelved(second) == [unsealed, unsealed] and best(first) == []
}

test "however a tab arrives, just the level or room that it opens on wins its seal" {
  set_time_limit(120s)
  last_room = each("", "waiting", "deleted")
  address = each(Text("/"), "/#room=00", link_a, link_to(room_a([:title("Lobby")])))

  // Level 1 and room A each have a drawing that was finished with mail held.
  (tab, gold) = (open_blank_tab(), [line(9, 10, 15, 13)])
  var drafts = Album {}
  drafts.by_level[1] = gold
  waiting = Room { ..shelf_entry(:received, room_a()), draft: gold }
  tab.store(:local, "drafts", json.encode(drafts))
  store_room(tab, "room/waiting", waiting)
  tab.store(:local, "open_room", json.encode(Text(last_room)))
  tab.visit(address)
  tab.set_frame_rate(4)

  is_on_level = heading(tab) == on_first_level
  is_in_room_a = heading(tab) == in_room_a
  is_in_lobby = heading(tab) == "Workshop · Received: Lobby"
  expect is_on_level or is_in_room_a or is_in_lobby
  expect tab.is_visible("Level 1, gold seal") == is_on_level
  expect (tab.stored(:local, "bests") is not none) == is_on_level
  expect saved_rooms(tab)[0]
    == (if is_in_room_a { Room { ..waiting, best: gold } } else { waiting })

  // The replay has begun by itself.
  watch_replay()
  expect not outcomes(tab).has("On its way")
}
