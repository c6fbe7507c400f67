import json
import test_tabs { BrowserTab, css }
import ./playing {
  best, drag, drag_and_hold, ink, open_game, outcomes, point_at, skip_replay, verdict, watch_replay,
}
import ./rules/album { Album }
import ./rules/drawing { Drawing }
import ./rules/levels { level_at, level_count }
import ./rules/ramp { Ramp, line }
import ./rules/trial { Trial }

with test_tabs

test "passing a level earns a seal, and leads to the next" {
  tab = open_game()
  drag(tab, 8.0, 10.0, 16.0, 14.0)
  expect verdict(tab) == "The mail is on its way…"
  watch_replay()
  expect verdict(tab) == "All delivered: Silver seal"
  expect tab.is_visible("Save 2 more ink for gold.") and tab.is_visible("Level 1, silver seal")
  tab.click("Next level")
  expect tab.is_visible("Level 2 of 12") and ink(tab) == "0 used 30 left"
}

test "deliveries from different trials don't add up to a pass" {
  tab = open_game()
  drag(tab, 8.0, 8.0, 12.0, 8.0)
  drag(tab, 8.0, 10.0, 16.0, 14.0)
  watch_replay()
  expect outcomes(tab) == ["Stranded", "Delivered"]
  tab.click("Clear")
  drag(tab, 12.0, 16.0, 16.0, 16.0)
  drag(tab, 8.0, 10.0, 16.0, 14.0)
  watch_replay()
  expect outcomes(tab) == ["Delivered", "Stranded"]
  expect verdict(tab) == "1 of 2 delivered" and best(tab) == []
  expect not tab.is_visible("Next level")
}

test "a preview doesn't pass a level" {
  tab = open_game()
  drag_and_hold(tab, 8.0, 10.0, 16.0, 14.0)
  watch_replay()
  expect verdict(tab) == "Let go to send the mail"
  point_at(tab, 8.0, 10.0)
  tab.pointer_up()
  expect best(tab) == []
}

test "a winning stroke that's abandoned is never saved" {
  tab = open_game()
  drag(tab, 2.0, 20.0, 5.0, 20.0)
  drag_and_hold(tab, 8.0, 10.0, 16.0, 14.0)
  expect outcomes(tab) == ["Delivered", "Delivered"]
  (key, left) = each(("escape", "3 used 27 left"), ("ctrl+z", "0 used 30 left"))
  tab.press(key)
  tab.pointer_up()
  tab.reload()
  expect ink(tab) == left and best(tab) == []
}

test "a pass that comes from erasing a ramp counts, and what Redo brings back is saved" {
  tab = open_game()
  drag(tab, 8.0, 8.0, 12.0, 8.0)
  drag(tab, 9.0, 10.0, 15.0, 13.0)
  expect best(tab) == []
  tab.click("Erase")
  drag(tab, 10.0, 8.0, 10.0, 8.0)
  expect best(tab) == ["Your best is 7."]
  tab.click("Undo")
  tab.click("Redo")
  tab.reload()
  expect ink(tab) == "7 used 23 left"
}

test "the best drawing outlasts worse ones and a reload, and can be brought back" {
  tab = open_game()
  drag(tab, 8.0, 10.0, 16.0, 14.0)
  expect best(tab) == ["Your best is 9."]
  tab.click("Clear")
  drag(tab, 9.0, 10.0, 15.0, 13.0)
  drag(tab, 2.0, 20.0, 7.0, 20.0)
  watch_replay()
  expect verdict(tab) == "All delivered: Bronze seal"
    and tab.is_visible("Save 2 more ink for silver.")
  tab.click("Level 5")
  tab.reload()
  expect tab.is_visible("Level 5 of 12")
  tab.click("Level 1, gold seal")
  expect ink(tab) == "12 used 18 left" and best(tab) == ["Your best is 7."]
  tab.click("Bring it back")
  expect ink(tab) == "7 used 23 left"
}

test "the best isn't offered back once it's been drawn from its other end" {
  tab = open_game()
  drag(tab, 9.0, 10.0, 15.0, 13.0)
  tab.click("Clear")
  expect tab.is_visible("Bring it back")
  drag(tab, 15.0, 13.0, 9.0, 10.0)
  expect tab.texts(css(".best")) == ["Your best is 7."]
}

test "the best isn't offered back once all of it has been drawn in another order" {
  tab = open_game()
  tab.click("Level 8")
  drag(tab, 12.0, 5.0, 17.0, 7.0)
  drag(tab, 7.0, 6.0, 9.0, 12.0)
  tab.click("Clear")
  drag(tab, 7.0, 6.0, 9.0, 12.0)
  expect tab.is_visible("Bring it back")
  drag(tab, 12.0, 5.0, 17.0, 7.0)
  expect tab.texts(css(".best")) == ["Your best is 13."]
}

test "par can be beaten" {
  tab = open_game()
  tab.click("Level 4")
  drag(tab, 9.0, 6.0, 12.0, 13.0)
  watch_replay()
  expect tab.is_visible("That’s 2 under par. The postmaster would like a word.")
}

test "two tabs keep the better of their drawings" {
  (first, second) = (open_game(), open_game())
  drag(first, 9.0, 10.0, 15.0, 13.0)
  second.click("Clear")
  drag(second, 8.0, 10.0, 16.0, 14.0)
  expect best(first) == ["Your best is 7."] and best(second) == best(first)
}

test "a tab that was left open doesn't wipe out what was drawn in another" {
  (forgotten, busy) = (open_game(), open_game())
  drag(busy, 2.0, 16.0, 9.0, 16.0)
  busy.close()
  drag(forgotten, 2.0, 14.0, 4.0, 14.0)
  forgotten.reload()
  expect ink(forgotten) == "9 used 21 left"
}

test "another tab's stroke is replayed here too" {
  (first, second) = (open_game(), open_game())
  skip_replay(first)
  drag(second, 2.0, 16.0, 9.0, 16.0)
  expect outcomes(first) == ["On its way", "On its way"]
}

test "Undo takes back another tab's stroke by itself, and Redo restores it" {
  (first, second) = (open_game(), open_game())
  drag(first, 2.0, 14.0, 4.0, 14.0)
  drag(second, 2.0, 16.0, 9.0, 16.0)
  first.click("Undo")
  expect ink(first) == "2 used 28 left" and ink(second) == ink(first)
  first.click("Redo")
  expect ink(first) == "9 used 21 left" and ink(second) == ink(first)
}

test "each level keeps its own Undo and Redo until a reload" {
  tab = open_game()
  tab.click("Level 2")
  drag(tab, 1.0, 1.0, 4.0, 5.0)
  tab.click("Clear")
  tab.click("Level 3")
  drag(tab, 20.0, 1.0, 23.0, 1.0)
  tab.click("Level 2")
  expect tab.is_enabled("Undo")
  tab.click("Undo")
  expect ink(tab) == "5 used 25 left"
  tab.click("Undo")
  expect ink(tab) == "0 used 30 left" and tab.is_disabled("Undo")
  tab.click("Level 3")
  expect ink(tab) == "3 used 27 left"
  tab.click("Level 2")
  tab.click("Redo")
  expect ink(tab) == "5 used 25 left"
  tab.reload()
  expect ink(tab) == "5 used 25 left" and tab.is_disabled("Undo") and tab.is_disabled("Redo")
}

test "another tab's change to a level that was left is a step for Undo" {
  (first, second) = (open_game(), open_game())
  first.click("Level 2")
  drag(first, 1.0, 1.0, 4.0, 5.0)
  first.click("Level 3")
  second.click("Level 2")
  drag(second, 20.0, 1.0, 23.0, 1.0)
  first.click("Level 2")
  expect ink(first) == "8 used 22 left" and first.is_enabled("Undo")
  first.click("Undo")
  expect ink(first) == "5 used 25 left"
  first.click("Undo")
  expect ink(first) == "0 used 30 left"
}

test "tabs that draw at the same time keep each other's levels, and the first stroke to land" {
  set_time_limit(120s)
  (first, second, third) = (open_game(), open_game(), open_game())
  third.click("Level 2")
  drag_and_hold(first, 9.0, 10.0, 15.0, 13.0)
  drag_and_hold(second, 8.0, 10.0, 16.0, 14.0)
  drag_and_hold(third, 13.0, 16.0, 18.0, 10.0)
  for tab in [first, third, second] { tab.pointer_up() }

  first.reload()
  expect ink(first) == "8 used 22 left" and best(first) == ["Your best is 8."]
  first.click("Level 1, gold seal")
  expect ink(first) == "7 used 23 left" and best(first) == ["Your best is 7."]
  expect ink(second) == ink(first)
}

test "a browser that can't save says so, and the drawing stays on the page" {
  tab = open_game()
  tab.set_storage_full(true)
  drag(tab, 2.0, 14.0, 4.0, 14.0)
  drag(tab, 2.0, 16.0, 9.0, 16.0)
  tab.hide()
  tab.show()
  expect tab.is_visible("Your changes couldn't be saved on this device.")
  expect ink(tab) == "9 used 21 left"
  for button in ["Level 2", "Level 1", "Undo"] { tab.click(button) }
  expect ink(tab) == "2 used 28 left"
}

fn open_with_stored(drafts: Str, bests: Str) -> BrowserTab {
  tab = open_game()
  tab.store(:local, "drafts", drafts)
  tab.store(:local, "bests", bests)
  tab.reload()
  tab
}

// The ramps as level 1's drawing, in the page's own format.
fn saved_text(ramps: [Ramp]) -> Text {
  var album = Album {}
  album.by_level[1] = ramps
  json.encode(album)
}

fn open_with_saved(ramps: [Ramp]) -> BrowserTab {
  open_with_stored(saved_text(ramps), saved_text(ramps))
}

test "a saved drawing that passes earns its seal again" {
  tab = open_with_saved(level_at(1).plan)
  expect ink(tab) == "7 used 23 left" and best(tab) == ["Your best is 7."]
  expect tab.is_visible("Level 1, gold seal")
}

test "a saved drawing that breaks the rules earns nothing, although it would deliver" {
  // These overdraw the bottle by one unit, repeat a ramp, and cover a hatch.
  ramps = level_at(1).plan + [each(line(0, 0, 0, 24), line(15, 13, 9, 10), line(9, 4, 18, 5))]
  var unchecked = Drawing(99, [])
  for ramp in ramps {
    if not unchecked.has(ramp) { unchecked.add(ramp) }
  }

  expect Trial(level_at(1), unchecked).passes()

  tab = open_with_saved(ramps)
  expect ink(tab) == "0 used 30 left" and best(tab) == [] and tab.is_visible("Level 1")
}

test "a saved drawing that delivers nothing comes back, but earns nothing" {
  tab = open_with_saved([line(1, 9, 2, 9)])
  expect ink(tab) == "1 used 29 left" and best(tab) == [] and tab.is_visible("Level 1")
}

test "a damaged ramp costs only its own level's drawing, even after the next save" {
  set_time_limit(120s)
  damaged = each(
    `{"from":{"x":1,"y":1},"to":{"x":99,"y":1}}`,
    `{"from":{"x":1,"y":1},"to":{"x":1,"y":1}}`,
    `{"from":{"x":1,"y":1}}`,
  )
  (first, second) = (json.encode(line(9, 10, 15, 13)), json.encode(line(13, 16, 18, 10)))
  text = "\{\"by_level\":[[1,[{first}]],[2,[{second},{damaged}]]]}"
  tab = open_with_stored(text, text)
  expect ink(tab) == "7 used 23 left" and best(tab) == ["Your best is 7."]
  expect tab.is_visible("Level 1, gold seal")
  tab.click("Level 2")
  expect ink(tab) == "0 used 30 left" and best(tab) == []

  // This passes level 3, so the bests are saved again as well as the drafts.
  tab.click("Level 3")
  drag(tab, 8.0, 9.0, 10.0, 10.0)
  drag(tab, 13.0, 16.0, 17.0, 18.0)
  tab.reload()
  expect ink(tab) == "8 used 22 left" and best(tab) == ["Your best is 8."]
  tab.click("Level 1, gold seal")
  expect ink(tab) == "7 used 23 left" and best(tab) == ["Your best is 7."]
}

test "drafts that can't be told apart into levels are set aside, and cost no best" {
  tab = open_with_stored("junk", saved_text([line(9, 10, 15, 13)]))
  expect ink(tab) == "0 used 30 left" and tab.is_visible("Level 1, gold seal")
  for number in 2..=level_count {
    tab.click("Level {number}")
    expect ink(tab) == "0 used {level_at(number).bottle} left"
  }

  drag(tab, 20.0, 1.0, 23.0, 1.0)
  expect tab.stored(:local, "drafts.unread") == "junk" and tab.is_visible("Level 1, gold seal")
}

test "saves that are in another format, or name no level, give a fresh start" {
  tab = open_game()
  tab.store(:local, "drafts", `{"by_level":{"1":[{"from":{"x":0,"y":24},"to":{"x":24,"y":0}}]}}`)
  tab.store(:local, "bests", `{"by_level":{"1":[{"from":{"x":1,"y":9},"to":{"x":2,"y":9}}]}}`)
  tab.store(:local, "level", "99")
  tab.reload()
  expect tab.is_visible("Level 1 of 12") and ink(tab) == "0 used 30 left" and best(tab) == []
}

test "the whole game can be played to its end" {
  set_time_limit(120s)
  tab = open_game()
  for number in 1..=level_count {
    for ramp in level_at(number).plan {
      drag(tab, F64(ramp.from.x), F64(ramp.from.y), F64(ramp.to.x), F64(ramp.to.y))
    }

    skip_replay(tab)
    expect verdict(tab) == "All delivered: Gold seal"
    expect tab.is_visible("Postmaster General") == (number == level_count)
    if number < level_count { tab.click("Next level") }
  }

  expect tab.has_text(css(".finale"), "Your best drawings take 149 ink, and par is 149.")
}
