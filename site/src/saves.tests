// The levels' saves, when the browser is full or what it has kept is damaged.
import json
import test_tabs { BrowserTab }
import ./page_helpers { best, drag, ink, open_game }
import ./rules/album { Album }
import ./rules/drawing { Drawing }
import ./rules/levels { level_at, level_count }
import ./rules/ramp { Ramp, line }
import ./rules/trial { Trial }

with test_tabs

test "a browser that can't save says so, and the drawing stays on the page" {
  tab = open_game()
  tab.set_storage_full(true)
  drag(tab, 2.0, 14.0, 4.0, 14.0)
  drag(tab, 2.0, 16.0, 9.0, 16.0)
  tab.hide()
  tab.show()
  expect tab.is_visible("Your changes couldn't be saved on this device.")
  expect ink(tab) == "9 used 21 left"
  for button in ["Level 2", "Level 1", "Undo"] { tab.click(button) }
  expect ink(tab) == "2 used 28 left"
}

fn open_with_stored(drafts: Str, bests: Str) -> BrowserTab {
  tab = open_game()
  tab.store(:local, "drafts", drafts)
  tab.store(:local, "bests", bests)
  tab.reload()
  tab
}

// The ramps as level 1's drawing, in the page's own format.
fn saved_text(ramps: [Ramp]) -> Text {
  var album = Album {}
  album.by_level[1] = ramps
  json.encode(album)
}

fn open_with_saved(ramps: [Ramp]) -> BrowserTab {
  open_with_stored(saved_text(ramps), saved_text(ramps))
}

test "a saved drawing that passes earns its seal again" {
  tab = open_with_saved(level_at(1).plan)
  expect ink(tab) == "7 used 23 left" and best(tab) == ["Your best is 7."]
  expect tab.is_visible("Level 1, gold seal")
}

test "a saved drawing that breaks the rules earns nothing, although it would deliver" {
  // These overdraw the bottle by one unit, repeat a ramp, and cover a hatch.
  ramps = level_at(1).plan + [each(line(0, 0, 0, 24), line(15, 13, 9, 10), line(9, 4, 18, 5))]
  var unchecked = Drawing(99, [])
  for ramp in ramps {
    if not unchecked.has(ramp) { unchecked.add(ramp) }
  }

  expect Trial(level_at(1), unchecked).passes()

  tab = open_with_saved(ramps)
  expect ink(tab) == "0 used 30 left" and best(tab) == [] and tab.is_visible("Level 1")
}

test "a saved drawing that delivers nothing comes back, but earns nothing" {
  tab = open_with_saved([line(1, 9, 2, 9)])
  expect ink(tab) == "1 used 29 left" and best(tab) == [] and tab.is_visible("Level 1")
}

test "a damaged ramp costs only its own level's drawing, even after the next save" {
  set_time_limit(120s)
  damaged = each(
    `{"from":{"x":1,"y":1},"to":{"x":99,"y":1}}`,
    `{"from":{"x":1,"y":1},"to":{"x":1,"y":1}}`,
    `{"from":{"x":1,"y":1}}`,
  )
  (first, second) = (json.encode(line(9, 10, 15, 13)), json.encode(line(13, 16, 18, 10)))
  text = "\{\"by_level\":[[1,[{first}]],[2,[{second},{damaged}]]]}"
  tab = open_with_stored(text, text)
  expect ink(tab) == "7 used 23 left" and best(tab) == ["Your best is 7."]
  expect tab.is_visible("Level 1, gold seal")
  tab.click("Level 2")
  expect ink(tab) == "0 used 30 left" and best(tab) == []

  // This passes level 3, so the bests are saved again as well as the drafts.
  tab.click("Level 3")
  drag(tab, 8.0, 9.0, 10.0, 10.0)
  drag(tab, 13.0, 16.0, 17.0, 18.0)
  tab.reload()
  expect ink(tab) == "8 used 22 left" and best(tab) == ["Your best is 8."]
  tab.click("Level 1, gold seal")
  expect ink(tab) == "7 used 23 left" and best(tab) == ["Your best is 7."]
}

test "drafts that can't be told apart into levels are set aside, and cost no best" {
  tab = open_with_stored("junk", saved_text([line(9, 10, 15, 13)]))
  expect ink(tab) == "0 used 30 left" and tab.is_visible("Level 1, gold seal")
  for number in 2..=level_count {
    tab.click("Level {number}")
    expect ink(tab) == "0 used {level_at(number).bottle} left"
  }

  drag(tab, 20.0, 1.0, 23.0, 1.0)
  expect tab.stored(:local, "drafts.unread") == "junk" and tab.is_visible("Level 1, gold seal")
}

test "saves that are in another format, or name no level, give a fresh start" {
  tab = open_game()
  tab.store(:local, "drafts", `{"by_level":{"1":[{"from":{"x":0,"y":24},"to":{"x":24,"y":0}}]}}`)
  tab.store(:local, "bests", `{"by_level":{"1":[{"from":{"x":1,"y":9},"to":{"x":2,"y":9}}]}}`)
  tab.store(:local, "level", "99")
  tab.reload()
  expect tab.is_visible("Level 1 of 12") and ink(tab) == "0 used 30 left" and best(tab) == []
}
