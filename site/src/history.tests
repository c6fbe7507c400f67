// Undo and Redo on the levels. The first test plays at random on three levels and in two tabs,
// beside a plain model.
import random
import test_tabs { BrowserTab, css }
import ./page_helpers { drag, ink, open_game, board, saved_draft }

with test_tabs

// The ink in each version of a level's drawing that the player has seen, and in the one that's
// saved. There are no versions until the level is opened.
type Timeline { versions: List<Int> = [], shown: Int = -1, saved: Int = 0 }

fn Timeline.show_saved(edit self) {
  if @versions.get(@shown) == @saved { return }
  @shown += 1
  @versions = @versions[..@shown] + [@saved]
}

fn Timeline.step(edit self, direction: Int) {
  @saved = @versions.get(@shown + direction) else return
  @shown += direction
}

// Adds a square to a line down the left wall, which passes no level.
fn lengthen(tab: BrowserTab, edit timeline: Timeline) {
  drag(tab, 0.0, F64(timeline.saved), 0.0, F64(timeline.saved + 1))
  timeline.saved += 1
}

type Move = draw | clear | undo | redo | open | draw_in_other_tab | reload

// A move that's listed more often is made more often.
const moves: List<Move> =
  Move.all + [:draw, :draw, :undo, :undo, :open, :open, :open, :draw_in_other_tab]

test "each level's Undo and Redo follow its own list of versions" {
  set_time_limit(240s)
  (tab, other_tab) = (open_game(), open_game())
  var rng = random.new(each(0..5)), timelines = List.filled(3, Timeline {}), open = 0
  timelines[open].show_saved()
  for turn in 0..24 {
    chosen = rng.below(timelines.size)
    match moves[rng.below(moves.size)] {
      :draw => lengthen(tab, edit timelines[open])
      :clear => if timelines[open].saved > 0 {
        tab.click("Clear")
        timelines[open].saved = 0
      }
      :undo => {
        tab.press_in(board(), "ctrl+z")
        timelines[open].step(-1)
      }
      :redo => {
        tab.press_in(board(), "ctrl+shift+z")
        timelines[open].step(1)
      }
      :open => {
        tab.click("Level {chosen + 1}")
        open = chosen
      }
      :draw_in_other_tab => {
        other_tab.click("Level {chosen + 1}")
        lengthen(other_tab, edit timelines[chosen])
      }
      :reload => {
        // The other tab may have saved its own level as the one to open.
        tab.store(:local, "level", "{open + 1}")
        tab.reload()
        timelines = timelines.map(timeline => Timeline { saved: timeline.saved })
      }
    }

    // The model knows nothing of holds, since they mustn't make any difference.
    if turn % 3 == 0 {
      tab.press_in(css(".deliveries li:first-child .hold input"), "space")
    }

    edit timeline = timelines[open]
    timeline.show_saved()
    expect ink(tab) == "{timeline.saved} used {30 - timeline.saved} left"
    expect tab.is_enabled("Undo") == (timeline.shown > 0)
    expect tab.is_enabled("Redo") == (timeline.shown < timeline.versions.size - 1)

    for i, each_level in timelines {
      expect saved_draft(tab, i + 1).sum(ramp => ramp.cost()) == each_level.saved
    }
  }

  // A short game seldom goes far back, so this undoes all that's left on every level.
  for i in 0..timelines.size {
    tab.click("Level {i + 1}")
    edit timeline = timelines[i]
    timeline.show_saved()
    for version in reverse timeline.versions[..timeline.shown] {
      tab.press_in(board(), "ctrl+z")
      expect ink(tab) == "{version} used {30 - version} left"
    }

    expect tab.is_disabled("Undo")
  }
}

test "Undo and Redo step through strokes and Clear, but not into another level" {
  tab = open_game()
  drag(tab, 5.0, 5.0, 5.0, 5.0)
  expect tab.is_disabled("Undo") and tab.is_disabled("Clear")
  drag(tab, 2.0, 14.0, 8.0, 14.0)
  drag(tab, 2.0, 16.0, 5.0, 16.0)
  tab.click("Clear")
  expect ink(tab) == "0 used 30 left"
  tab.click("Undo")
  tab.click("Undo")
  expect ink(tab) == "6 used 24 left"
  tab.click("Redo")
  expect ink(tab) == "9 used 21 left"
  tab.click("Level 2")
  expect tab.is_disabled("Undo") and tab.is_disabled("Redo")
}

test "each level keeps its own Undo and Redo until a reload" {
  tab = open_game()
  tab.click("Level 2")
  drag(tab, 1.0, 1.0, 4.0, 5.0)
  tab.click("Clear")
  tab.click("Level 3")
  drag(tab, 20.0, 1.0, 23.0, 1.0)
  tab.click("Level 2")
  expect tab.is_enabled("Undo")
  tab.click("Undo")
  expect ink(tab) == "5 used 25 left"
  tab.click("Undo")
  expect ink(tab) == "0 used 30 left" and tab.is_disabled("Undo")
  tab.click("Level 3")
  expect ink(tab) == "3 used 27 left"
  tab.click("Level 2")
  tab.click("Redo")
  expect ink(tab) == "5 used 25 left"
  tab.reload()
  expect ink(tab) == "5 used 25 left" and tab.is_disabled("Undo") and tab.is_disabled("Redo")
}

test "Undo takes back another tab's stroke by itself, and Redo restores it" {
  (first, second) = (open_game(), open_game())
  drag(first, 2.0, 14.0, 4.0, 14.0)
  drag(second, 2.0, 16.0, 9.0, 16.0)
  first.click("Undo")
  expect ink(first) == "2 used 28 left" and ink(second) == ink(first)
  first.click("Redo")
  expect ink(first) == "9 used 21 left" and ink(second) == ink(first)
}

test "another tab's change to a level that was left is a step for Undo" {
  (first, second) = (open_game(), open_game())
  first.click("Level 2")
  drag(first, 1.0, 1.0, 4.0, 5.0)
  first.click("Level 3")
  second.click("Level 2")
  drag(second, 20.0, 1.0, 23.0, 1.0)
  first.click("Level 2")
  expect ink(first) == "8 used 22 left" and first.is_enabled("Undo")
  first.click("Undo")
  expect ink(first) == "5 used 25 left"
  first.click("Undo")
  expect ink(first) == "0 used 30 left"
}
