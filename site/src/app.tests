import test_tabs { BrowserTab, css, open_tab, wait }
import ./page_helpers {
  color_at, drag, begin_drag, ink, open_game, outcomes, board, skip_replay, verdict, watch_replay,
}
import ./paint/colors { color_of }

with test_tabs

test "the room shows the chosen level's trays" {
  tab = open_tab("/")
  expect tab.texts(css(".memo h2")) == ["Two Sides to Everything"]
  expect color_at(tab, board(), 20.0, 23.0) == color_of(:plumb)
  expect color_at(tab, board(), 4.0, 1.0) == color_of(:oolu)

  tab.click("Level 4")
  expect tab.texts(css(".memo h2")) == ["The Partition"]
  expect color_at(tab, board(), 4.0, 1.5) == colors.paper
  expect color_at(tab, board(), 21.0, 20.0) == color_of(:krabb)
}

// lettering.tests reads what the figures say, with a fake that leaves no mark.
test "a hatch's figure reaches the canvas" {
  tab = open_game()
  skip_replay(tab)
  across = List.filled_by(11, i => color_at(tab, board(), 9.5 + F64(i) / 10.0, 5.0))
  expect across[0] == colors.wood and across.any(color => color != colors.wood)
}

test "the regulations open and close" {
  tab = open_tab("/")
  tab.click("How to play")
  expect tab.is_visible("Abandon a stroke") and tab.is_visible("The workshop")
  expect tab.is_visible("Mail can be held.")
  tab.click("Close")
  expect not tab.is_visible("Abandon a stroke")
}

test "hints are penciled in one at a time, cost no ink and carry no parcels" {
  tab = open_game()
  tab.click("Level 3")
  tab.click("Hint")

  // These are on the rings round the ends of the plan's two ramps.
  expect color_at(tab, board(), 7.76, 9.0) != colors.paper
  expect color_at(tab, board(), 17.24, 18.0) == colors.paper
  tab.click("Hint")
  expect color_at(tab, board(), 17.24, 18.0) != colors.paper
  watch_replay()
  expect ink(tab) == "0 used 30 left" and outcomes(tab) == ["Broken", "Broken"]
  tab.click("Hide")
  expect color_at(tab, board(), 7.76, 9.0) == colors.paper
}

// Which of level 3's two ramps are penciled in, going by the rings round their ends.
fn penciled(tab: BrowserTab) -> List<Bool> {
  [(7.76, 9.0), (17.24, 18.0)].map(((x, y)) => color_at(tab, board(), x, y) != colors.paper)
}

test "a level keeps its hints while another is open, but not after a reload" {
  tab = open_game()
  for button in ["Level 3", "Hint", "Level 1", "Level 3"] { tab.click(button) }
  expect penciled(tab) == [true, false]
  tab.reload()
  expect tab.is_visible("Level 3 of 12") and penciled(tab) == [false, false]
}

test "a replay runs to its end with the sound on" {
  tab = open_game()
  tab.click("Sound")
  expect tab.attribute("Sound", "aria-pressed") == "true"
  watch_replay()
  expect outcomes(tab) == ["Broken", "Broken"]
}

test "the busiest level fits a phone, a tablet and a small laptop" {
  tab = open_game()
  tab.click("Level 12")
  for (width, height) in [(360, 740), (820, 1100), (1024, 700)] {
    tab.resize(width, height)
    expect not tab.overflows_horizontally(css("html"))
    expect not tab.overflows_horizontally(css(".report"))
  }
}

test "all four side views fit in a short window" {
  tab = open_game()
  tab.click("Level 12")
  tab.resize(1366, 650)
  expect tab.bounding_boxes(css(".deliveries li")).count(card => card.y + card.height <= 650.0) == 4
}

fn scroll_down(tab: BrowserTab, pixels: F64) {
  tab.scroll_by(css("html"), 0.0, pixels)
  wait(1s)
}

test "on a phone, the room stays under a finger that draws after a pass" {
  tab = open_game()

  // The page scrolls in this window, but not so far that the test's pointer has to scroll it back.
  tab.resize(390, 1010)
  drag(tab, 9.0, 10.0, 15.0, 13.0)
  watch_replay()
  scroll_down(tab, 2000.0)
  before = tab.bounding_box(board())
  expect tab.bounding_box(css("h1")).y < 0.0 <= before.y
  begin_drag(tab, 2.0, 20.0, 6.0, 20.0)
  expect tab.bounding_box(board()).y == before.y
}

test "the room holds still during a stroke, whatever the window, the scroll and the verdict" {
  set_time_limit(120s)
  (width, height) = each((320, 740), (390, 660), (412, 1000), (820, 1400), (1024, 600))
  tab = open_game()
  tab.resize(width, height)

  // These are drawn on a blank room, after a pass, and after a failure.
  for (x1, y1, x2, y2) in [(9.0, 10.0, 15.0, 13.0), (8.0, 8.0, 12.0, 8.0), (2.0, 9.0, 6.0, 9.0)] {
    skip_replay(tab)
    scroll_down(tab, tab.bounding_box(board()).y - 2.0)
    before = tab.bounding_box(board())
    begin_drag(tab, x1, y1, x2, y2)
    wait(500ms)
    expect tab.bounding_box(board()) == before
    tab.pointer_up()
  }
}

test "the room holds still during a stroke when its top is scrolled out of sight" {
  set_time_limit(120s)
  (width, height) = each((390, 844), (820, 1180))
  tab = open_game()
  tab.resize(width, height)
  drag(tab, 9.0, 10.0, 15.0, 13.0)
  skip_replay(tab)

  // Moving a test's finger scrolls the whole room into view, so it's a key that moves this stroke.
  tab.focus(board())
  tab.finger_down(board(), 50.0, 300.0)
  scroll_down(tab, 2000.0)
  before = tab.bounding_box(board())
  tab.press("right")
  wait(500ms)
  expect verdict(tab) == "Let go to send the mail" and before.y < 0.0
  expect tab.bounding_box(board()) == before
}

test "random use doesn't break the page" {
  set_time_limit(120s)
  open_game().run_random_steps(40)
}
