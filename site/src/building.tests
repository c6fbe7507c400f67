// A room's guests, and how the workshop fits the window. Typed entries are in typing.tests.
import test_tabs { BrowserTab, css, wait }
import ./page_helpers { build_room_a, color_at, begin_drag, enter, heading, ink, notices, board }
import ./paint/colors { color_of }

with test_tabs

fn guests(tab: BrowserTab) -> List<Text> { tab.texts(css(".deliveries h3")) }

test "the last two guests can't be removed, and trying adds no step to Undo" {
  tab = build_room_a()
  tab.click("Remove Oolu")
  expect notices(tab) == ["A room needs at least two guests."] and guests(tab).size == 2
  tab.click("Undo")
  expect ink(tab) == "0 used 30 left" and tab.is_disabled("Undo")
}

test "guests come and go, up to four, and the room is kept" {
  set_time_limit(120s)
  tab = build_room_a()
  for button in ["Add Tock", "Add Blorp", "Add Krabb"] { tab.click(button) }
  expect notices(tab) == ["A room takes at most four guests."]
  tab.click("Remove Plumb")
  enter(tab, "Title", "dear e. a.")
  tab.reload()
  expect guests(tab) == ["Envoy Oolu", "Legate Tock", "Attaché Blorp"]
  expect heading(tab) == "Workshop · Built by you: dear e. a." and ink(tab) == "9 used 21 left"
  expect color_at(tab, board(), 1.0, 14.0) == color_of(:tock)
}

test "the room turns back when the guest whose way up it is has gone" {
  tab = build_room_a()
  tab.click("Add Tock")
  tab.click("Turn the room Tock’s way up")
  wait(1s)
  expect color_at(tab, board(), 20.0, 23.0) != color_of(:plumb)
  tab.click(each("Remove Tock", "Undo"))
  expect color_at(tab, board(), 20.0, 23.0) == color_of(:plumb)
}

test "the busiest room and its shelf fit a phone and a small laptop, and hold still in a move" {
  set_time_limit(120s)
  (width, height) = each((320, 740), (1024, 700))
  tab = build_room_a()
  for guest in ["Vesper", "Blorp"] { tab.click("Add {guest}") }
  enter(tab, "Title", "W".repeat(40))
  tab.resize(width, height)
  expect not tab.overflows_horizontally(css("html"))
  tab.click("Workshop")
  expect not tab.overflows_horizontally(css(".shelf"))
  tab.click("Close")

  tab.click("Move")
  tab.hover(board())
  before = tab.bounding_box(board())
  begin_drag(tab, 10.0, 5.0, 5.0, 5.0)
  expect tab.bounding_box(board()) == before
}

test "random use of a room doesn't break the page, or the room's laws" {
  set_time_limit(120s)
  build_room_a().run_random_steps(40)
}
