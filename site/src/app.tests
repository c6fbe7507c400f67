import test_tabs { css, open_tab }
import ./paint/colors { color_of }
import ./playing { color_at, room }

with test_tabs

test "the room shows the chosen level's trays" {
  tab = open_tab("/")
  expect tab.texts(css(".memo h2")) == ["Two Sides to Everything"]
  expect color_at(tab, room(), 20.0, 23.0) == color_of(:plumb)
  expect color_at(tab, room(), 4.0, 1.0) == color_of(:oolu)

  tab.click("Level 4")
  expect tab.texts(css(".memo h2")) == ["The Partition"]
  expect color_at(tab, room(), 4.0, 1.5) == colors.paper
  expect color_at(tab, room(), 21.0, 20.0) == color_of(:krabb)
}

test "the regulations open and close" {
  tab = open_tab("/")
  tab.click("How to play")
  expect tab.is_visible("Abandon a stroke")
  tab.click("Close")
  expect not tab.is_visible("Abandon a stroke")
}
