import random
import test_tabs { css }
import ./page_helpers {
  color_at, drag, begin_drag, ink, open_game, point_at, board, saved_draft, slide_to, targets,
  touch,
}
import ./paint/colors
import ./rules/ramp { line }

with test_tabs

test "a drag draws a ramp between the nearest pegs, and pays for it" {
  tab = open_game()
  expect ink(tab) == "0 used 30 left"
  expect targets(tab) == ["Gold ≤ 7", "Silver ≤ 10", "Bronze ≤ 30"]
  drag(tab, 2.3, 13.6, 6.8, 15.4)
  expect ink(tab) == "6 used 24 left" and tab.count(css(".drop.spent")) == 6
  expect color_at(tab, board(), 4.5, 14.5) == colors.ink
}

test "a drag is priced as it goes, and is free if it ends where it began" {
  tab = open_game()
  begin_drag(tab, 2.0, 14.0, 5.0, 18.0)
  expect ink(tab) == "5 used 25 left"
  point_at(tab, 2.0, 14.0)
  tab.pointer_up()
  expect ink(tab) == "0 used 30 left"
}

test "a drag that leaves the room stops at the wall" {
  tab = open_game()
  drag(tab, 4.0, 14.0, -5.0, 14.0)
  expect ink(tab) == "4 used 26 left"
}

test "a ramp that's refused costs nothing, and the page says why" {
  tab = open_game()
  drag(tab, 8.0, 5.0, 12.0, 5.0)
  expect tab.is_visible("A ramp can’t cover a hatch.")
  drag(tab, 0.0, 24.0, 24.0, 0.0)
  expect tab.is_visible("There isn’t enough ink. Erase a ramp to get its ink back.")
  expect ink(tab) == "0 used 30 left"
}

test "a second finger doesn't disturb a stroke, and an interrupted stroke is dropped" {
  tab = open_game()
  touch(tab, 2.0, 14.0)
  slide_to(tab, 6.0, 14.0)
  touch(tab, 19.0, 4.0, finger: 2)
  slide_to(tab, 19.0, 11.0, finger: 2)
  tab.finger_up(finger: 2)
  expect ink(tab) == "4 used 26 left"
  tab.cancel_touch()
  expect ink(tab) == "0 used 30 left"
}

test "a stroke that's in hand doesn't follow the player to another level" {
  tab = open_game()
  touch(tab, 2.0, 14.0)
  slide_to(tab, 6.0, 14.0)
  expect ink(tab) == "4 used 26 left"
  tab.click("Level 5")
  tab.finger_up()
  expect ink(tab) == "0 used 45 left"
}

test "the eraser and a right-click each refund a ramp exactly" {
  tab = open_game()
  drag(tab, 2.0, 14.0, 7.0, 15.0)
  drag(tab, 18.0, 4.0, 19.0, 5.0)
  point_at(tab, 18.5, 4.5)
  tab.right_click(board())
  expect ink(tab) == "6 used 24 left"
  tab.click("Erase")
  drag(tab, 4.5, 14.5, 4.5, 14.5)
  expect ink(tab) == "0 used 30 left"
  expect color_at(tab, board(), 3.5, 14.3) == colors.paper
}

test "Shift, or the Adjust tool, reshapes and carries a ramp" {
  tab = open_game()
  drag(tab, 2.0, 14.0, 8.0, 14.0)
  tab.key_down("shift")
  drag(tab, 8.0, 14.0, 6.0, 14.0)
  tab.key_up("shift")
  expect ink(tab) == "4 used 26 left"
  tab.click("Adjust")
  drag(tab, 4.0, 14.0, 4.0, 20.0)
  expect ink(tab) == "4 used 26 left"
  expect color_at(tab, board(), 3.5, 20.0) == colors.ink
  expect color_at(tab, board(), 3.5, 14.0) == colors.paper
}

test "a shaky click near a ramp's end doesn't reshape it" {
  tab = open_game()
  drag(tab, 9.0, 10.0, 15.0, 13.0)
  tab.click("Adjust")
  drag(tab, 14.2, 12.6, 14.25, 12.6)
  expect ink(tab) == "7 used 23 left"
}

test "Escape abandons a stroke, and so does Undo" {
  tab = open_game()
  drag(tab, 2.0, 14.0, 8.0, 14.0)
  begin_drag(tab, 2.0, 16.0, 5.0, 16.0)
  tab.press("escape")
  tab.pointer_up()
  expect ink(tab) == "6 used 24 left"

  tab.press("a")
  begin_drag(tab, 8.0, 14.0, 12.0, 14.0)
  expect ink(tab) == "10 used 20 left"
  tab.press("ctrl+z")
  point_at(tab, 11.0, 14.0)
  tab.pointer_up()
  expect ink(tab) == "0 used 30 left"
  tab.press("ctrl+shift+z")
  expect ink(tab) == "6 used 24 left"
}

test "the keyboard can draw and erase, and leaving the room abandons its stroke" {
  tab = open_game()
  tab.focus(board())
  for key in ["enter", "left", "left", "left", "down", "space"] { tab.press(key) }
  expect ink(tab) == "4 used 26 left" and color_at(tab, board(), 10.5, 12.5) == colors.ink
  for key in ["enter", "up", "tab"] { tab.press(key) }
  expect ink(tab) == "4 used 26 left"
  for key in ["shift+tab", "e", "down", "enter", "enter"] { tab.press(key) }
  expect ink(tab) == "0 used 30 left" and tab.is_disabled("Clear")
}

test "a mouse that moves over the room doesn't steer a keyboard stroke" {
  tab = open_game()
  tab.focus(board())
  for key in ["enter", "left", "left", "left"] { tab.press(key) }
  point_at(tab, 20.0, 14.0)
  tab.press("enter")
  expect ink(tab) == "3 used 27 left" and saved_draft(tab, 1) == [line(12, 12, 9, 12)]
}

test "with any tool, only the keys steer their gesture, wherever the mouse wanders between them" {
  set_time_limit(120s)
  (upper, lower) = (line(2, 9, 8, 9), line(2, 14, 8, 14))
  (tool, expected) = each(
    ("d", [upper, lower, line(8, 14, 6, 15)].list()),
    ("a", [upper, line(2, 14, 6, 15)].list()),
    ("e", [upper].list()),
  )
  tab = open_game()
  drag(tab, 2.0, 9.0, 8.0, 9.0)
  drag(tab, 2.0, 14.0, 8.0, 14.0)
  tab.press(tool)

  var rng = random.new(0)
  for key in ["enter", "left", "down", "left"] {
    tab.press(key)
    previewed = ink(tab)

    // It goes over the upper ramp, out of the room, and back in at random.
    point_at(tab, 5.0, 9.0)
    tab.hover(css("h1"))
    point_at(tab, 24.0 * rng.float(), 24.0 * rng.float())
    expect ink(tab) == previewed
  }

  tab.press("enter")
  expect saved_draft(tab, 1) == expected
}

test "the mouse still places the cursor before a keyboard stroke, and takes over with a press" {
  tab = open_game()
  tab.focus(board())
  point_at(tab, 4.0, 14.0)
  for key in ["enter", "left", "enter", "enter", "up"] { tab.press(key) }
  drag(tab, 2.0, 16.0, 5.0, 16.0)
  expect saved_draft(tab, 1) == [line(4, 14, 3, 14), line(2, 16, 5, 16)]
}
