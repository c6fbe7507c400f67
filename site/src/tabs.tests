// Two or three tabs that share the levels' drawings and bests.
import test_tabs
import ./playing { best, drag, drag_and_hold, ink, open_game, outcomes, skip_replay }

with test_tabs

test "two tabs keep the better of their drawings" {
  (first, second) = (open_game(), open_game())
  drag(first, 9.0, 10.0, 15.0, 13.0)
  second.click("Clear")
  drag(second, 8.0, 10.0, 16.0, 14.0)
  expect best(first) == ["Your best is 7."] and best(second) == best(first)
}

test "a tab that was left open doesn't wipe out what was drawn in another" {
  (forgotten, busy) = (open_game(), open_game())
  drag(busy, 2.0, 16.0, 9.0, 16.0)
  busy.close()
  drag(forgotten, 2.0, 14.0, 4.0, 14.0)
  forgotten.reload()
  expect ink(forgotten) == "9 used 21 left"
}

test "another tab's stroke is replayed here too" {
  (first, second) = (open_game(), open_game())
  skip_replay(first)
  drag(second, 2.0, 16.0, 9.0, 16.0)
  expect outcomes(first) == ["On its way", "On its way"]
}

test "tabs that draw at the same time keep each other's levels, and the first stroke to land" {
  set_time_limit(120s)
  (first, second, third) = (open_game(), open_game(), open_game())
  third.click("Level 2")
  drag_and_hold(first, 9.0, 10.0, 15.0, 13.0)
  drag_and_hold(second, 8.0, 10.0, 16.0, 14.0)
  drag_and_hold(third, 13.0, 16.0, 18.0, 10.0)
  for tab in [first, third, second] { tab.pointer_up() }

  first.reload()
  expect ink(first) == "8 used 22 left" and best(first) == ["Your best is 8."]
  first.click("Level 1, gold seal")
  expect ink(first) == "7 used 23 left" and best(first) == ["Your best is 7."]
  expect ink(second) == ink(first)
}
