// Passing the levels, and the seals and bests that it wins.
import test_tabs { BrowserTab, css }
import ./page_helpers {
  best, drag, begin_drag, ink, open_game, outcomes, point_at, skip_replay, verdict, watch_replay,
}
import ./rules/levels { level_at, level_count }
import ./rules/ramp { Ramp }
import ./state/hints

with test_tabs

fn draw_ramp(tab: BrowserTab, ramp: Ramp) {
  drag(tab, F64(ramp.from.x), F64(ramp.from.y), F64(ramp.to.x), F64(ramp.to.y))
}

test "passing a level earns a seal, and leads to the next" {
  tab = open_game()
  drag(tab, 8.0, 10.0, 16.0, 14.0)
  expect verdict(tab) == "The mail is on its way…"
  watch_replay()
  expect verdict(tab) == "All delivered: Silver seal"
  expect tab.is_visible("Save 2 more ink for gold.") and tab.is_visible("Level 1, silver seal")
  tab.click("Next level")
  expect tab.is_visible("Level 2 of 12") and ink(tab) == "0 used 30 left"
}

test "README.md's first game goes as it says" {
  set_time_limit(120s)
  tab = open_game()
  watch_replay()
  expect outcomes(tab) == ["Broken", "Broken"]
  draw_ramp(tab, hints.first_stroke)
  expect ink(tab) == "9 used 21 left"
  watch_replay()
  expect verdict(tab) == "All delivered: Silver seal"
    and tab.is_visible("Save 2 more ink for gold.")
  for button in ["Clear", "Hint"] { tab.click(button) }
  draw_ramp(tab, level_at(1).plan[0])
  expect ink(tab) == "7 used 23 left"
  watch_replay()
  expect verdict(tab) == "All delivered: Gold seal"
  tab.click("Next level")
  expect tab.is_visible("Level 2 of 12")
}

test "deliveries from different trials don't add up to a pass" {
  tab = open_game()
  drag(tab, 8.0, 8.0, 12.0, 8.0)
  drag(tab, 8.0, 10.0, 16.0, 14.0)
  watch_replay()
  expect outcomes(tab) == ["Stranded", "Delivered"]
  tab.click("Clear")
  drag(tab, 12.0, 16.0, 16.0, 16.0)
  drag(tab, 8.0, 10.0, 16.0, 14.0)
  watch_replay()
  expect outcomes(tab) == ["Delivered", "Stranded"]
  expect verdict(tab) == "1 of 2 delivered" and best(tab) == []
  expect not tab.is_visible("Next level")
}

test "a preview doesn't pass a level" {
  tab = open_game()
  begin_drag(tab, 8.0, 10.0, 16.0, 14.0)
  watch_replay()
  expect verdict(tab) == "Let go to send the mail"
  point_at(tab, 8.0, 10.0)
  tab.pointer_up()
  expect best(tab) == []
}

test "a winning stroke that's abandoned is never saved" {
  tab = open_game()
  drag(tab, 2.0, 20.0, 5.0, 20.0)
  begin_drag(tab, 8.0, 10.0, 16.0, 14.0)
  expect outcomes(tab) == ["Delivered", "Delivered"]
  (key, left) = each(("escape", "3 used 27 left"), ("ctrl+z", "0 used 30 left"))
  tab.press(key)
  tab.pointer_up()
  tab.reload()
  expect ink(tab) == left and best(tab) == []
}

test "a pass that comes from erasing a ramp counts, and what Redo brings back is saved" {
  tab = open_game()
  drag(tab, 8.0, 8.0, 12.0, 8.0)
  drag(tab, 9.0, 10.0, 15.0, 13.0)
  expect best(tab) == []
  tab.click("Erase")
  drag(tab, 10.0, 8.0, 10.0, 8.0)
  expect best(tab) == ["Your best is 7."]
  tab.click("Undo")
  tab.click("Redo")
  tab.reload()
  expect ink(tab) == "7 used 23 left"
}

test "the best drawing outlasts worse ones and a reload, and can be brought back" {
  tab = open_game()
  drag(tab, 8.0, 10.0, 16.0, 14.0)
  expect best(tab) == ["Your best is 9."]
  tab.click("Clear")
  drag(tab, 9.0, 10.0, 15.0, 13.0)
  drag(tab, 2.0, 20.0, 7.0, 20.0)
  watch_replay()
  expect verdict(tab) == "All delivered: Bronze seal"
    and tab.is_visible("Save 2 more ink for silver.")
  tab.click("Level 5")
  tab.reload()
  expect tab.is_visible("Level 5 of 12")
  tab.click("Level 1, gold seal")
  expect ink(tab) == "12 used 18 left" and best(tab) == ["Your best is 7."]
  tab.click("Bring it back")
  expect ink(tab) == "7 used 23 left"
}

test "the best isn't offered back once it's been drawn from its other end" {
  tab = open_game()
  drag(tab, 9.0, 10.0, 15.0, 13.0)
  tab.click("Clear")
  expect tab.is_visible("Bring it back")
  drag(tab, 15.0, 13.0, 9.0, 10.0)
  expect tab.texts(css(".best")) == ["Your best is 7."]
}

test "the best isn't offered back once all of it has been drawn in another order" {
  tab = open_game()
  tab.click("Level 8")
  drag(tab, 12.0, 5.0, 17.0, 7.0)
  drag(tab, 7.0, 6.0, 9.0, 12.0)
  tab.click("Clear")
  drag(tab, 7.0, 6.0, 9.0, 12.0)
  expect tab.is_visible("Bring it back")
  drag(tab, 12.0, 5.0, 17.0, 7.0)
  expect tab.texts(css(".best")) == ["Your best is 13."]
}

test "par can be beaten" {
  tab = open_game()
  tab.click("Level 4")
  drag(tab, 9.0, 6.0, 12.0, 13.0)
  watch_replay()
  expect tab.is_visible("That’s 2 under par. The postmaster would like a word.")
}

test "after the last level, Next level opens the first that hasn't been passed" {
  set_time_limit(120s)
  tab = open_game()
  drag(tab, 9.0, 10.0, 15.0, 13.0)
  tab.click("Level 12")
  drag(tab, 5.0, 11.0, 7.0, 15.0)
  drag(tab, 14.0, 12.0, 15.0, 18.0)
  drag(tab, 14.0, 10.0, 11.0, 10.0)
  drag(tab, 11.0, 14.0, 10.0, 16.0)
  skip_replay(tab)
  expect tab.is_visible("That’s par. The Treasury is delighted.")
  expect not tab.is_visible("Postmaster General")
  tab.click("Next level")
  expect tab.is_visible("Level 2 of 12")
}

test "the whole game can be played to its end" {
  set_time_limit(120s)
  tab = open_game()
  for number in 1..=level_count {
    for ramp in level_at(number).plan { draw_ramp(tab, ramp) }
    skip_replay(tab)
    expect verdict(tab) == "All delivered: Gold seal"
    expect tab.is_visible("Postmaster General") == (number == level_count)
    if number < level_count { tab.click("Next level") }
  }

  expect tab.has_text(css(".finale"), "Your best drawings take 149 ink, and par is 149.")
}
