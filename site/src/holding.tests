import test_tabs { BrowserTab, css, role }
import ./page_helpers {
  all_saves, best, build_room_a, color_at, drag, begin_drag, half_solve_level_12, heading, ink,
  link_to, new_room, notices, on_first_level, open_game, open_on_phone, open_room, outcomes, board,
  room_keys, saved_rooms, share, skip_replay, slide_to, store_room, toggle_hold, touch, verdict,
  watch_replay,
}
import ./paint/colors { color_of }
import ./rules/ramp { line }
import ./rules/room { Room }
import ./rules/rule_helpers { room_a }

with test_tabs

fn holds_note(tab: BrowserTab) -> Text { tab.texts(css(".verdict .holds")).join("") }

// The side views, the verdict and the clock, once the replay has ended.
fn ending(tab: BrowserTab) -> (List<Text>, Text, Text) {
  skip_replay(tab)
  (outcomes(tab), verdict(tab), tab.texts(css(".clock")).join(""))
}

test "held mail is left out of the side views, the verdict and the replay, until it's released" {
  set_time_limit(120s)
  tab = half_solve_level_12()
  expect ending(tab)
    == (["Delivered", "Broken", "Broken", "Delivered"], "2 of 4 delivered", "4.8 s")
  (screen, saves) = (tab.screen(), all_saves(tab))

  toggle_hold(tab, "Tock")
  expect outcomes(tab) == ["On its way", "Held", "On its way", "On its way"]
  watch_replay()
  expect tab.texts(css(".clock")) == ["4.6 s"]
  expect ending(tab) == (["Delivered", "Held", "Broken", "Delivered"], "2 of 3 delivered", "4.6 s")
  expect holds_note(tab) == "Mail is held for Tock. Release it to try for a pass."
  expect tab.texts(css(".knock")) == [
    "Hardest hit 13.0 Breaks above 14 m/s",
    "Breaks above 14 m/s",
    "Hardest hit 16.6 Breaks above 13 m/s",
    "Hardest hit 10.2 Breaks above 11 m/s",
  ]

  toggle_hold(tab, "Oolu")
  expect ending(tab) == (["Held", "Held", "Broken", "Delivered"], "1 of 2 delivered", "3.3 s")
  expect holds_note(tab).starts_with("Mail is held for Oolu and Tock.")
  toggle_hold(tab, "Vesper")
  expect ending(tab).1 == "1 of 1 delivered"
  expect holds_note(tab).starts_with("Mail is held for Oolu, Tock and Vesper.")
  expect ink(tab) == "13 used 42 left" and all_saves(tab) == saves

  for guest in ["Tock", "Oolu", "Vesper"] { toggle_hold(tab, guest) }
  expect outcomes(tab).all(outcome => outcome == "On its way")
  skip_replay(tab)
  expect tab.screen() == screen and all_saves(tab) == saves
}

test "a held parcel waits in its hatch, with no trail or badge, and its tray stays" {
  tab = open_game()
  tab.resize(1280, 800, pixel_ratio: 3.0)
  drag(tab, 8.0, 8.0, 12.0, 8.0)
  side_view = role(:img, "The room as Plumb sees it")
  for is_held in [false, true, false] {
    if tab.is_checked("Hold Plumb’s mail") != is_held { toggle_hold(tab, "Plumb") }
    skip_replay(tab)
    for picture in [board(), side_view] {
      expect (color_at(tab, picture, 10.0, 5.45) == colors.wood) == not is_held
      expect (color_at(tab, picture, 11.0, 6.63) == colors.alarm) == not is_held
      expect color_at(tab, picture, 20.0, 23.0) == color_of(:plumb)
    }
  }
}

test "the last parcel can't be held, and the tools work as usual while another is" {
  tab = open_game()
  tab.resize(1280, 800, pixel_ratio: 2.0)
  toggle_hold(tab, "Plumb")
  toggle_hold(tab, "Oolu")
  expect notices(tab) == ["At least one parcel has to be sent. Release another guest’s mail first."]
  expect tab.is_checked("Hold Plumb’s mail") and not tab.is_checked("Hold Oolu’s mail")
  expect tab.is_disabled("Undo") and holds_note(tab).starts_with("Mail is held for Plumb.")

  // These are each trail's dot for 1.2 seconds.
  begin_drag(tab, 1.0, 20.0, 3.0, 20.0)
  expect color_at(tab, board(), 10.0, 12.25) != color_of(:plumb)
  expect color_at(tab, board(), 14.0, 13.2) == color_of(:oolu)
  expect outcomes(tab) == ["Held", "Broken"]
  tab.pointer_up()
  expect ink(tab) == "2 used 28 left" and ending(tab).1 == "0 of 1 delivered"
  tab.click("Undo")
  expect ink(tab) == "0 used 30 left" and outcomes(tab)[0] == "Held"

  // A release doesn't cost the player their Redo.
  toggle_hold(tab, "Plumb")
  expect tab.is_disabled("Undo")
  tab.click("Redo")
  expect ink(tab) == "2 used 28 left" and color_at(tab, board(), 10.0, 12.25) == color_of(:plumb)
}

test "the keyboard works the switch, and the shortcuts still work from there" {
  tab = open_game()
  drag(tab, 1.0, 20.0, 3.0, 20.0)
  key = each("space", "enter")
  tab.press_in("Hold Oolu’s mail", key)
  expect outcomes(tab)[1] == "Held" and tab.is_focused("Hold Oolu’s mail")
  for shortcut in ["e", "ctrl+z", key] { tab.press(shortcut) }
  expect outcomes(tab)[1] == "On its way" and ink(tab) == "0 used 30 left"
  expect tab.attribute("Erase", "aria-pressed") == "true"
}

// The widths are those that the side views had before there were any switches.
test "on a laptop, all four side views and their switches are in sight, and hold still" {
  tab = open_game()
  tab.click("Level 12")
  tab.resize(1366, 768)
  switches = tab.bounding_boxes(css(".hold"))
  expect switches.count(box => box.y + box.height <= 768.0) == 4
  expect tab.bounding_boxes(css(".window"))
      .count(box => box.width >= 137.0 and box.y + box.height <= 768.0)
    == 4
  toggle_hold(tab, "Tock")

  // The browser shares out a card's spare height in 64ths of a pixel.
  for i, box in tab.bounding_boxes(css(".hold")) {
    expect box.x == switches[i].x and box.y.is_near(switches[i].y, 0.05)
  }
}

test "on a phone, each switch is wide enough for a finger, and doesn't turn the room" {
  set_time_limit(120s)
  tab = open_on_phone()
  tab.tap("Level 12")
  expect tab.bounding_boxes(css(".hold")).count(box => min(box.width, box.height) >= 44.0) == 4
  expect tab.bounding_boxes(css(".window")).all(box => box.width >= 79.0)
  for i in 0..4 {
    for held in [1, 0] {
      tab.tap(css(".deliveries li:nth-child({i + 1}) .hold"))
      expect (outcomes(tab)[i] == "Held") == (held == 1) and tab.count(css(".held")) == held
      expect tab.count(css(".window[aria-pressed=true]")) == 0
      expect not tab.overflows_horizontally(css("html"))
    }
  }
}

test "holds belong to one tab, and end with another level or a reload" {
  set_time_limit(120s)
  tab = half_solve_level_12()
  toggle_hold(tab, "Tock")
  second = open_game()
  expect ending(second).1 == "2 of 4 delivered" and ending(tab).1 == "2 of 3 delivered"

  // Neither another tab's stroke nor the open level's own stamp releases anything.
  drag(second, 0.0, 23.0, 0.0, 24.0)
  tab.click("Level 12")
  expect ink(tab) == "14 used 41 left" and ending(tab).1 == "2 of 3 delivered"

  tab.click("Level 11")
  expect not outcomes(tab).has("Held")
  tab.click("Level 12")
  expect ending(tab).1 == "2 of 4 delivered"
  toggle_hold(tab, "Tock")
  tab.reload()
  expect ending(tab).1 == "2 of 4 delivered"
}

test "a room never has only held guests, and one who comes back isn't held" {
  set_time_limit(120s)
  tab = open_game()
  new_room(tab)
  tab.click("Add Tock")

  // The room is changed in this tab, or in another.
  author = if each(false, true) { open_game() } else { tab }
  for guest in ["Plumb", "Oolu"] { toggle_hold(tab, guest) }
  author.click("Remove Tock")
  expect ending(tab).0 == ["Broken", "Broken"]
  tab.click("Undo")
  toggle_hold(tab, "Tock")
  expect outcomes(tab) == ["On its way", "On its way", "Held"]
  author.click("Remove Tock")
  tab.click("Undo")
  expect outcomes(tab) == ["On its way", "On its way", "On its way"]

  // Redo takes Tock away too, and that leaves the other holds alone.
  for guest in ["Plumb", "Tock"] { toggle_hold(tab, guest) }
  for button in ["Redo", "Undo"] { tab.click(button) }
  expect outcomes(tab) == ["Held", "On its way", "On its way"]
}

// Holds Oolu's mail on level 1 or in a received copy, and draws a ramp that would deliver both.
fn solve_with_mail_held(is_received: Bool) -> BrowserTab {
  tab = open_game(if is_received { link_to(room_a()) } else { "/" })
  toggle_hold(tab, "Oolu")
  drag(tab, 9.0, 10.0, 15.0, 13.0)
  tab
}

type Way = release | reload | come_back | other_tab

test "a drawing wins nothing while mail is held, and wins its seal once all the mail is sent" {
  set_time_limit(120s)
  is_received = each(false, true)
  tab = solve_with_mail_held(is_received)
  expect ending(tab).1 == "1 of 1 delivered" and best(tab) == []
  expect tab.count(css(".postmark, .sealed, .verdict button")) == 0

  match each(Way.release, :reload, :come_back, :other_tab) {
    :release => toggle_hold(tab, "Oolu")
    :reload => tab.reload()
    :come_back => {
      tab.click("Level 2")
      if is_received { open_room(tab, 1) } else { tab.click("Level 1") }
    }
    :other_tab => expect ending(open_game()).1 == "All delivered: Gold seal"
  }

  expect best(tab) == ["Your best is 7."]
  tab.click("Clear")
  tab.reload()
  expect ink(tab) == "0 used 30 left" and best(tab) == ["Your best is 7."]
}

test "a hold takes back the verdict's pass but not the best, and a tab with none held can set one" {
  tab = open_game()
  drag(tab, 8.0, 10.0, 16.0, 14.0)
  toggle_hold(tab, "Plumb")
  expect ending(tab).1 == "1 of 1 delivered" and not tab.is_visible("Next level")
  expect best(tab) == ["Your best is 9."]

  second = open_game()
  tab.click("Clear")
  drag(tab, 9.0, 10.0, 15.0, 13.0)
  expect ending(second).1 == "All delivered: Gold seal" and best(tab) == ["Your best is 7."]
  expect ending(tab).1 == "1 of 1 delivered"
}

test "a release abandons a winning stroke that's still in hand, and doesn't reward it" {
  tab = open_game()
  toggle_hold(tab, "Oolu")

  // Unlike a mouse, a finger leaves the focus on the switch.
  touch(tab, 9.0, 10.0)
  slide_to(tab, 15.0, 13.0)
  expect outcomes(tab) == ["Delivered", "Held"] and tab.is_focused("Hold Oolu’s mail")
  tab.press("space")
  tab.finger_up()
  expect ink(tab) == "0 used 30 left" and best(tab) == [] and not outcomes(tab).has("Held")
}

test "a release that sets a best keeps the draft that another tab has just saved" {
  tab = solve_with_mail_held(true)
  newer = Room { ..saved_rooms(tab)[0], draft: [line(1, 20, 3, 20)] }
  store_room(tab, room_keys(tab)[0], newer, is_heard: false)
  toggle_hold(tab, "Oolu")
  expect saved_rooms(tab) == [Room { ..newer, best: [line(9, 10, 15, 13)] }]
  expect ink(tab) == "2 used 28 left"
}

test "a release that finds a better draft from another tab ends with that as the best" {
  tab = open_game(link_to(room_a()))
  toggle_hold(tab, "Oolu")
  drag(tab, 8.0, 10.0, 16.0, 14.0)
  newer = Room { ..saved_rooms(tab)[0], draft: [line(9, 10, 15, 13)] }
  store_room(tab, room_keys(tab)[0], newer, is_heard: false)
  toggle_hold(tab, "Oolu")
  expect saved_rooms(tab) == [Room { ..newer, best: newer.draft }]
  expect ink(tab) == "7 used 23 left" and outcomes(tab) == ["On its way", "On its way"]
  tab.click("Undo")
  expect ink(tab) == "9 used 21 left" and best(tab) == ["Your best is 7."]
}

test "a release that finds its room deleted goes to level 1, and sends the mail there" {
  set_time_limit(120s)
  tab = solve_with_mail_held(false)
  tab.visit(link_to(room_a()))
  toggle_hold(tab, "Oolu")
  drag(tab, 8.0, 10.0, 16.0, 14.0)
  tab.store(:local, room_keys(tab)[0], none, is_heard: false)
  toggle_hold(tab, "Oolu")
  expect notices(tab) == ["That room is no longer on the shelf."] and room_keys(tab) == []
  expect heading(tab) == on_first_level and best(tab) == ["Your best is 7."]
}

test "holds make no difference to whether a room can be shared, or to its link" {
  tab = build_room_a()
  link = share(tab)
  toggle_hold(tab, "Plumb")
  expect ending(tab).1 == "1 of 1 delivered" and share(tab) == link

  // This strands Plumb's parcel.
  drag(tab, 8.0, 8.0, 12.0, 8.0)
  expect ending(tab).1 == "1 of 1 delivered" and tab.is_disabled("Share")
}
