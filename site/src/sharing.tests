import test_tabs { BrowserTab, css }
import ./page_helpers {
  build_room_a, drag, begin_drag, enter, link_to, new_room, open_game, open_room, outcomes,
  shelf_entry, skip_replay, store_room, targets,
}
import ./rules/link { code_for }
import ./rules/rule_helpers { fullest_room, room_a }

with test_tabs

fn note(tab: BrowserTab) -> Text { tab.texts(css("#sharing-note")).join("") }

test "Share copies and shows a link to the room and its drawing" {
  tab = build_room_a()
  expect note(tab) == "Ready to post, with a par of 9."
  tab.click("Share")
  link = tab.value("Link")
  expect link.starts_with("http") and link.ends_with("/#room={code_for(room_a()) else "none"}")
  expect tab.copied() == link and tab.is_visible("The link has been copied.")
}

test "Share is available just while the drawing passes, and a preview doesn't count" {
  tab = open_game()
  new_room(tab)
  begin_drag(tab, 8.0, 10.0, 16.0, 14.0)
  expect tab.is_disabled("Share")
  tab.pointer_up()
  expect tab.is_enabled("Share")
  enter(tab, "Plumb’s label", "10")
  expect tab.is_disabled("Share") and note(tab) == "Your drawing has to deliver every parcel first."
  tab.click("Undo")
  expect tab.is_enabled("Share")
}

test "a room that needs no ramps can't be shared, even with one drawn" {
  tab = open_game()
  new_room(tab)
  for (tool, x1, y1, x2, y2) in [
    ("Girder", 9.0, 10.0, 15.0, 13.0), ("Draw", 1.0, 20.0, 3.0, 20.0),
  ] {
    tab.click(tool)
    drag(tab, x1, y1, x2, y2)
    skip_replay(tab)
    expect outcomes(tab) == ["Delivered", "Delivered"] and tab.is_disabled("Share")
    expect note(tab) == "This room needs no ramps, so there’s nothing to solve."
  }
}

test "the fullest room can be received, and shared in under 2,000 characters" {
  set_time_limit(120s)
  tab = open_game(link_to(fullest_room()))
  expect targets(tab) == ["Gold ≤ 60", "Silver ≤ 60", "Bronze ≤ 60"]
  setup = fullest_room()
  store_room(tab, "room/fullest", shelf_entry(:built, setup, serial: 2))
  open_room(tab, 2)
  tab.click("Share")
  expect tab.value("Link").ends_with(link_to(setup)) and tab.value("Link").size <= 2000
}
