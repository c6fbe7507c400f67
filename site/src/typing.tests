// The title, labels and bottle that are on show are those that the room uses.
import test_tabs { BrowserTab, css }
import ./playing { ink, new_room, notices, open_on_phone, outcomes, skip_replay, swipe }

with test_tabs

fn new_room_on_phone() -> BrowserTab {
  tab = open_on_phone()
  new_room(tab)
  tab
}

test "a finger's stroke takes the label that was just typed, as a step of its own" {
  tab = new_room_on_phone()
  tab.type("Plumb’s label", "10")
  swipe(tab, 8.0, 10.0, 16.0, 14.0)
  expect tab.is_disabled("Share") and ink(tab) == "9 used 21 left"
  skip_replay(tab)
  expect outcomes(tab) == ["Broken", "Delivered"]
  expect tab.texts(css(".knock"))[0] == "Hardest hit 10.8 Breaks above 10 m/s"
  tab.tap("Undo")
  expect ink(tab) == "0 used 30 left" and tab.value("Plumb’s label") == "10"
  tab.tap("Undo")
  expect tab.value("Plumb’s label") == "15" and tab.is_disabled("Undo")
}

test "a title that's typed before a finger's stroke outlasts a reload" {
  tab = new_room_on_phone()
  tab.type("Title", "Lobby")
  swipe(tab, 8.0, 10.0, 16.0, 14.0)
  tab.reload()
  expect tab.value("Title") == "Lobby" and ink(tab) == "9 used 21 left"
}

test "a finger's stroke is paid for from the bottle that was just typed, unless that's refused" {
  (typed, bottle, reason, count) = each(
    ("9", "9", "There isn’t enough ink. Erase a ramp to get its ink back.", "9 used 0 left"),
    ("8", "30", "The bottle can’t hold less than the ink that’s drawn.", "13 used 17 left"),
  )
  tab = new_room_on_phone()
  swipe(tab, 8.0, 10.0, 16.0, 14.0)
  tab.type("Bottle", typed)
  swipe(tab, 1.0, 20.0, 5.0, 20.0)
  expect tab.value("Bottle") == bottle and ink(tab) == count and notices(tab) == [reason]
}
