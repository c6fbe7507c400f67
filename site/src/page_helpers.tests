// Steps and questions that the page tests share. Points are in the room's own squares.
import json
import test_tabs { BrowserTab, css, open_blank_tab, open_tab, wait }
import ./rules/album { Album }
import ./rules/link { as_posted, code_for }
import ./rules/ramp { Ramp }
import ./rules/room { Origin, Room }
import ./rules/setup { Setup }

// Few frames make a replay quick to test.
pub fn open_game(address: Str = "/", browser: Str = "tab") -> BrowserTab {
  tab = open_tab(address, browser: browser)
  tab.set_frame_rate(4)
  tab
}

pub fn open_on_phone() -> BrowserTab {
  tab = open_blank_tab()
  tab.add_touch_screen()
  tab.resize(390, 800)
  tab.visit("/")
  tab.set_frame_rate(4)
  tab
}

pub fn watch_replay() { wait(8s) }

pub fn board() -> Text { css("#room") }

// A picture that isn't tilted is 26 squares across, counting the frame.
fn pixels_to(tab: BrowserTab, canvas: Str, squares: F64) -> F64 {
  (squares + 1.0) / 26.0 * tab.bounding_box(canvas).width
}

pub fn color_at(tab: BrowserTab, canvas: Str, x: F64, y: F64) -> Text {
  color = tab.color_at(canvas, pixels_to(tab, canvas, x), pixels_to(tab, canvas, y))
  "#{color.r.hex(2)}{color.g.hex(2)}{color.b.hex(2)}"
}

pub fn point_at(tab: BrowserTab, x: F64, y: F64) {
  tab.point_at(board(), pixels_to(tab, board(), x), pixels_to(tab, board(), y))
}

pub fn begin_drag(tab: BrowserTab, x1: F64, y1: F64, x2: F64, y2: F64) {
  point_at(tab, x1, y1)
  tab.pointer_down()
  point_at(tab, x2, y2)
}

pub fn drag(tab: BrowserTab, x1: F64, y1: F64, x2: F64, y2: F64) {
  begin_drag(tab, x1, y1, x2, y2)
  tab.pointer_up()
}

pub fn touch(tab: BrowserTab, x: F64, y: F64, finger: Int = 1) {
  tab.finger_down(board(), pixels_to(tab, board(), x), pixels_to(tab, board(), y), finger: finger)
}

pub fn slide_to(tab: BrowserTab, x: F64, y: F64, finger: Int = 1) {
  tab.finger_move(board(), pixels_to(tab, board(), x), pixels_to(tab, board(), y), finger: finger)
}

pub fn swipe(tab: BrowserTab, x1: F64, y1: F64, x2: F64, y2: F64) {
  touch(tab, x1, y1)
  slide_to(tab, x2, y2)
  tab.finger_up()
}

pub fn ink(tab: BrowserTab) -> Text { tab.texts(css(".ink-count")).join("") }
pub fn best(tab: BrowserTab) -> List<Text> { tab.texts(css(".best span")) }
pub fn targets(tab: BrowserTab) -> List<Text> { tab.texts(css(".targets li")) }
pub fn outcomes(tab: BrowserTab) -> List<Text> { tab.texts(css(".outcome")) }
pub fn verdict(tab: BrowserTab) -> Text { tab.texts(css(".verdict h3")).join("") }

pub fn saved_draft(tab: BrowserTab, number: Int) -> List<Ramp> {
  text = tab.stored(:local, "drafts") else return []
  json.decode<Album>(text).by_level.get(number) else []
}

pub const on_first_level = "Level 1 of 12: Two Sides to Everything"
pub const in_room_a = "Workshop · Received: Two Sides to Everything"

pub fn heading(tab: BrowserTab) -> Text { tab.texts(css(".memo .eyebrow, .memo h2")).join(": ") }

// The key is "home" for the replay's start, or "end".
pub fn wind_to(tab: BrowserTab, key: Str) { tab.press_in("Moment in the replay", key) }
pub fn skip_replay(tab: BrowserTab) { wind_to(tab, "end") }

pub fn toggle_hold(tab: BrowserTab, guest: Str) { tab.click("Hold {guest}’s mail") }

// Level 12 with its plan's last three ramps, which deliver Oolu's and Blorp's parcels.
pub fn half_solve_level_12() -> BrowserTab {
  tab = open_game()
  tab.click("Level 12")
  drag(tab, 14.0, 12.0, 15.0, 18.0)
  drag(tab, 14.0, 10.0, 11.0, 10.0)
  drag(tab, 11.0, 14.0, 10.0, 16.0)
  tab
}

pub fn new_room(tab: BrowserTab) {
  tab.click("Workshop")
  tab.click("New room")
}

// A copy of level 1, with one ramp that passes it.
pub fn build_room_a() -> BrowserTab {
  tab = open_game()
  new_room(tab)
  drag(tab, 8.0, 10.0, 16.0, 14.0)
  tab
}

pub fn shelved(tab: BrowserTab) -> List<Text> {
  tab.click("Workshop")
  listed = tab.texts(css(".shelf li"))
  tab.click("Close")
  listed
}

// The shelf's rooms are counted from 1.
pub fn open_room(tab: BrowserTab, number: Int) {
  tab.click("Workshop")
  tab.click(css(".shelf li:nth-child({number}) .opener"))
}

pub fn delete_room(tab: BrowserTab, number: Int, answer: Str = "Delete") {
  tab.click("Workshop")
  tab.click(css(".shelf li:nth-child({number}) .icon"))
  tab.click(answer)
  tab.click("Close")
}

pub fn enter(tab: BrowserTab, field: Str, text: Str) {
  tab.type(field, text)
  tab.press("enter")
}

// Reads the notices, and dismisses them so that they cover nothing.
pub fn notices(tab: BrowserTab) -> List<Text> {
  shown = tab.texts(css(".toast")).map(text => text.replace(" ×", ""))
  for _ in shown { tab.click(css(".toast:last-of-type button")) }
  shown
}

pub fn room_keys(tab: BrowserTab) -> List<Text> {
  tab.stored_keys(:local).filter(key => key.starts_with("room/"))
}

// The drawing is a built room's draft, or a received room's plan. Neither has a best.
pub fn shelf_entry(origin: Origin, setup: Setup, serial: u32 = 1) -> Room {
  match origin {
    :built => Room { serial, origin, level: setup.level, draft: setup.drawing.ramps, best: none }
    :received => Room { serial, origin, level: as_posted(setup), draft: [], best: none }
  }
}

// Saves a room as another tab would.
pub fn store_room(tab: BrowserTab, key: Str, saved: Room, is_heard: Bool = true) {
  tab.store(:local, key, json.encode(saved), is_heard: is_heard)
}

pub fn saved_rooms(tab: BrowserTab) -> List<Room> {
  room_keys(tab)
    .map(key => json.decode<Room>(tab.stored(:local, key) else ""))
    .sorted_by(saved => saved.serial)
}

// The link that Share shows, without its site, as a tab takes it.
pub fn share(tab: BrowserTab) -> Text {
  tab.click("Share")
  link = tab.value("Link")
  tab.click("Close")
  "/#{link.cut('#').1 else panic("that link holds no room")}"
}

// Room A, which is a copy of level 1 with a par of 9.
pub const link_a: Text = "/#room=011e02000117000f0a051618010e0e130200080a100e"
  + "54776f20536964657320746f2045766572797468696e67"

pub fn link_to(setup: Setup) -> Text { "/#room={code_for(setup) else panic("it can't be shared")}" }

pub fn all_saves(tab: BrowserTab) -> List<(Text, Text?)> {
  tab.stored_keys(:local).map(key => (key, tab.stored(:local, key)))
}
