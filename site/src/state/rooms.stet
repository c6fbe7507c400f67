// The shelf, as the browser keeps it. Each room has a key to itself, so neither damage to one nor
// two tabs that save at once can cost another.
import json
import page
import storage
import widgets/toasts
import ../rules/level { Level }
import ../rules/link
import ../rules/setup { Setup }
import ../rules/shelf { Origin, Room, Shelf }
import ../rules/trial { Trial }
import ./game

const prefix = "room/"

// Each room's text as this tab last read or wrote it. Only one that differs is read again, so a
// room that couldn't be saved stays on the page.
var known = saved_texts()

pub var shelf = shelf_from(@known)

live other_tabs = storage.watch(prefix, on.outside_change: catch_up())

fn saved_texts() -> Map<Text, Text> {
  var texts = Map<Text, Text>()
  for key in Storage.keys(:local) {
    id = key.strip_prefix(prefix) else continue
    texts[id] = Storage.get(:local, key) else continue
  }

  texts
}

fn shelf_from(texts: Map<Text, Text>) -> Shelf {
  var found = Shelf {}
  for id, text in texts { found.rooms[id] = Room.from_saved(text) else continue }
  found
}

// Takes in what other tabs have done.
pub fn catch_up() {
  read_again()
  game.follow_other_tab()
}

fn read_again() {
  latest = saved_texts()
  for id, text in @known {
    if latest.get(id) != text { @shelf.rooms.swap_remove(id) }
    if not latest.has(id) { game.forget_room(id) }
  }

  earlier = replace(edit @known, copy latest)
  for id, text in latest {
    if earlier.get(id) == text { continue }
    room = Room.from_saved(text) else continue

    // A room that's still on the shelf here was never saved, and another tab has opened its link.
    has_unsaved_work = @shelf.rooms.get(id) is some(unsaved) and not unsaved.is_unplayed()
    if has_unsaved_work and room.is_unplayed() { save(id) } else { @shelf.rooms[id] = room }
  }
}

// Returns the new room's id, or none if the shelf is full.
pub fn add(origin: Origin, level: Level) -> Text? {
  id = if origin == :built { page.uuid() } else { id_for_received(level) }
  if not @shelf.add(id, origin, level) { return none }
  save(id)
  id
}

// Every tab comes to the same id, so two that haven't heard of each other still shelve one room.
// It steps over a damaged room, whose text stays in the browser.
fn id_for_received(level: Level) -> Text {
  var id = link.spelling_of(level)
  while @known.has(id) { id.add("+") }
  id
}

pub fn remove(id: Str) {
  @shelf.rooms.swap_remove(id)
  game.forget_room(id)
  save(id)
}

// This looks first, so as not to bring back a room that another tab has just deleted, or to
// replace the best that it has just set.
pub fn remember_draft(id: Str, setup: Setup) {
  read_again()
  @shelf.record(id, setup)
  if @shelf.rooms.has(id) { save(id) }
}

// This looks first too, and so leaves the draft as any other tab has just saved it.
pub fn offer_best(id: Str, trial: Trial) {
  read_again()
  if @shelf.keep_if_best(id, trial) { save(id) }
}

fn save(id: Str) {
  // Saving or deleting a room writes under its own key, and no other.
  claim before Storage.set(_, key, _) { key == "room/{id}" }

  text = @shelf.rooms.get(id).map(room => json.encode(room))
  if not Storage.set(:local, "{prefix}{id}", text) {
    toasts.show("This room couldn’t be saved on this device.", kind: :error)
  } else if text is some(written) {
    @known[id] = written
  } else {
    @known.swap_remove(id)
  }
}
