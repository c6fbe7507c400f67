// The shelf, as the browser keeps it. Each room has a key to itself, so neither damage to one nor
// two tabs that save at once can cost another.
import json
import page
import widgets/toasts
import ../rules/level { Level }
import ../rules/link
import ../rules/room { Origin, Room }
import ../rules/setup { Setup }
import ../rules/shelf { Shelf }
import ../rules/trial { Trial }

pub const prefix = "room/"

// Each room's text as this tab last read or wrote it. Only one that differs is read again, so a
// room that couldn't be saved stays on the page.
var known = saved_texts()

pub var shelf = shelf_from(@known)

fn saved_texts() -> Map<Text, Text> {
  var texts = Map<Text, Text>()
  for key in Storage.keys(:local) {
    id = key.strip_prefix(prefix) else continue
    texts[id] = Storage.get(:local, key) else continue
  }

  texts
}

fn shelf_from(texts: Map<Text, Text>) -> Shelf {
  var found = Shelf {}
  for id, text in texts { found.rooms[id] = Room.from_saved(text) else continue }
  found
}

// Takes in what other tabs have saved, and saves any work that this would lose.
pub fn sync() {
  earlier = replace(edit @known, saved_texts())
  for id, text in earlier {
    if @known.get(id) != text { @shelf.rooms.swap_remove(id) }
  }

  for id, text in copy @known {
    if earlier.get(id) == text { continue }
    theirs = Room.from_saved(text) else continue
    if would_lose_work(id, theirs) { save(id) } else { @shelf.rooms[id] = theirs }
  }
}

// This happens when a link's room couldn't be saved here, and another tab then shelves it blank.
fn would_lose_work(id: Str, theirs: Room) -> Bool {
  theirs.is_unplayed() and @shelf.rooms.get(id) is some(ours) and not ours.is_unplayed()
}

// A damaged room isn't deleted, and nor is one that couldn't be saved.
pub fn is_deleted(id: Str) -> Bool { not @known.has(id) and not @shelf.rooms.has(id) }

// Returns the new room's id, or none if the shelf is full.
pub fn add(origin: Origin, level: Level) -> Text? {
  id = if origin == :built { page.uuid() } else { id_for_received(level) }
  if not @shelf.add(id, origin, level) { return none }
  save(id)
  id
}

// Every tab comes to the same id, so two that haven't heard of each other still shelve one room.
// It steps over a damaged room, whose text stays in the browser.
fn id_for_received(level: Level) -> Text {
  var id = link.spelling_of(level)
  while @known.has(id) { id.add("+") }
  id
}

pub fn remove(id: Str) {
  @shelf.rooms.swap_remove(id)
  save(id)
}

// This syncs first, so as not to bring back a room that another tab has just deleted, or to
// replace the best that it has just set.
pub fn save_draft(id: Str, setup: Setup) {
  sync()
  @shelf.record(id, setup)
  if @shelf.rooms.has(id) { save(id) }
}

// This syncs first too, and so leaves the draft as any other tab has just saved it.
pub fn save_if_best(id: Str, trial: Trial) {
  sync()
  if @shelf.keep_if_best(id, trial) { save(id) }
}

fn save(id: Str) {
  // Saving or deleting a room writes under its own key, and no other.
  claim before Storage.set(_, key, _) { key == "room/{id}" }

  text = @shelf.rooms.get(id).map(room => json.encode(room))
  if not Storage.set(:local, "{prefix}{id}", text) {
    toasts.show("This room couldn’t be saved on this device.", kind: :error)
  } else if text is some(written) {
    @known[id] = written
  } else {
    @known.swap_remove(id)
  }
}
