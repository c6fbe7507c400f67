// What the player can do with the shelf, and with links.
import browser
import router
import widgets/toasts
import ../rules/level { Level }
import ../rules/link
import ../wording
import ./game
import ./progress { Place }
import ./shelf_store

// A room travels after the "#", which a browser never sends to a server.
const link_prefix = "room="

// Opens a copy of the open level or room. Returns false if the shelf is full.
pub fn new_room() -> Bool {
  game.catch_up()
  id = shelf_store.add(:built, game.setup.level.bare_copy()) else {
    toasts.show(wording.shelf_is_full, kind: :error)
    return false
  }

  game.open(:room(id))
  true
}

pub fn delete_room(id: Str) {
  if game.place == :room(id) { game.open(:level(1)) }
  shelf_store.remove(id)
  game.forget_deleted_rooms()
}

// This is none if the room can't be shared.
pub fn link_to_open_room() -> Text? {
  "{window.origin}/#{link_prefix}{try link.code_for(game.setup)}"
}

task start_game_and_open_links {
  // The page has only just read the shelf, so there's nothing to catch up with yet.
  game.start(if take_link() is some(level) { shelve(level) } else { none })

  loop {
    seen = router.fragment()
    await until router.fragment() != seen
    level = take_link() else continue
    game.catch_up()
    if shelve(level) is some(room) { game.open(room) }
  }
}

// The room in the address's link, or none if there's no link or it's refused. The link is taken out
// of the address, so that a reload doesn't shelve a deleted room again.
fn take_link() -> Level? {
  level = link.room_in(try router.fragment().strip_prefix(link_prefix))
  router.replace("/")
  if level is none { refuse_link(wording.link_is_bad) }
  level
}

// Finds a link's room on the shelf, or adds it. This is none if the shelf is full.
fn shelve(level: Level) -> Place? {
  id = shelf_store.shelf.find_received(level) else shelf_store.add(:received, level) else {
    refuse_link(wording.shelf_is_full)
    return none
  }

  :room(id)
}

// A refusal stays until it's dismissed, since a link may be opened in a tab that's out of sight.
fn refuse_link(reason: Str) { toasts.show(reason, kind: :error, duration: 0s) }
