// What the player can do with the shelf, and with links.
import browser
import router
import widgets/toasts
import ../rules/link
import ../wording
import ./game
import ./rooms

// A room travels after the "#", which a browser never sends to a server.
const link_prefix = "room="

// Opens a copy of the open level or room. Returns false if the shelf is full.
pub fn new_room() -> Bool {
  game.catch_up()
  id = rooms.add(:built, game.setup.level.bare_copy()) else {
    toasts.show(wording.shelf_is_full, kind: :error)
    return false
  }

  game.open(:room(id))
  true
}

pub fn delete_room(id: Str) {
  if game.place == :room(id) { game.open(:level(1)) }
  rooms.remove(id)
  game.forget_deleted_rooms()
}

// This is none if the room can't be shared.
pub fn link_to_open_room() -> Text? {
  "{window.origin}/#{link_prefix}{try link.code_for(game.setup)}"
}

// A link is taken out of the address, so that a reload doesn't shelve a deleted room again.
task open_links {
  restart on router.fragment()

  fragment = router.fragment()
  if fragment.strip_prefix(link_prefix) is some(code) {
    receive(code)
    router.replace("/")
  }

  game.arrive()
}

// A refusal stays until it's dismissed, since a link may be opened in a tab that's out of sight.
fn receive(code: Str) {
  level =
    link.room_in(code) else return toasts.show(wording.link_is_bad, kind: :error, duration: 0s)
  game.catch_up()
  id = rooms.shelf.find_received(level)
    else rooms.add(:received, level)
    else return toasts.show(wording.shelf_is_full, kind: :error, duration: 0s)
  game.open(:room(id))
}
