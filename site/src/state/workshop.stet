// What the player can do with the shelf.
import widgets/toasts
import ../wording
import ./game
import ./rooms

// Opens a copy of the open level or room. Returns false if the shelf is full.
pub fn new_room() -> Bool {
  rooms.catch_up()
  id = rooms.add(:built, game.setup.level.bare_copy()) else {
    toasts.show(wording.shelf_is_full, kind: :error)
    return false
  }

  game.open(:room(id))
  true
}

pub fn delete_room(id: Str) {
  if game.place == :room(id) { game.open(:level(1)) }
  rooms.remove(id)
}
