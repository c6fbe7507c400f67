// The workshop's button, and the shelf of rooms that it opens.
import icons { Icon }
import widgets/dialog { Dialog }
import ../paint/pictures
import ../rules/room { Room }
import ../rules/shelf { shelf_size }
import ../state/game
import ../state/shelf_store
import ../state/workshop
import ../wording
import ./canvas { Canvas }

pub view Workshop() {
  var is_open = false

  <button
    class="quiet workshop"
    aria-haspopup="dialog"
    aria-current={game.origin is not none}
    on.click={@is_open = true}
  >
    <Icon name={icons.hammer}/>"Workshop"
  </button>
  if @is_open { <Shelf on.close={@is_open = false}/> }
}

view Shelf(on.close) {
  live entries = shelf_store.shelf.in_order()

  <Dialog class="shelf" aria-label="Your shelf" on.close={on.close()}>
    <header>
      <hgroup>
        <h2>"Your shelf"</h2>
        <p class="tally">"{@entries.size} of {shelf_size} rooms"</p>
      </hgroup>
      <button class="quiet" on.click={on.close()}>"Close"</button>
    </header>
    <div class="offer">
      <button class="primary" on.click={if workshop.new_room() { on.close() }}>
        <Icon name={icons.plus}/>"New room"
      </button>
      <p>"It starts as a copy of “"<bdi>{game.level.title}</bdi>"”, without ramps or hints."</p>
    </div>
    if @entries.is_empty() {
      <p class="bare">
        "Nothing here yet. Build a room and post it to a friend, or open a link that a friend has sent you."
      </p>
    }
    <ul tabindex="-1">
      for (id, room) in @entries key id {
        <Shelved
          id={id}
          room={room}
          on.open={
            game.open(:room(id))
            on.close()
          }
        />
      }
    </ul>
  </Dialog>
}

view Shelved(id: Str, room: Room, on.open) {
  live best = room.score()

  fn ask_to_delete() {
    (doomed, title) = (Text(id), copy room.level.title)
    detail = "The room and everything drawn in it will be gone for good."
    if await dialog.confirm(
      "Delete “{title}”?",
      detail: detail,
      accept: "Delete",
      is_destructive: true,
    ) {
      workshop.delete_room(doomed)
    }
  }

  <li>
    <button class="plain opener" aria-current={game.place == :room(id)} on.click={on.open()}>
      <Canvas
        aria-hidden="true"
        subject={room.level}
        on.paint={pictures.paint_miniature(value, room.level)}
      />
      <span>
        <strong>{room.level.title}</strong>" "
        <small>
          {wording.name_of(room.origin)}
          if @best is some(ink) {
            seal = room.level.seal_for(ink)
            " · "<b class="seal-{seal.name}">"{seal.label} seal"</b>
          }
        </small>
      </span>
    </button>
    <button
      class="ghost icon"
      aria-label="Delete {room.level.title}"
      on.click={await ask_to_delete()}
    >
      <Icon name={icons.trash_2}/>
    </button>
  </li>
}
