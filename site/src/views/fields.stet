// The fields in which an author types. When an entry ends, the game takes it or refuses it, and the
// field shows the room's own value again.
import browser
import ../rules/entry { Entry, Figure }
import ../state/game

pub view TitleField() {
  <input
    class="title"
    aria-label="Title"
    autocomplete="off"
    value={game.setup.level.title}
    on.change={game.change_room(:title(value))}
  />
}

// The handler mustn't name `value`, or it wouldn't be run for text that isn't a whole number.
pub view FigureField(figure: Figure, in_use: Int, ...input) {
  <input
    type="number"
    min="1"
    value={in_use}
    on.change={game.enter_figure(figure, entry_in(event.handle))}
    ...
  />
}

fn entry_in(change: EventHandle) -> Entry {
  field = browser.event_of(change)?.target?.as<HTMLInputElement>() else panic("a field has changed")

  // The browser gives "" for text such as "1e" too, which isn't blank.
  if field.value == "" and not field.validity.bad_input { return :blank }
  if field.value.to_int() is some(number) { :whole(number) } else { :not_whole }
}

// A mouse takes the focus out of a field as it's pressed, but a finger that drags doesn't. The
// press is heard on its way down, since a field's change can't run inside the room's own handler.
task end_entry_before_each_stroke {
  document.on_pointerdown(
    press => if press.target?.as<HTMLElement>()?.id == "room" { end_entry() },
    capture: true,
  )
}

fn end_entry() {
  field = document.active_element?.as<HTMLInputElement>() else return
  if field.type is "text" | "number" { field.blur() }
}
