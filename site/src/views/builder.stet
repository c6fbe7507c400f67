// The parts of a room that its author sets by typing and clicking.
import browser
import icons { Icon }
import widgets/toasts
import ../rules/ambassador { Ambassador }
import ../rules/laws { fullest_bottle, highest_label, most_girders }
import ../rules/level { Parcel }
import ../state/game
import ../wording
import ./portrait { Portrait }

pub view TitleField() {
  <input
    class="title"
    aria-label="Title"
    autocomplete="off"
    value={game.setup.level.title}
    on.change={game.change_room(:title(value))}
  />
}

pub view Builder() {
  live level = game.setup.level
  live absent = Ambassador.all.filter(guest => not @level.parcels.any(it => it.owner == guest))

  // Outside a form, leaving text such as "--" would get a second notice, in the browser's words.
  <form class="builder" role="region" aria-label="Your room">
    <p class="heads eyebrow"><span>"Guests"</span>" "<span>"Label, m/s"</span></p>
    <ul tabindex="-1">
      for parcel in @level.parcels key parcel.owner { <Guest parcel={parcel}/> }
    </ul>
    <div class="absent" tabindex="-1">
      for guest in @absent key guest {
        <button
          type="button"
          class="small quiet"
          aria-label="Add {guest.surname}"
          data-tip="{guest.surname}’s mail falls {guest.heading.words}"
          on.click={game.change_room(:invite(guest))}
        >
          <Icon name={icons.plus}/>{guest.surname}
        </button>
      }
    </div>
    <div class="stores">
      <label>
        <span class="eyebrow">"Bottle"</span>
        <FigureField
          figure={@level.bottle}
          max={fullest_bottle}
          if_not_whole={wording.bottle_is_not_whole}
          on.entry={game.change_room(:bottle(value))}
        />
      </label>
      <p class="girders">"{@level.girders.size} of {most_girders} girders"</p>
    </div>
  </form>
}

view Guest(parcel: Parcel) {
  owner = parcel.owner

  <li>
    <Portrait sitter={owner} outcome={none}/>
    <span>{owner.surname}</span>
    <FigureField
      figure={parcel.limit}
      max={highest_label}
      aria-label="{owner.surname}’s label"
      if_not_whole={wording.label_is_not_whole}
      on.entry={game.change_room(:label(owner, value))}
    />
    <button
      type="button"
      class="ghost icon small"
      aria-label="Remove {owner.surname}"
      data-tip="Remove {owner.surname}"
      on.click={game.change_room(:dismiss(owner))}
    >
      <Icon name={icons.x}/>
    </button>
  </li>
}

// Every entry is passed on or refused, and then the field shows `figure` again. The handler mustn't
// name `value`, or it wouldn't be run for text that isn't a whole number.
view FigureField(figure: Int, if_not_whole: Str, on.entry: Int, ...input) {
  <input
    type="number"
    min="1"
    value={figure}
    on.change={
      if whole_number_in(event.handle) is some(typed) {
        on.entry(typed)
      } else {
        toasts.show(if_not_whole)
      }
    }
    ...
  />
}

// A blank field counts as 0. The browser gives "" for text such as "1e" too, which isn't blank.
fn whole_number_in(change: EventHandle) -> Int? {
  field = browser.event_of(change)?.target?.as<HTMLInputElement>() else panic("a field has changed")
  if field.value == "" and not field.validity.bad_input { 0 } else { field.value.to_int() }
}
