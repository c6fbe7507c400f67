// The parts of a room that its author sets by typing and clicking.
import icons { Icon }
import ../rules/ambassador { Ambassador }
import ../rules/laws { fullest_bottle, highest_label, most_girders }
import ../rules/level { Parcel }
import ../state/game
import ./portrait { Portrait }

pub view TitleField() {
  <input
    class="title"
    aria-label="Title"
    autocomplete="off"
    value={game.setup.level.title}
    on.change={game.change_room(:title(value))}
  />
}

pub view Builder() {
  live level = game.setup.level

  // A blank field is refused as a 0 would be, with the reason.
  live bottle: Int? = @level.bottle
  live absent = Ambassador.all.filter(guest => not @level.parcels.any(it => it.owner == guest))

  <section class="builder" aria-label="Your room">
    <p class="heads eyebrow"><span>"Guests"</span>" "<span>"Label, m/s"</span></p>
    <ul tabindex="-1">
      for parcel in @level.parcels key parcel.owner { <Guest parcel={parcel}/> }
    </ul>
    <div class="absent" tabindex="-1">
      for guest in @absent key guest {
        <button
          class="small quiet"
          aria-label="Add {guest.surname}"
          data-tip="{guest.surname}’s mail falls {guest.heading.words}"
          on.click={game.change_room(:invite(guest))}
        >
          <Icon name={icons.plus}/>{guest.surname}
        </button>
      }
    </div>
    <div class="stores">
      <label>
        <span class="eyebrow">"Bottle"</span>
        <input
          type="number"
          min="1"
          max={fullest_bottle}
          value={@bottle}
          on.change={game.change_room(:bottle(value else 0))}
        />
      </label>
      <p class="girders">"{@level.girders.size} of {most_girders} girders"</p>
    </div>
  </section>
}

view Guest(parcel: Parcel) {
  live limit: Int? = parcel.limit

  owner = parcel.owner

  <li>
    <Portrait sitter={owner} outcome={none}/>
    <span>{owner.surname}</span>
    <input
      type="number"
      min="1"
      max={highest_label}
      aria-label="{owner.surname}’s label"
      value={@limit}
      on.change={game.change_room(:label(owner, value else 0))}
    />
    <button
      class="ghost icon small"
      aria-label="Remove {owner.surname}"
      data-tip="Remove {owner.surname}"
      on.click={game.change_room(:dismiss(owner))}
    >
      <Icon name={icons.x}/>
    </button>
  </li>
}
