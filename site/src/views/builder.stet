// The parts of a room that its author sets by typing and clicking.
import icons { Icon }
import ../rules/ambassador { Ambassador }
import ../rules/laws { fullest_bottle, highest_label, most_girders }
import ../rules/level { Parcel }
import ../state/game
import ./fields { FigureField }
import ./portrait { Portrait }

pub view Builder() {
  live level = game.setup.level
  live absent = Ambassador.all.filter(guest => not @level.parcels.any(it => it.owner == guest))

  // Outside a form, leaving text such as "--" would get a second notice, in the browser's words.
  <form class="builder" role="region" aria-label="Your room">
    <p class="heads eyebrow"><span>"Guests"</span>" "<span>"Label, m/s"</span></p>
    <ul tabindex="-1">
      for parcel in @level.parcels key parcel.owner { <Guest parcel={parcel}/> }
    </ul>
    <div class="absent" tabindex="-1">
      for guest in @absent key guest {
        <button
          type="button"
          class="small quiet"
          aria-label="Add {guest.surname}"
          data-tip="{guest.surname}’s mail falls {guest.heading.words}"
          on.click={game.change_room(:invite(guest))}
        >
          <Icon name={icons.plus}/>{guest.surname}
        </button>
      }
    </div>
    <div class="stores">
      <label>
        <span class="eyebrow">"Bottle"</span>
        <FigureField figure={:bottle} in_use={@level.bottle} max={fullest_bottle}/>
      </label>
      <p class="girders">"{@level.girders.size} of {most_girders} girders"</p>
    </div>
  </form>
}

view Guest(parcel: Parcel) {
  owner = parcel.owner

  <li>
    <Portrait sitter={owner} outcome={none}/>
    <span>{owner.surname}</span>
    <FigureField
      figure={:label(owner)}
      in_use={parcel.limit}
      max={highest_label}
      aria-label="{owner.surname}’s label"
    />
    <button
      type="button"
      class="ghost icon small"
      aria-label="Remove {owner.surname}"
      data-tip="Remove {owner.surname}"
      on.click={game.change_room(:dismiss(owner))}
    >
      <Icon name={icons.x}/>
    </button>
  </li>
}
