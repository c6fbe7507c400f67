// The side views, with the controls for their replay.
import browser
import icons { Icon }
import ../paint/colors { color_of, tint_of }
import ../paint/pictures
import ../rules/ambassador { Ambassador }
import ../rules/flight { Flight }
import ../rules/level { Parcel }
import ../rules/physics { ticks_per_second }
import ../state/game
import ../state/replay
import ../state/viewpoint
import ../wording
import ./canvas { Canvas }
import ./portrait { Portrait }

pub view Deliveries() {
  <section class="deliveries" aria-label="Deliveries">
    <ReplayControls/>
    <ul class.roomy={game.level.parcels.size < 4} style.--guests={game.level.parcels.size}>
      for i, parcel in game.dispatch.level.parcels key (game.place, parcel.owner) {
        <Delivery parcel={parcel} flight={game.dispatch.flights[i]}/>
      }
    </ul>
  </section>
}

view ReplayControls() {
  live seconds = (F64(replay.tick) / F64(ticks_per_second)).to_fixed(1)

  <div class="controls">
    <button class="small quiet" on.click={replay.play()}><Icon name={icons.play}/>"Replay"</button>
    <input
      type="range"
      aria-label="Moment in the replay"
      aria-valuetext="{@seconds} seconds"
      min="0"
      max={replay.length}
      value={replay.tick}
      on.input={replay.pause_at(value)}
    />
    <span class="clock">"{@seconds} s"</span>
  </div>
}

// A parcel that's held has no flight.
view Delivery(parcel: Parcel, flight: Flight?) {
  live is_held = flight is none
  live outcome = if flight is some(sent) { replay.outcome_so_far(sent) } else { none }

  owner = parcel.owner

  <li class.held={@is_held} style.--owner={color_of(owner)} style.--tint={tint_of(owner)}>
    <button
      class="plain window"
      aria-label="Turn the room {owner.surname}’s way up"
      aria-pressed={viewpoint.viewer == owner}
      data-tip={
        if viewpoint.viewer == owner {
          "Turn the room back"
        } else {
          "Draw with the room this way up"
        }
      }
      on.click={viewpoint.toggle(owner)}
    >
      <Canvas
        role="img"
        aria-label="The room as {owner.surname} sees it"
        subject={(game.level, game.shown_drawing, @is_held, replay.tick)}
        on.paint={pictures.paint_side_view(value, game.dispatch, parcel, flight, replay.tick)}
      />
    </button>
    <div class="report">
      <div class="guest">
        <Portrait sitter={owner} outcome={@outcome}/>
        <hgroup>
          <h3>"{owner.title} {owner.surname}"</h3>
          <p>"Falls {owner.heading.words}"</p>
        </hgroup>
      </div>
      <KnockGauge hardest={flight?.hardest_knock_by(replay.tick)} limit={parcel.limit}/>
      <div class="slip">
        <p
          class="outcome"
          class.delivered={@outcome == :delivered}
          class.broken={@outcome == :broken}
        >
          if @is_held { "Held" } else { {wording.status_of(@outcome)} }
        </p>
        <HoldSwitch guest={owner} is_held={@is_held}/>
      </div>
    </div>
  </li>
}

view HoldSwitch(guest: Ambassador, is_held: Bool) {
  <label class="hold">
    <input
      type="checkbox"
      role="switch"
      aria-label="Hold {guest.surname}’s mail"
      checked={is_held}
      on.change={game.toggle_hold(guest)}
      on.keydown.enter={game.toggle_hold(guest)}
    />
    "Hold"
  </label>
}

// The bar's mark is at the limit, four fifths of the way along.
view KnockGauge(hardest: F64?, limit: Int) {
  <div class="knock">
    if hardest is some(speed) {
      <p><span>"Hardest hit"</span>" "<b>{wording.speed(speed)}</b></p>
      <div class="bar"><div style.width="{min(speed / F64(limit) * 80.0, 100.0)}%"></div></div>
    }
    <p><span>"Breaks above"</span>" "<b>"{limit} m/s"</b></p>
  </div>
}
