// Plays back the trial. Its result is already settled, so nothing here can change it.
import ../paint/parcels { effect_ticks }
import ../rules/flight { Flight, Outcome }
import ../rules/physics { ticks_per_second }
import ./game
import ./sound

// This is none once the replay has reached its end.
var playhead: Int? = 0

pub live length = game.dispatch.last_tick() + effect_ticks

// A preview skips to the end, so that the player sees where a ramp will lead before letting go.
pub live tick = if game.is_previewing { @length } else { @playhead else @length }

pub live has_shown_all = not game.is_previewing and @tick >= game.dispatch.last_tick()
pub live has_shown_success = @has_shown_all and game.dispatch.passes()

pub action play() {
  restart if running

  @playhead = 0
  var seconds = 0.0, last_frame = await Window.next_frame()
  while @playhead is some(shown) {
    now = await Window.next_frame()

    // A hidden tab gets no frames, so a long gap counts as a short one.
    seconds += min(now - last_frame, 250.0) / 1000.0
    last_frame = now
    due = (seconds * F64(ticks_per_second)).to_int_clamped()
    if not game.is_previewing { sound.play_between(game.dispatch, shown, due) }
    move_playhead(due)
  }
}

pub fn pause_at(chosen: Int) {
  play.stop()
  move_playhead(chosen)
}

fn move_playhead(to: Int) {
  @playhead = if to < @length { to } else { none }
}

// This is none while the replay has the parcel on its way.
pub fn outcome_so_far(flight: Flight) -> Outcome? {
  if @tick < flight.last_tick() { none } else { flight.outcome }
}
