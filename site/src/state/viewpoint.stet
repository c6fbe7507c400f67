// Which way up the large picture is.
import math { pi, tau }
import ../paint/camera { Camera }
import ../rules/ambassador { Ambassador }
import ./game

const turning_ms = 500.0

pub var viewer: Ambassador? = none
pub var camera = Camera {}

// Turns the room to this ambassador's gravity, or back if it's there already.
pub action toggle(chosen: Ambassador) {
  restart if running

  game.cancel_gesture()
  @viewer = if @viewer == chosen { none } else { chosen }
  goal = @viewer.map(Camera.of) else Camera {}
  if not Window.matches_media("(prefers-reduced-motion: reduce)") { await swing_toward(goal) }
  @camera = goal
}

pub fn reset() {
  toggle.stop()
  @viewer = none
  @camera = Camera {}
}

// A guest who leaves takes away the button that would turn the room back.
task turn_back_for_absent_viewer {
  run while @viewer is some(guest) and not game.level.parcels.any(parcel => parcel.owner == guest)

  reset()
}

fn swing_toward(goal: Camera) {
  from = @camera.turn
  shorter_way = (goal.turn - from + pi).floor_mod(tau) - pi
  start = await Window.next_frame()
  loop {
    now = await Window.next_frame()
    if now - start >= turning_ms { return }
    eased = (1.0 - (pi * (now - start) / turning_ms).cos()) / 2.0
    @camera = Camera { turn: from + shorter_way * eased }
  }
}
