// The large picture of the room, on which the player draws.
import browser
import ../paint/brush { Brush }
import ../paint/camera { Camera }
import ../paint/colors
import ../paint/handiwork
import ../paint/scenery
import ../paint/trails
import ../state/game
import ../state/pointer
import ./canvas { Canvas }

pub view Board() {
  <Canvas
    id="room"
    class="room"
    role="img"
    aria-label="The mail room, with {game.drawing.ramps.size.with_noun("ramp")}"
    subject={(game.number, game.drawing, game.gesture, pointer.place)}
    on.paint={paint(Brush(value, Camera {}))}
    on.pointerdown={pointer.press(event)}
    on.pointermove={pointer.move(event)}
    on.pointerup={pointer.release(event)}
    on.pointercancel={pointer.cancel(event)}
    on.pointerleave={pointer.leave()}
  />
}

fn paint(brush: Brush) {
  (parcels, flights) = (game.level.parcels, game.trial.flights)
  scenery.paint_walls(brush, colors.paper)
  scenery.paint_pegs(brush)
  for i, parcel in parcels { trails.paint_trail(brush, parcel, flights[i]) }
  for parcel in parcels {
    scenery.paint_floor(brush, parcel.owner, is_labeled: true)
    scenery.paint_tray(brush, parcel)
    scenery.paint_hatch(brush, parcel)
  }

  scenery.paint_girders(brush, game.level)
  scenery.paint_ramps(brush, game.trial.drawing.ramps)
  for i, parcel in parcels { trails.paint_damage_report(brush, parcel, flights[i]) }
  paint_handiwork(brush)
}

fn paint_handiwork(brush: Brush) {
  if game.gesture is some(gesture) { handiwork.paint_gesture(brush, gesture) }
  if pointer.place is some(place) { handiwork.paint_cursor(brush, place) }
}
