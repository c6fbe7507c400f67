// The large picture of the room, on which the player draws.
import browser
import ../paint/brush { Brush }
import ../paint/camera { Camera }
import ../paint/handiwork
import ../paint/pictures
import ../state/game
import ../state/pointer
import ../state/replay
import ./canvas { Canvas }

pub view Board() {
  <Canvas
    id="room"
    class="room"
    role="img"
    aria-label="The mail room, with {game.drawing.ramps.size.with_noun("ramp")}"
    subject={(game.number, game.drawing, game.gesture, pointer.place, replay.tick)}
    on.paint={paint(Brush(value, Camera {}))}
    on.pointerdown={pointer.press(event)}
    on.pointermove={pointer.move(event)}
    on.pointerup={pointer.release(event)}
    on.pointercancel={pointer.cancel(event)}
    on.pointerleave={pointer.leave()}
  />
}

fn paint(brush: Brush) {
  pictures.paint_overview(brush, game.trial, replay.tick)
  if game.gesture is some(gesture) { handiwork.paint_gesture(brush, gesture) }
  if pointer.place is some(place) { handiwork.paint_cursor(brush, place) }
}
