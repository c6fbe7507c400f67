// The large picture of the room, on which the player draws.
import ../paint/brush { Brush }
import ../paint/handiwork
import ../paint/pictures
import ../rules/geometry { Vector }
import ../rules/reach { erasable_lines }
import ../state/game
import ../state/hints
import ../state/pointer
import ../state/replay
import ../state/viewpoint
import ./canvas { Canvas }

pub view Board() {
  // fields.stet knows the room by its id, and ends any entry before a press here is heard.
  <Canvas
    id="room"
    class="room tool-{game.tool.name}"
    role="application"
    tabindex="0"
    aria-description="The arrow keys move, and Enter starts and ends a stroke."
    aria-label="The mail room, with {game.drawing.ramps.size.with_noun("ramp")}"
    subject={
      (
        game.place,
        game.setup,
        game.gesture,
        game.dispatch.held_guests(),
        game.tool,
        pointer.point,
        hints.penciled,
        replay.tick,
        viewpoint.camera,
      )
    }
    on.paint={paint(Brush(value, viewpoint.camera))}
    on.pointerdown={pointer.press(event)}
    on.pointermove={pointer.move(event)}
    on.pointerup={pointer.release(event)}
    on.pointercancel={pointer.cancel(event)}
    on.contextmenu={event.prevent_default()}
    on.keydown={pointer.hear_key(event)}
    on.blur={game.cancel_gesture()}
    on.pointerleave={pointer.leave()}
  />
}

fn paint(brush: Brush) {
  pictures.paint_overview(brush, game.dispatch, replay.tick)
  for ramp in hints.penciled { handiwork.paint_pencil_line(brush, ramp) }
  if hints.is_newcomer and hints.penciled.is_empty() {
    handiwork.paint_invitation(brush, hints.first_stroke)
  }

  if game.tool == :adjust { handiwork.paint_handles(brush, game.shown_drawing.ramps) }
  if game.tool == :move { handiwork.paint_movables(brush, game.level.parcels) }
  if game.gesture is some(gesture) { handiwork.paint_gesture(brush, gesture) }
  point = pointer.point else return
  if game.gesture is none { paint_target(brush, point) }
  handiwork.paint_cursor(brush, point)
}

fn paint_target(brush: Brush, point: Vector) {
  match game.tool {
    :draw | :girder => {}
    :move => handiwork.paint_fixture_target(brush, game.level.parcels, point)
    :adjust => handiwork.paint_target(brush, :adjust, game.drawing.ramps, point)
    :erase =>
      handiwork.paint_target(brush, :erase, erasable_lines(game.setup, game.is_building), point)
  }
}
