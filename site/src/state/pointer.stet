// Turns what a mouse, a finger or the keys do in the room into gestures.
import ../paint/camera { middle }
import ../rules/geometry { Vector, nearest_peg, position_of, vector }
import ../rules/gesture { Tool }
import ./game
import ./viewpoint

const main_button = 0
const right_button = 2

// Where in the room the player is pointing.
pub var point: Vector? = none

// The id of the pointer that began the gesture. It's none if the keyboard did.
var steering_id: Int? = none

pub fn press(event: PointerEvent) {
  if is_bystander(event) or not [main_button, right_button].has(event.button) { return }
  @steering_id = event.id
  @point = point_of(event)
  game.begin_gesture(tool_for(event), point_of(event))
}

// A pointer steers only a gesture that it began, so it leaves the keyboard's alone.
pub fn move(event: PointerEvent) {
  if game.gesture is not none and @steering_id != event.id { return }
  @point = point_of(event)
  game.move_gesture(point_of(event))
}

pub fn release(event: PointerEvent) {
  if @steering_id != event.id { return }
  @steering_id = none
  game.finish_gesture()
}

pub fn cancel(event: PointerEvent) {
  if @steering_id == event.id { game.cancel_gesture() }
}

pub fn leave() {
  if game.gesture is none { @point = none }
}

pub fn hear_key(event: KeyEvent) {
  match event.key {
    "ArrowLeft" => step(vector(-1.0, 0.0))
    "ArrowRight" => step(vector(1.0, 0.0))
    "ArrowUp" => step(vector(0.0, -1.0))
    "ArrowDown" => step(vector(0.0, 1.0))
    "Enter" | " " => if not event.repeat { press_or_release() }
    else => return
  }

  event.prevent_default()
}

fn step(direction: Vector) {
  next = position_of(nearest_peg((@point else middle) + viewpoint.camera.grid_step(direction)))
  @point = next
  game.move_gesture(next)
}

fn press_or_release() {
  @steering_id = none
  here = @point else middle
  @point = here
  if game.gesture is none { game.begin_gesture(game.tool, here) } else { game.finish_gesture() }
}

// A second finger, or a resting palm, mustn't disturb a stroke.
fn is_bystander(event: PointerEvent) -> Bool {
  game.gesture is not none and @steering_id is some(id) and id != event.id
}

fn tool_for(event: PointerEvent) -> Tool {
  if event.button == right_button { :erase } else if event.shift { :adjust } else { game.tool }
}

fn point_of(event: PointerEvent) -> Vector {
  viewpoint.camera.point_at(event.x / event.width, event.y / event.height)
}
