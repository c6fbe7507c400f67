// Turns the mouse's and fingers' events on the room into gestures.
import ../paint/camera { Camera }
import ../rules/geometry { Vector }
import ../rules/gesture { Tool }
import ./game

const main_button = 0
const right_button = 2

// Where in the room the player is pointing.
pub var place: Vector? = none

// The pointer that began the gesture. A second finger, or a resting palm, is ignored.
var holder: Int? = none

pub fn press(event: PointerEvent) {
  if game.gesture is not none or not [main_button, right_button].has(event.button) { return }
  @holder = event.id
  @place = place_of(event)
  game.begin_gesture(tool_for(event), place_of(event))
}

pub fn move(event: PointerEvent) {
  if game.gesture is not none and @holder != event.id { return }
  @place = place_of(event)
  game.move_gesture(place_of(event))
}

pub fn release(event: PointerEvent) {
  if @holder != event.id { return }
  @holder = none
  game.finish_gesture()
}

pub fn cancel(event: PointerEvent) {
  if @holder == event.id { game.cancel_gesture() }
}

pub fn leave() {
  if game.gesture is none { @place = none }
}

fn tool_for(event: PointerEvent) -> Tool {
  if event.button == right_button { :erase } else if event.shift { :adjust } else { game.tool }
}

fn place_of(event: PointerEvent) -> Vector {
  Camera {}.place_at(event.x / event.width, event.y / event.height)
}
