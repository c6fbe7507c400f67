// Fits the room and its frame into a square picture, turned by any angle.
import math { pi }
import ../rules/ambassador { Ambassador }
import ../rules/geometry { Vector, vector }
import ../rules/ramp { room_size }

pub const frame_width = 1.0
pub const middle = vector(F64(room_size) / 2.0, F64(room_size) / 2.0)

// `turn` is clockwise, in radians.
pub data Camera { turn: F64 = 0.0 }

// The view in which this ambassador's parcel falls straight down.
pub fn Camera.of(viewer: Ambassador) -> Camera {
  Camera { turn: viewer.down().x.atan2(viewer.down().y) }
}

// How many meters the picture is across. A tilted room needs more, for its corners.
pub fn Camera.span(self) -> F64 {
  (F64(room_size) + 2.0 * frame_width) * (@turn.cos().abs() + @turn.sin().abs())
}

// The point in the room that's shown at these fractions of the picture's width and height.
pub fn Camera.point_at(self, across: F64, down: F64) -> Vector {
  middle + vector(across - 0.5, down - 0.5).rotate(vector(@turn.cos(), -@turn.sin())) * @span()
}

// The step along the grid that best matches a direction on the screen.
pub fn Camera.grid_step(self, direction: Vector) -> Vector {
  squared_up = (@turn / (pi / 2.0)).round() * pi / 2.0
  direction.rotate(vector(squared_up.cos(), -squared_up.sin()))
}
