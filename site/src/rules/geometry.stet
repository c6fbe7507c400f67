// Positions in the room, in meters from its top left corner.
import vectors { Vec2, vec2 }
import ./ramp { Peg, Ramp, room_size }

pub type Vector = Vec2<F64>
pub data Segment { from: Vector, to: Vector }

pub fn vector(x: F64, y: F64) -> Vector { vec2(x, y) }
pub fn position_of(peg: Peg) -> Vector { vector(F64(peg.x), F64(peg.y)) }

pub fn segment_of(ramp: Ramp) -> Segment {
  Segment { from: position_of(ramp.from), to: position_of(ramp.to) }
}

pub fn Segment.nearest_to(self, point: Vector) -> Vector {
  span = @to - @from
  fraction = (point - @from).dot(span) / span.length_squared()
  @from + span * fraction.clamp(0.0, 1.0)
}

pub fn Segment.distance_to(self, point: Vector) -> F64 { (point - @nearest_to(point)).length() }

pub fn Segment.ends_at(self, point: Vector) -> Bool {
  min((point - @from).length(), (point - @to).length()) < 1e-9
}

// Whether this starts to one side of the other, and runs into it or through it.
pub fn Segment.runs_into(self, other: Segment) -> Bool {
  (span, other_span, gap) = (@to - @from, other.to - other.from, other.from - @from)
  slant = span.cross(other_span)
  slant != 0.0
    and 0.0 < gap.cross(other_span) / slant <= 1.0
    and 0.0 <= gap.cross(span) / slant <= 1.0
}

// A point outside the room gets the nearest peg on its wall.
pub fn nearest_peg(point: Vector) -> Peg {
  Peg {
    x: point.x.round().to_int_clamped(0, room_size),
    y: point.y.round().to_int_clamped(0, room_size),
  }
}
