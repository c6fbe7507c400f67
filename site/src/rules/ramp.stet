// The grid that the player draws on, and what a straight line across it costs.
import json { Json }

// The room is this many squares across, and a square is a meter.
pub const room_size = 24

pub type Coordinate = Int where 0 <= it <= room_size

// A corner of the grid, counted from the top left of the room.
pub data Peg { x: Coordinate, y: Coordinate }
pub Peg is Json
pub Peg is Ordered

// A straight line between two pegs. It may be a ramp that the player has drawn, or else a girder or
// a wall, which costs no ink.
pub data Ramp { from: Peg, to: Peg } where from != to
pub Ramp is Json
pub Ramp is Ordered

pub fn peg(x: Coordinate, y: Coordinate) -> Peg { Peg { x, y } }

pub fn Ramp.between(from: Peg, to: Peg) -> Ramp? {
  if from == to { none } else { Ramp { from, to } }
}

// A short way to write a ramp in a level or a test.
pub fn line(x1: Coordinate, y1: Coordinate, x2: Coordinate, y2: Coordinate) -> Ramp {
  Ramp.between(peg(x1, y1), peg(x2, y2)) else panic("a ramp needs two different ends")
}

pub fn squared_distance(a: Peg, b: Peg) -> Int {
  (a.x - b.x) * (a.x - b.x) + (a.y - b.y) * (a.y - b.y)
}

// A ramp takes a unit of ink for each square of its length, rounded up.
pub fn Ramp.cost(self) -> Int {
  spec run = @to.x - @from.x
  spec rise = @to.y - @from.y
  claim (result - 1) * (result - 1) < run * run + rise * rise <= result * result

  // No ramp is free, however short it is.
  claim result >= 1

  (squared_distance(@from, @to) - 1).isqrt() + 1
}

// Whether the two join the same pegs, whichever way round they were drawn.
pub fn Ramp.is_same_as(self, other: Ramp) -> Bool {
  self == other or (@from == other.to and @to == other.from)
}

pub spec fn are_different(lines: [Ramp]) -> Bool {
  every later in 0..lines.size {
    every earlier in 0..later { not lines[earlier].is_same_as(lines[later]) }
  }
}

// Whether each line of one is in the other, in any order and begun from either end.
pub spec fn are_same_lines(first: [Ramp], second: [Ramp]) -> Bool {
  (every one in first { second.any(other => other.is_same_as(one)) })
    and (every other in second { first.any(one => one.is_same_as(other)) })
}

// The same ramp, begun from its left end, or from its top if it's upright.
pub fn Ramp.left_to_right(self) -> Ramp {
  if @from < @to { self } else { Ramp { from: @to, to: @from } }
}

// The lines as a player sees them, with no trace of the order or the direction they were drawn in.
pub fn picture_of(lines: [Ramp]) -> List<Ramp> {
  claim result.size == lines.size and are_same_lines(lines, result)

  lines.map(each_line => each_line.left_to_right()).sorted()
}

pub proof fn picture_has_no_history(first: [Ramp], second: [Ramp]) {
  require are_different(first) and are_different(second)
  require are_same_lines(first, second)
  claim identical(picture_of(first), picture_of(second))

  same_members_sorted(picture_of(first), picture_of(second), (a, b) => a < b)
}

// Whether any part of the ramp is less than one square from the peg.
pub fn Ramp.crowds(self, spot: Peg) -> Bool {
  (run, rise) = (@to.x - @from.x, @to.y - @from.y)
  (x, y) = (spot.x - @from.x, spot.y - @from.y)
  squared_length = squared_distance(@from, @to)

  // Both of these are scaled by the ramp's length, which keeps them whole.
  along = x * run + y * rise
  across = x * rise - y * run
  0 <= along <= squared_length and across * across < squared_length
}
