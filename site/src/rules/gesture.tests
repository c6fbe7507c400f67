import random
import ./geometry { vector }
import ./ramp { line }

fn after_drag(drawing: Drawing, tool: Tool, from: Vector, to: Vector) -> Drawing {
  var gesture = Gesture.begin(tool, drawing, from) else return drawing
  gesture.move_to(to)
  gesture.after
}

fn wobble(edit rng: random.Rng, reach: F64) -> Vector {
  vector(rng.float() - 0.5, rng.float() - 0.5) * (2.0 * reach)
}

// Two shelves, which use all of the ink.
fn shelves() -> Drawing {
  var drawing = Drawing(10, [])
  drawing.add(line(2, 5, 8, 5))
  drawing.add(line(2, 6, 6, 6))
  drawing
}

test "an end can be moved with an empty bottle, if the ramp's own ink covers it" {
  expect after_drag(shelves(), :adjust, vector(8.2, 5.0), vector(5.0, 1.0)).ramps
    == [line(2, 6, 6, 6), line(2, 5, 5, 1)]
  expect after_drag(shelves(), :adjust, vector(2.0, 4.9), vector(4.0, 5.0)).ink_left == 2
  expect after_drag(shelves(), :adjust, vector(8.0, 5.0), vector(9.0, 5.0)) == shelves()
}

test "a ramp that's put back, or shrunk to nothing, is unchanged" {
  expect after_drag(shelves(), :adjust, vector(8.0, 5.0), vector(each(8.2, 2.0), 5.0)) == shelves()
}

test "wherever a ramp is taken, it stays as it is until the pointer has gone half a square" (
  ramp: Ramp,
  seed: u32,
) {
  var drawing = Drawing(99, []), rng = random.new(seed)
  drawing.add(ramp)
  for tenths in 0..=10 {
    spot = position_of(ramp.from).mix(position_of(ramp.to), F64(tenths) / 10.0)
    pressed = spot + wobble(edit rng, 0.9)
    expect after_drag(drawing, :adjust, pressed, pressed + wobble(edit rng, 0.49)) == drawing
  }
}

test "a carried ramp stops at the walls, and keeps its shape" {
  expect after_drag(shelves(), :adjust, vector(5.0, 5.0), vector(90.0, -9.0))
    .has(line(18, 0, 24, 0))
  expect after_drag(shelves(), :adjust, vector(5.0, 5.0), vector(-9.0, 90.0))
    .has(line(0, 24, 6, 24))
}

test "a shaky click erases just the nearest ramp, and a sweep erases all that it crosses" {
  expect after_drag(shelves(), :erase, vector(4.0, 5.7), vector(4.1, 5.7)).ramps
    == [line(2, 5, 8, 5)]
  expect after_drag(shelves(), :erase, vector(4.0, 0.0), vector(4.0, 20.0)).ink_left == 10
}

test "a quick sweep across a fan erases its middle ramp too" {
  var fan = Drawing(30, [])
  for y in 4..=6 { fan.add(line(2, 5, 8, y)) }
  expect after_drag(fan, :erase, vector(4.0, 2.0), vector(4.0, 8.0)).ramps == []
}

// This is positive if the peg is on one side of the line, negative on the other, and 0 on it.
fn side_of(spot: Peg, edge: Ramp) -> Int {
  (from, to) = (edge.from, edge.to)
  (to.x - from.x) * (spot.y - from.y) - (to.y - from.y) * (spot.x - from.x)
}

test "a sweep erases every ramp that it crosses, and none that's out of its reach" (
  ramps: List<Ramp>,
  sweep: Ramp,
) {
  var drawing = Drawing(999, [])
  for ramp in ramps {
    drawing.add(ramp) catch _ { continue }
  }

  swept = after_drag(drawing, :erase, position_of(sweep.from), position_of(sweep.to))
  for ramp in drawing.ramps {
    both_ways = [(ramp, sweep), (sweep, ramp)]
    if both_ways.all(((a, b)) => side_of(a.from, b) * side_of(a.to, b) < 0) {
      expect not swept.has(ramp)
    } else if both_ways.all(((a, b)) => not b.crowds(a.from) and not b.crowds(a.to)) {
      expect swept.has(ramp)
    }
  }
}

test "after any gestures, erasing every ramp refills the bottle" (drags: List<(Tool, Peg, Peg)>) {
  var drawing = Drawing(60, [])
  for (tool, from, to) in drags {
    drawing = after_drag(drawing, tool, position_of(from), position_of(to))
  }

  while drawing.ramps.first() is some(ramp) {
    drawing = after_drag(drawing, :erase, position_of(ramp.from), position_of(ramp.from))
  }

  expect drawing.ink_left == 60
}

test "in a long drawing, a tool takes just the ramp under the pointer" {
  // Each rung of this ladder has a different price, and together they take 36 of the 40.
  var ladder = Drawing(40, [])
  for length in 1..=8 { ladder.add(line(2, 2 * length, 2 + length, 2 * length)) }
  rung = ladder.ramps[each(0..8)]
  (end, others) = (position_of(rung.to), ladder.ramps.filter(ramp => ramp != rung))

  erased = after_drag(ladder, :erase, end, end)
  expect erased.ramps == others and erased.ink_left == 4 + rung.to.x - rung.from.x

  stretched = after_drag(ladder, :adjust, end, end + vector(3.0, 0.0))
  expect stretched.ramps == others + [line(2, rung.to.y, rung.to.x + 3, rung.to.y)]
  expect stretched.ink_left == 1
}
