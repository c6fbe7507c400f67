import random
import ./drawing { Drawing }
import ./geometry { vector }
import ./laws { fault_in }
import ./levels { level_at }
import ./ramp { line, peg }
import ./rule_helpers { room_a }

// A drag by a player who isn't the author, which only the drawing has any say in.
fn after_drag(drawing: Drawing, tool: Tool, from: Vector, to: Vector) -> Drawing {
  setup = Setup { level: level_at(1), drawing }
  var gesture = Gesture.begin(tool, setup, from, false) else return drawing
  gesture.move_to(to)
  gesture.after.drawing
}

fn wobble(edit rng: random.Rng, reach: F64) -> Vector {
  vector(rng.float() - 0.5, rng.float() - 0.5) * (2.0 * reach)
}

// Two shelves, which use all of the ink.
fn shelves() -> Drawing {
  var drawing = Drawing(10, [])
  drawing.add(line(2, 5, 8, 5))
  drawing.add(line(2, 6, 6, 6))
  drawing
}

test "an end can be moved with an empty bottle, if the ramp's own ink covers it" {
  expect after_drag(shelves(), :adjust, vector(8.2, 5.0), vector(5.0, 1.0)).ramps
    == [line(2, 6, 6, 6), line(2, 5, 5, 1)]
  expect after_drag(shelves(), :adjust, vector(2.0, 4.9), vector(4.0, 5.0)).ink_left == 2
  expect after_drag(shelves(), :adjust, vector(8.0, 5.0), vector(9.0, 5.0)) == shelves()
}

test "a ramp that's put back, or shrunk to nothing, is unchanged" {
  expect after_drag(shelves(), :adjust, vector(8.0, 5.0), vector(each(8.2, 2.0), 5.0)) == shelves()
}

test "wherever a ramp is taken, it stays as it is until the pointer has gone half a square" (
  ramp: Ramp,
  seed: u32,
) {
  var drawing = Drawing(99, []), rng = random.new(seed)
  drawing.add(ramp)
  for tenths in 0..=10 {
    spot = position_of(ramp.from).mix(position_of(ramp.to), F64(tenths) / 10.0)
    pressed = spot + wobble(edit rng, 0.9)
    expect after_drag(drawing, :adjust, pressed, pressed + wobble(edit rng, 0.49)) == drawing
  }
}

test "a carried ramp stops at the walls, and keeps its shape" {
  expect after_drag(shelves(), :adjust, vector(5.0, 5.0), vector(90.0, -9.0))
    .has(line(18, 0, 24, 0))
  expect after_drag(shelves(), :adjust, vector(5.0, 5.0), vector(-9.0, 90.0))
    .has(line(0, 24, 6, 24))
}

test "a shaky click erases just the nearest ramp, and a sweep erases all that it crosses" {
  expect after_drag(shelves(), :erase, vector(4.0, 5.7), vector(4.1, 5.7)).ramps
    == [line(2, 5, 8, 5)]
  expect after_drag(shelves(), :erase, vector(4.0, 0.0), vector(4.0, 20.0)).ink_left == 10
}

test "a quick sweep across a fan erases its middle ramp too" {
  var fan = Drawing(30, [])
  for y in 4..=6 { fan.add(line(2, 5, 8, y)) }
  expect after_drag(fan, :erase, vector(4.0, 2.0), vector(4.0, 8.0)).ramps == []
}

// This is positive if the peg is on one side of the line, negative on the other, and 0 on it.
fn side_of(spot: Peg, edge: Ramp) -> Int {
  (from, to) = (edge.from, edge.to)
  (to.x - from.x) * (spot.y - from.y) - (to.y - from.y) * (spot.x - from.x)
}

test "a sweep erases every ramp that it crosses, and none that's out of its reach" (
  ramps: List<Ramp>,
  sweep: Ramp,
) {
  var drawing = Drawing(999, [])
  for ramp in ramps {
    drawing.add(ramp) catch _ { continue }
  }

  swept = after_drag(drawing, :erase, position_of(sweep.from), position_of(sweep.to))
  for ramp in drawing.ramps {
    both_ways = [(ramp, sweep), (sweep, ramp)]
    if both_ways.all(((a, b)) => side_of(a.from, b) * side_of(a.to, b) < 0) {
      expect not swept.has(ramp)
    } else if both_ways.all(((a, b)) => not b.crowds(a.from) and not b.crowds(a.to)) {
      expect swept.has(ramp)
    }
  }
}

test "after any gestures, erasing every ramp refills the bottle" (drags: List<(Tool, Peg, Peg)>) {
  var drawing = Drawing(60, [])
  for (tool, from, to) in drags {
    drawing = after_drag(drawing, tool, position_of(from), position_of(to))
  }

  while drawing.ramps.first() is some(ramp) {
    drawing = after_drag(drawing, :erase, position_of(ramp.from), position_of(ramp.from))
  }

  expect drawing.ink_left == 60
}

test "in a long drawing, a tool takes just the ramp under the pointer" {
  // Each rung of this ladder has a different price, and together they take 36 of the 40.
  var ladder = Drawing(40, [])
  for length in 1..=8 { ladder.add(line(2, 2 * length, 2 + length, 2 * length)) }
  rung = ladder.ramps[each(0..8)]
  (end, others) = (position_of(rung.to), ladder.ramps.filter(ramp => ramp != rung))

  erased = after_drag(ladder, :erase, end, end)
  expect erased.ramps == others and erased.ink_left == 4 + rung.to.x - rung.from.x

  stretched = after_drag(ladder, :adjust, end, end + vector(3.0, 0.0))
  expect stretched.ramps == others + [line(2, rung.to.y, rung.to.x + 3, rung.to.y)]
  expect stretched.ink_left == 1
}

// A drag by the room's author.
fn dragged(setup: Setup, tool: Tool, from: (F64, F64), to: (F64, F64)) -> Gesture {
  var gesture =
    Gesture.begin(tool, setup, vector(from.0, from.1), true) else panic("there's nothing there")
  gesture.move_to(vector(to.0, to.1))
  gesture
}

test "a hatch or a tray moves as far as the pointer does, wherever it's taken" {
  expect dragged(room_a(), :move, (10.7, 5.6), (10.7, 9.6)).after
    == room_a([:hatch(:plumb, peg(10, 9))])
  expect dragged(room_a(), :move, (3.6, 1.8), (23.6, 20.8)).after
    == room_a([:tray(:oolu, peg(22, 19))])
  expect dragged(room_a(), :move, (3.6, 1.8), (3.9, 1.4)).after == room_a()
  expect Gesture.begin(:move, room_a(), vector(12.0, 12.0), true) is none
}

test "a hatch that's just over a tray can be told from it" {
  close = room_a([:hatch(:plumb, peg(22, 21))])
  expect find_fixture(close.level.parcels, vector(22.0, 21.0))?.part == :hatch
  expect find_fixture(close.level.parcels, vector(22.0, 22.0))?.part == :tray
}

test "a refused place is forgotten once the pointer has moved on" {
  var gesture = dragged(room_a(), :move, (10.0, 5.0), (10.0, 10.0))
  expect gesture.fault == :hatch_near_ramp and gesture.after == room_a()
  gesture.move_to(vector(1.0, 5.0))
  expect gesture.fault is none and gesture.after == room_a([:hatch(:plumb, peg(1, 5))])
}

test "a girder is laid between the nearest dots, and costs no ink" {
  expect dragged(room_a(), :girder, (9.2, 5.8), (11.0, 6.4)).after
    == room_a([:girders([line(9, 6, 11, 6)])])
  expect dragged(room_a(), :girder, (9.0, 5.0), (11.0, 5.0)).fault == :hatch_near_girder
  expect dragged(room_a(), :girder, (3.0, 3.0), (3.2, 3.0)).after == room_a()
}

test "a click erases the nearest line of either kind, and a sweep erases both kinds" {
  setup = room_a([:girders([line(8, 11, 16, 15), line(1, 20, 3, 20)])])
  expect dragged(setup, :erase, (12.0, 12.9), (12.0, 12.9)).after
    == room_a([:girders([line(1, 20, 3, 20)])])
  clicked = dragged(setup, :erase, (12.0, 12.1), (12.0, 12.1)).after
  expect clicked.level == setup.level and clicked.drawing.ink_left == 30
  swept = dragged(setup, :erase, (12.0, 8.0), (12.0, 16.0)).after
  expect swept.level.girders == [line(1, 20, 3, 20)] and swept.drawing.ramps == []
}

test "a ramp that lies on a girder is erased first" {
  setup = room_a([:girders([line(16, 14, 8, 10)])])
  once = dragged(setup, :erase, (12.0, 12.0), (12.0, 12.0)).after
  expect once.level == setup.level and once.drawing.ramps == []
  expect dragged(once, :erase, (12.0, 12.0), (12.0, 12.0)).after.level.girders == []
}

test "no drags leave a room unlawful, or change it for anyone but its author" (
  drags: List<(Tool, Peg, Peg)>,
  is_author: Bool,
) {
  start = room_a([:girders([line(4, 14, 7, 19)]), :invite(:vesper), :invite(:tock)])
  var setup = copy start
  for (tool, from, to) in drags {
    var gesture = Gesture.begin(tool, setup, position_of(from), is_author) else continue
    gesture.move_to(position_of(to))
    setup = gesture.after
    expect fault_in(setup.level, setup.drawing.ramps) is none
    expect setup.level.drawing_of(setup.drawing.ramps) == setup.drawing
    expect is_author or setup.level == start.level
  }
}
