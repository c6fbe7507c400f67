import ./geometry { vector }
import ./laws { fault_in }
import ./ramp { line, peg }
import ./rule_helpers { room_a }

fn dragged(setup: Setup, tool: Tool, from: (F64, F64), to: (F64, F64)) -> Handling {
  var handling =
    Handling.begin(tool, setup, vector(from.0, from.1), true) else panic("there's nothing there")
  handling.move_to(vector(to.0, to.1))
  handling
}

test "a hatch or a tray moves as far as the pointer does, wherever it's taken" {
  expect dragged(room_a(), :move, (10.7, 5.6), (10.7, 9.6)).after
    == room_a([:hatch(:plumb, peg(10, 9))])
  expect dragged(room_a(), :move, (3.6, 1.8), (23.6, 20.8)).after
    == room_a([:tray(:oolu, peg(22, 19))])
  expect dragged(room_a(), :move, (3.6, 1.8), (3.9, 1.4)).after == room_a()
  expect Handling.begin(:move, room_a(), vector(12.0, 12.0), true) is none
}

test "a hatch that's just over a tray can be told from it" {
  close = room_a([:hatch(:plumb, peg(22, 21))])
  expect find_fixture(close.level.parcels, vector(22.0, 21.0))?.part == :hatch
  expect find_fixture(close.level.parcels, vector(22.0, 22.0))?.part == :tray
}

test "a refused place is forgotten once the pointer has moved on" {
  var handling = dragged(room_a(), :move, (10.0, 5.0), (10.0, 10.0))
  expect handling.fault == :hatch_near_ramp and handling.after == room_a()
  handling.move_to(vector(1.0, 5.0))
  expect handling.fault is none and handling.after == room_a([:hatch(:plumb, peg(1, 5))])
}

test "a girder is laid between the nearest dots, and costs no ink" {
  expect dragged(room_a(), :girder, (9.2, 5.8), (11.0, 6.4)).after
    == room_a([:girders([line(9, 6, 11, 6)])])
  expect dragged(room_a(), :girder, (9.0, 5.0), (11.0, 5.0)).fault == :hatch_near_girder
  expect dragged(room_a(), :girder, (3.0, 3.0), (3.2, 3.0)).after == room_a()
}

test "a click erases the nearest line of either kind, and a sweep erases both kinds" {
  setup = room_a([:girders([line(8, 11, 16, 15), line(1, 20, 3, 20)])])
  expect dragged(setup, :erase, (12.0, 12.9), (12.0, 12.9)).after
    == room_a([:girders([line(1, 20, 3, 20)])])
  clicked = dragged(setup, :erase, (12.0, 12.1), (12.0, 12.1)).after
  expect clicked.level == setup.level and clicked.drawing.ink_left == 30
  swept = dragged(setup, :erase, (12.0, 8.0), (12.0, 16.0)).after
  expect swept.level.girders == [line(1, 20, 3, 20)] and swept.drawing.ramps == []
}

test "a ramp that lies on a girder is erased first" {
  setup = room_a([:girders([line(16, 14, 8, 10)])])
  once = dragged(setup, :erase, (12.0, 12.0), (12.0, 12.0)).after
  expect once.level == setup.level and once.drawing.ramps == []
  expect dragged(once, :erase, (12.0, 12.0), (12.0, 12.0)).after.level.girders == []
}

test "no drags leave a room unlawful, or change it for anyone but its author" (
  drags: List<(Tool, Peg, Peg)>,
  is_author: Bool,
) {
  start = room_a([:girders([line(4, 14, 7, 19)]), :invite(:vesper), :invite(:tock)])
  var setup = copy start
  for (tool, from, to) in drags {
    var handling = Handling.begin(tool, setup, position_of(from), is_author) else continue
    handling.move_to(position_of(to))
    setup = handling.after
    expect fault_in(setup.level, setup.drawing.ramps) is none
    expect setup.level.drawing_of(setup.drawing.ramps) == setup.drawing
    expect is_author or setup.level == start.level
  }
}
