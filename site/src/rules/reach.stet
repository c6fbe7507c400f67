// What a tool takes when it's pressed at a point, or swept from one to another.
import ./fixture { Fixture, fixtures_of }
import ./geometry { Segment, Vector, segment_of }
import ./level { Parcel }
import ./ramp { Ramp }
import ./setup { Setup }

// How near a line, a hatch or a tray the player has to press, in squares.
const grabbing_distance = 0.9

// The position of the nearest line that's within reach.
pub fn find_line(lines: [Ramp], point: Vector) -> Int? {
  distances = lines.map(line => segment_of(line).distance_to(point))
  least = try distances.min()
  if least <= grabbing_distance { distances.find(least) } else { none }
}

// The nearest hatch or tray that's within reach.
pub fn find_fixture(parcels: [Parcel], point: Vector) -> Fixture? {
  nearest = try fixtures_of(parcels).min_by(fixture => fixture.distance_to(point))
  if nearest.distance_to(point) <= grabbing_distance { nearest } else { none }
}

// An author can erase girders as well as ramps. One that has the same ends as a ramp stays until
// that ramp has gone.
pub fn erasable_lines(setup: Setup, is_author: Bool) -> List<Ramp> {
  if not is_author { return setup.drawing.ramps }
  setup.drawing.ramps + setup.level.girders.filter(girder => not setup.drawing.has(girder))
}

// A quick sweep jumps from one event to the next, so this finds what lies between them too. It may
// list a line more than once.
pub fn lines_swept(lines: [Ramp], sweep: Segment) -> List<Ramp> {
  var swept = List<Ramp>()
  steps = ((sweep.to - sweep.from).length() / grabbing_distance).ceil().to_int_clamped(1, 100)
  for step in 1..=steps {
    index = find_line(lines, sweep.from.mix(sweep.to, F64(step) / F64(steps))) else continue
    swept.push(lines[index])
  }

  // A line that has close neighbors may not be the nearest at any of those steps.
  swept + lines.filter(line => sweep.runs_into(segment_of(line)))
}
