// Judges each flight from the outside, by its path and by the lines that the player can see. It
// has its own geometry and figures, so that a slip in the physics can't hide itself.
import random
import ./flight { Flight }
import ./geometry { Vector, nearest_peg, vector }
import ./level { Level, Parcel }
import ./levels { LevelNumber, level_at, level_count }
import ./ramp { Ramp, line, peg }
import ./rule_helpers { from_other_end, trial_of }
import ./trial { Trial }

type Line = (Vector, Vector)

// A parcel's radius, and half the thickness of a line.
const touching = 0.82

fn ends_of(ramp: Ramp) -> Line {
  (vector(F64(ramp.from.x), F64(ramp.from.y)), vector(F64(ramp.to.x), F64(ramp.to.y)))
}

fn lines_in(trial: Trial) -> List<Line> {
  walls = [line(0, 0, 24, 0), line(0, 24, 24, 24), line(0, 0, 0, 24), line(24, 0, 24, 24)]
  var lines = (trial.drawing.ramps + trial.level.girders + walls).map(ends_of)
  for parcel in trial.level.parcels {
    corners = parcel.tray_corners()
    for i in 1..corners.size { lines.push((corners[i - 1], corners[i])) }
  }

  lines
}

// The shortest step from the point to the line.
fn step_to(target: Line, point: Vector) -> Vector {
  (from, to) = target
  if (point - from).dot(to - from) <= 0.0 { return from - point }
  if (point - to).dot(from - to) <= 0.0 { return to - point }
  normal = (to - from).perpendicular().normalize_or_zero()
  normal * (from - point).dot(normal)
}

// The steps to the lines that are within this distance, shortest first.
fn steps_within(lines: [Line], point: Vector, distance: F64) -> List<Vector> {
  lines
    .filter(each_line => step_to(each_line, point).length() < distance)
    .map(each_line => step_to(each_line, point))
    .sorted_by(step => step.length())
}

// Ramps that are drawn anywhere mostly miss, so each of these is laid across a parcel's trail.
fn meddled_with(number: LevelNumber, seed: u32) -> Trial {
  level = level_at(number)
  var rng = random.new(seed)
  var drawing = level.blank_drawing()
  for ramp in level.plan[..rng.below(level.plan.size + 1)] { drawing.add(ramp) }
  for _ in 0..3 {
    for flight in Trial(level, drawing).flights {
      middle = flight.path[rng.below(flight.path.size)]
      half = vector(rng.float() - 0.5, rng.float() - 0.5) * 6.0
      ramp = Ramp.between(nearest_peg(middle - half), nearest_peg(middle + half)) else continue
      drawing.add(ramp) catch _ { continue }
    }
  }

  Trial(level, drawing)
}

fn expect_lawful(parcel: Parcel, flight: Flight, lines: [Line]) {
  path = flight.path
  expect path[0] == vector(F64(parcel.hatch.x), F64(parcel.hatch.y))
  for tick in 1..path.size {
    // With such short steps, a parcel that keeps this far from every line can't have crossed one.
    expect (path[tick] - path[tick - 1]).length() < 0.5
    expect steps_within(lines, path[tick], 0.25).is_empty()

    // The path only shows how fast the parcel was going if it was in the air.
    if not steps_within(lines, path[tick - 1], touching + 1e-6).is_empty() { continue }
    gravity = parcel.owner.down() * parcel.owner.pull
    velocity = (path[tick - 1] - path[max(tick - 2, 0)]) * 120.0 + gravity / 120.0
    unhindered = path[tick - 1] + velocity / 120.0
    knock = flight.knocks.first_where(found => found.tick == tick)?.speed else 0.0
    if steps_within(lines, unhindered, touching + 1e-6).is_empty() {
      expect (path[tick] - unhindered).length() < 1e-9 and knock == 0.0
    }

    nearest = steps_within(lines, unhindered, touching - 1e-6).first() else continue
    speed = velocity.dot(nearest.normalize_or_zero())
    if speed < 1.001 { continue }
    expect knock > speed - 1e-6

    // Only a second line could have given it a harder knock than that.
    if steps_within(lines, unhindered, touching + 0.33).size == 1 { expect knock < speed + 1e-6 }
  }
}

test "a parcel falls freely until it meets a line, and is knocked as hard as it came in" (
  seed: u32,
) {
  set_time_limit(120s)
  trial = meddled_with(each(1..=level_count), seed)
  for i, parcel in trial.level.parcels { expect_lawful(parcel, trial.flights[i], lines_in(trial)) }
}

fn redrawn(lines: [Ramp], seed: u32) -> List<Ramp> {
  var rng = random.new(seed)
  var turned = lines.map(ramp => if rng.below(2) == 0 { ramp } else { from_other_end(ramp) })
  rng.shuffle(edit turned)
  turned
}

test "ramps that are shuffled, and begun from either end, give the same flights" (seed: u32) {
  set_time_limit(120s)
  number = each(1..=level_count)
  trial = meddled_with(number, seed)
  expect trial_of(number, redrawn(trial.drawing.ramps, seed)).flights == trial.flights
}

test "girders that are shuffled, and begun from either end, give the same flights" (seed: u32) {
  set_time_limit(120s)
  meddled = meddled_with(each(1..=level_count), seed)
  (level, blank) = (meddled.level, meddled.level.blank_drawing())
  girders = level.girders + meddled.drawing.ramps
  expect Trial(Level { ..level, girders: redrawn(girders, seed) }, blank).flights
    == Trial(Level { ..level, girders }, blank).flights
}

test "no parcel starts out touching a wall, a girder or a tray" {
  level = level_at(each(1..=level_count))
  trial = Trial(level, level.blank_drawing())
  for flight in trial.flights {
    expect steps_within(lines_in(trial), flight.path[0], touching) == []
  }
}

test "a ramp crowds just the pegs that are under a square from it" (ramp: Ramp) {
  for x in 0..=24 {
    for y in 0..=24 {
      distance = step_to(ends_of(ramp), vector(F64(x), F64(y))).length()
      expect ramp.crowds(peg(x, y)) == (distance < 1.0 - 1e-9)
    }
  }
}
