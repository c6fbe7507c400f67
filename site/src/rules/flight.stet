// One parcel's journey, from its hatch to wherever it ends up.
import ./geometry { Vector, position_of }
import ./level { Parcel }
import ./physics { Body, Surface, softest_knock, ticks_per_second }

pub const seconds_allowed = 15
const ticks_allowed = seconds_allowed * ticks_per_second

// A parcel has come to rest once it has stayed this near one spot for this long. Any further, and
// one that was only turning round at the top of a gentle slope would count.
const resting_distance = 0.001
const resting_ticks = ticks_per_second / 3

// A parcel that's wedged in a corner can shiver there for ever. So when time is up, one that has
// stayed this near one spot for this long is at rest too.
const shivering_distance = 0.1
const shivering_ticks = 2 * ticks_per_second

pub type Outcome = delivered | broken | stranded | late
pub data Knock { tick: Int, spot: Vector, speed: F64 }

// `path` has the parcel's position at every tick.
pub data Flight { path: List<Vector>, knocks: List<Knock>, outcome: Outcome }
  where not path.is_empty()

pub fn Flight.last_tick(self) -> Int { @path.size - 1 }
pub fn Flight.end(self) -> Vector { @path[@last_tick()] }

// After its last tick, a parcel stays where it ended.
pub fn Flight.position_at(self, tick: Size) -> Vector { @path[min(tick, @last_tick())] }

pub fn Flight.hardest_knock_by(self, tick: Int) -> F64 {
  @knocks.filter(knock => knock.tick <= tick).map(knock => knock.speed).max() else 0.0
}

pub fn fly(parcel: Parcel, surfaces: [Surface]) -> Flight {
  // A parcel breaks if, and only if, it takes a knock above the speed on its label.
  claim (result.outcome == :broken)
    == (any knock in result.knocks { knock.speed > F64(parcel.limit) })

  // The same goes for the impacts themselves, so none can get lost on its way into that list.
  claim (result.outcome == :broken)
    == (any Body.rebound(_, _) returned impact { impact.speed > F64(parcel.limit) })

  // Nobody is told that their parcel has come unless it's in their own tray.
  claim if result.outcome == :delivered { parcel.is_in_tray(result.end()) }
  claim if result.outcome == :stranded { not parcel.is_in_tray(result.end()) }

  // A parcel is judged only where it has come to rest, and is given the whole 15 seconds for that.
  claim if result.outcome is :delivered | :stranded { ends_at_rest(result.path) }
  claim if result.outcome == :late { result.last_tick() == 1800 and not ends_at_rest(result.path) }
  claim result.last_tick() <= 1800

  // No surface is left out, at any tick.
  claim before Body.advance(_, solids) { identical(solids, surfaces) }

  var body = release(parcel)
  var path: List<Vector> = [body.position], knocks = List<Knock>()
  for tick in 1..=ticks_allowed {
    impact = body.advance(surfaces)
    path.push(body.position)
    if impact is some(hit) and hit.speed > softest_knock {
      knocks.push(Knock { tick, spot: hit.spot, speed: hit.speed })
      if hit.speed > F64(parcel.limit) { return Flight { path, knocks, outcome: :broken } }
    }

    if has_come_to_rest(path) {
      if parcel.is_in_tray(body.position) { return Flight { path, knocks, outcome: :delivered } }
      may_yet_arrive = tick < ticks_allowed and is_creeping(path, parcel.owner.down())
      if not may_yet_arrive { return Flight { path, knocks, outcome: :stranded } }
    }
  }

  Flight { path, knocks, outcome: :late }
}

fn release(parcel: Parcel) -> Body {
  owner = parcel.owner
  Body {
    position: position_of(parcel.hatch),
    gravity: owner.down() * owner.pull,
    bounce: owner.bounce,
  }
}

fn has_come_to_rest(path: [Vector]) -> Bool {
  claim result == ends_at_rest(path)

  is_time_up = path.size > ticks_allowed
  has_stayed(path, resting_distance, resting_ticks)
    or (is_time_up and has_stayed(path, shivering_distance, shivering_ticks))
}

fn has_stayed(path: [Vector], distance: F64, ticks: Size) -> Bool {
  if path.size < ticks { return false }
  recent = path[path.size - ticks..]
  recent.all(position => (position - recent[0]).length() < distance)
}

// A parcel that's tipping off the end of a line can start slowly enough to seem at rest. Unlike one
// that's shivering in a corner, it gets lower at every tick.
fn is_creeping(path: [Vector], down: Vector) -> Bool {
  // It may have spent the first half of its rest on the last of a climb.
  for tick in path.size - resting_ticks / 2..path.size {
    if (path[tick] - path[tick - 1]).dot(down) <= 0.0 { return false }
  }

  true
}

// These are README.md's figures, at 120 ticks a second.
pub spec fn ends_at_rest(path: [Vector]) -> Bool {
  ends_within(path, 0.001, 40) or (path.size > 1800 and ends_within(path, 0.1, 240))
}

spec fn ends_within(path: [Vector], meters: F64, ticks: Size) -> Bool {
  first = path.size - ticks
  first >= 0 and (every tick in first..path.size { (path[tick] - path[first]).length() < meters })
}
