import ./ambassador { Ambassador }
import ./geometry { Segment, vector }
import ./level { SpeedLimit }
import ./ramp { Ramp, line, peg }
import ./surfaces { surfaces_of }

type Inside = Int where 2 <= it <= 22

fn send(parcel: Parcel, ramps: [Ramp] = []) -> Flight {
  fly(parcel, surfaces_of([parcel], [], ramps))
}

const letter = Parcel { owner: :plumb, hatch: peg(6, 2), tray: peg(18, 24), limit: 99 }

test "each parcel falls its owner's way, into a tray that faces it" {
  (owner, tray) = each(
    (Ambassador.plumb, peg(12, 20)),
    (Ambassador.oolu, peg(12, 4)),
    (Ambassador.krabb, peg(20, 12)),
    (Ambassador.tock, peg(4, 12)),
    (Ambassador.vesper, peg(20, 4)),
    (Ambassador.blorp, peg(4, 20)),
  )
  expect send(Parcel { owner, hatch: peg(12, 12), tray, limit: 20 }).outcome == :delivered
}

test "a parcel leaves its hatch at rest, with its owner's gravity and bounce" (owner: Ambassador) {
  body = release(Parcel { ..letter, owner })
  expect body.velocity.length() == 0.0 and body.bounce == owner.bounce

  // These are the words that the page has for the way it falls.
  (x, y) = (body.gravity.x, body.gravity.y)
  expect ["left", "right", "up", "down"].map(word => owner.heading.words.contains(word))
    == [x < 0.0, x > 0.0, y < 0.0, y > 0.0]
}

test "a flight ends as soon as its parcel has been still for a third of a second" {
  // It falls 0.18 meters onto felt, which takes 23 ticks, and that's the first of 40 in one spot.
  expect send(Parcel { ..letter, hatch: peg(18, 23) }).last_tick() == 62
}

test "a drop of 5.18 meters lands at 10.2 meters a second, which is over 10 and under 11" {
  parcel = Parcel { ..letter, hatch: peg(18, 18), limit: 11 }
  expect send(parcel).knocks[0].speed.is_near(10.18, 0.09)
  expect send(parcel).outcome == :delivered
  expect send(Parcel { ..parcel, limit: 10 }).outcome == :broken
}

test "a fall of any length breaks a parcel just when whole numbers say that it should" {
  owner = Ambassador.all[each(0..Ambassador.all.size)]
  pull = owner.pull.to_int() else panic("this test needs a pull that's a whole number")
  for ticks in 20..=260 {
    // The floor is met halfway through the last tick, at a speed of pull * ticks / 120.
    drop = F64(pull * ticks * ticks) / (2.0 * 120.0 * 120.0)
    middle = position_of(letter.hatch) + owner.down() * (drop + 0.82)
    segment = Segment { from: middle - owner.right(), to: middle + owner.right() }
    floor = [Surface { segment, material: :felt }]

    least_safe = (pull * ticks).ceil_div(120)
    expect fly(Parcel { ..letter, owner, limit: least_safe }, floor).outcome != :broken
    expect fly(Parcel { ..letter, owner, limit: least_safe - 1 }, floor).outcome == :broken
  }
}

test "the hardest knock so far is neither just the first nor just the latest" {
  spot = position_of(letter.hatch)
  knocks = [(10, 4.0), (20, 9.0), (30, 2.0)].map(((tick, speed)) => Knock { tick, spot, speed })
  flight = Flight { path: [spot], knocks, outcome: :late }
  expect [9, 10, 19, 20, 30].map(tick => flight.hardest_knock_by(tick)) == [0.0, 4.0, 4.0, 9.0, 9.0]
}

test "a glancing blow counts for less than a square one" {
  // It falls 8.84 meters, reaching 13.3 meters a second, and meets the ramp at 45 degrees.
  expect send(letter, ramps: [line(3, 9, 9, 15)]).knocks[0].speed.is_near(9.4, 0.1)
}

test "a parcel that stops on a shelf, or in someone else's tray, is stranded" {
  expect send(letter, ramps: [line(4, 5, 8, 5)]).outcome == :stranded

  other = Parcel { ..letter, tray: peg(6, 24) }
  flight = fly(letter, surfaces_of([letter, other], [], []))
  expect flight.outcome == :stranded and other.is_in_tray(flight.end())
}

test "a parcel that stops beside its tray, or on a lid over it, isn't delivered" {
  expect send(Parcel { ..letter, hatch: peg(15, 20) }).outcome == :stranded
  expect send(Parcel { ..letter, hatch: peg(18, 20) }, ramps: [line(16, 22, 20, 22)]).outcome
    == :stranded
}

test "a parcel that's still moving when time is up is late" {
  zigzag = [line(4, 3, 21, 4), line(24, 6, 3, 8), line(0, 10, 21, 12)]
  flight = send(letter, ramps: zigzag)
  expect flight.outcome == :late and flight.last_tick() == 1800
}

test "a parcel slides over a joint as if it weren't there" {
  whole = send(letter, ramps: [line(4, 3, 16, 9)])
  jointed = send(letter, ramps: [line(10, 6, 16, 9), line(4, 3, 10, 6)])
  expect (whole.position_at(330) - jointed.position_at(330)).length() < 0.001
}

test "a parcel that runs out of speed on a gentle climb slides back" {
  flight = send(letter, ramps: [line(4, 3, 8, 4), line(8, 4, 22, 3)])
  expect flight.path.any(position => position.x > 12.0) and flight.end().x < 10.0
}

test "a parcel that lands on a tray's lip rolls off it" {
  // This tray's lip is 0.17 meters to one side of the letter's fall.
  tilted = Parcel { ..letter, owner: :blorp, tray: peg(3, 8) }
  expect fly(letter, surfaces_of([tilted], [], [])).end().y > 23.0
}

// A slow model, which never stops early.
fn position_when_time_is_up(parcel: Parcel, surfaces: [Surface]) -> Vector {
  var body = release(parcel)
  for _ in 0..1800 { _ = body.advance(surfaces) }
  body.position
}

test "a parcel is only judged where it would have stayed, however slowly it sets off" {
  // It's set down just off the top of a post, or on a shelf that's nearly level.
  lean = F64(each(0..=40)) / 1000.0
  under = position_of(letter.hatch) + vector(0.0, 0.82)
  perch = each(
    Segment { from: under + vector(lean, 0.0), to: under + vector(lean, 1.0) },
    Segment { from: under - vector(1.0, lean), to: under + vector(1.0, lean) },
  )
  surfaces = surfaces_of([letter], [], []) + [Surface { segment: perch, material: :slick }]
  expect (fly(letter, surfaces).end() - position_when_time_is_up(letter, surfaces)).length() < 0.1
}

test "a parcel that's wedged in a funnel has come to rest" {
  depth = each(5..=22)
  expect send(letter, ramps: [line(4, 3, 6, depth), line(7, 3, 6, depth)]).outcome == :stranded
}

test "a parcel can't be forced through a gap of one square, however long the funnel" {
  depth = each(5..=21)
  flight = send(letter, ramps: [line(each(4, 5), 3, 6, depth), line(7, 3, 7, depth)])
  expect flight.path.all(position => position.y < F64(depth))
}

fn crosses(a: Segment, b: Segment) -> Bool { straddles(a, b) and straddles(b, a) }

fn straddles(a: Segment, b: Segment) -> Bool {
  span = b.to - b.from
  span.cross(a.from - b.from) * span.cross(a.to - b.from) < -1e-12
}

test "no parcel passes through a line, or hits harder than its fall allows" (
  owner: Ambassador,
  x: Inside,
  y: Inside,
  ramps: List<Ramp>,
) {
  parcel = Parcel { owner, hatch: peg(x, y), tray: peg(12, if y > 12 { 4 } else { 20 }), limit: 99 }
  surfaces = surfaces_of([parcel], [], ramps.filter(ramp => not ramp.crowds(parcel.hatch)))
  flight = fly(parcel, surfaces)
  for tick in 1..flight.path.size {
    step = Segment { from: flight.path[tick - 1], to: flight.path[tick] }
    expect not surfaces.any(surface => crosses(step, surface.segment))
  }

  for knock in flight.knocks {
    // A tick's travel, of under a third of a meter, is undone by the knock itself.
    fall = (flight.path[knock.tick] - flight.path[0]).dot(owner.down()) + 0.33
    expect knock.speed * knock.speed <= 2.0 * owner.pull * fall
  }
}
