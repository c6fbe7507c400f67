import ../wording
import ./levels { LevelNumber, level_at, level_count }
import ./ramp { line }
import ./rule_helpers { copy_of, room_a }
import ./trial { Trial }

fn reports(setup: Setup) -> List<Text> {
  Trial(setup.level, setup.drawing).flights.map(
    flight => "{flight.outcome.name} {wording.speed(flight.hardest_knock_by(flight.last_tick()))}"
  )
}

test "a figure that's out of range is refused, however far out" {
  expect room_a([:label(:plumb, each(-1, 0, 31, 100))]) fails Fault.bad_label
  expect room_a([:bottle(each(-1, 0, 61, 1000))]) fails Fault.bad_bottle
}

test "a new bottle keeps the ramps, and has to pay for them" {
  expect room_a([:bottle(8)]) fails Fault.bottle_below_ink
  drawing = room_a([:bottle(9)]).drawing
  expect drawing.ink_used() == 9 and drawing.ink_left == 0
}

test "ramps keep clear of a hatch where it is now, and not where it was" {
  var drawing = room_a([:hatch(:plumb, peg(4, 5))]).drawing
  expect drawing.add(line(3, 5, 5, 5)) fails _
  drawing.add(line(9, 5, 11, 5))
}

test "there are two to four different guests" {
  expect room_a([:dismiss(:oolu)]) fails Fault.too_few_guests
  expect room_a([:invite(:oolu)]) fails Fault.repeated_guest
  expect room_a([:invite(:tock), :invite(:blorp), :invite(:krabb)]) fails Fault.too_many_guests
  expect room_a([:invite(:tock), :dismiss(:plumb)]).level.parcels.map(parcel => parcel.owner)
    == [:oolu, :tock]
}

test "a girder saves a third guest's parcel, for no ink" {
  tock: List<Change> = [
    :invite(:tock), :hatch(:tock, peg(17, 17)), :tray(:tock, peg(0, 12)), :label(:tock, 18),
  ]
  expect reports(room_a(tock))[2] == "broken 19.7"
  mended = room_a(tock).with_change(:girders([line(4, 14, 7, 19)]))
  expect reports(mended) == ["delivered 10.8", "delivered 9.7", "delivered 13.5"]
  expect mended.drawing.ink_used() == 9
}

test "any absent guest finds a place in any level that isn't full, and disturbs nobody" {
  number = each(1..=level_count)
  setup = copy_of(number, level_at(number).plan)
  mail = setup.level.parcels
  for guest in Ambassador.all {
    if mail.size == 4 or mail.any(parcel => parcel.owner == guest) { continue }
    fuller = setup.with_change(:invite(guest)).level.parcels
    expect fuller[..mail.size] == mail and fuller[mail.size].owner == guest
  }
}

test "a guest finds the last free dot, and is refused when there's none" {
  // Each of these crowds two whole rows, which leaves just the top row.
  slats = List.filled_by(11, i => line(0, 2 * i + 2, 24, 2 * i + 3))
  crowded =
    copy_of(1, []).with_change(:hatch(:plumb, peg(6, 1))).with_change(:hatch(:oolu, peg(9, 1)))
  arrived = crowded.with_change(:girders(slats + [line(11, 1, 22, 1)])).with_change(:invite(:tock))
  expect arrived.level.parcels[2].hatch == peg(23, 1)
  expect crowded
    .with_change(:girders(slats + [line(11, 1, 23, 1)]))
    .with_change(:invite(:tock)) fails Fault.no_spot_for_guest
}

test "after any changes, the drawing is one that could be drawn in the room" (
  number: LevelNumber,
  changes: List<Change>,
) {
  var setup = copy_of(number, level_at(number).plan)
  for change in changes {
    setup = setup.with_change(change) catch _ { continue }
    expect setup.level.drawing_of(level_at(number).plan) == setup.drawing
  }
}
