import ./ramp { Ramp, line }
import ./rule_helpers { from_other_end, trial_of }
import ./trial { Trial }

fn passes(level: Level, ramps: [Ramp]) -> Bool {
  Trial(level, level.drawing_of(ramps) else panic("those ramps can't be drawn")).passes()
}

expect levels.size == level_count

test "every level can be passed at par, and needs each ramp of its plan" {
  level = level_at(each(1..=level_count))
  expect passes(level, level.plan)
  expect passes(level, level.plan.reversed().map(from_other_end))
  expect not passes(level, [])
  for left_out in level.plan {
    expect not passes(level, level.plan.filter(ramp => ramp != left_out))
  }
}

test "gravity points a different way for each of a level's parcels" {
  parcels = level_at(each(1..=level_count)).parcels
  expect parcels.size >= 2
  expect Set.of(parcels.map(parcel => parcel.owner.heading)).size == parcels.size
}

test "a par of 7 gives gold up to 7 and silver up to 10" {
  expect [6, 7, 8, 10, 11].map(ink => level_at(1).seal_for(ink))
    == [:gold, :gold, :silver, :silver, :bronze]
}

test "no hatch on any level can be covered" {
  level = level_at(each(1..=level_count))
  for parcel in level.parcels {
    (x, y) = (parcel.hatch.x, parcel.hatch.y)
    expect level.drawing_of([line(x, y, x + 1, y)]) is none
    expect level.drawing_of([line(x, y + 1, x + 1, y + 1)]) is not none
  }
}

// These figures were recorded, not worked out. A saved drawing is flown again at each visit, so a
// change to the physics that moves them could also take away a seal that a player has won.
test "each plan's parcels arrive on the same tick as they always have" {
  recorded: List<List<Int>> = [
    [416, 453],
    [288, 347],
    [438, 454],
    [478, 578],
    [625, 607, 440],
    [525, 806],
    [412, 814],
    [332, 417, 440, 417],
    [480, 400, 313],
    [388, 563, 522],
    [416, 309, 298, 415],
    [490, 636, 397, 337],
  ]
  number = each(1..=level_count)
  flights = trial_of(number, level_at(number).plan).flights
  expect flights.map(flight => flight.last_tick()) == recorded[number - 1]
}

// No plan has a tight spot, so the figures above would miss a change to how those are handled.
test "a drawing that squeezes a parcel through a gap still passes" {
  expect trial_of(4, [each(line(14, 17, 5, 5), line(5, 5, 14, 17))]).score() == 15
  expect level_at(4).seal_for(15) == :silver
}

test "no bottle has shrunk, which would lose the saved drawings that used all of it" {
  for i, recorded in [30, 30, 30, 30, 45, 35, 30, 40, 50, 50, 50, 55] {
    expect level_at(i + 1).bottle >= recorded
  }
}
