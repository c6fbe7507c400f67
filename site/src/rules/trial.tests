import ./flight { Outcome }
import ./levels { level_at }
import ./ramp { Ramp, line }
import ./rule_helpers { copy_of, from_other_end, trial_of }

fn outcomes(trial: Trial) -> List<Outcome> { trial.flights.map(flight => flight.outcome) }

test "a ramp counts however many were drawn before it, or after it" {
  // Nineteen of these, which no parcel goes near, take the last of the ink.
  clutter = List.filled_by(each(0, 3, 19), i => line(0, 5 + i, 1, 5 + i))
  (chute, shelf) = (line(9, 10, 15, 13), line(8, 8, 12, 8))
  expect outcomes(trial_of(1, clutter + [chute])) == [:delivered, :delivered]
  expect outcomes(trial_of(1, [chute] + clutter + [shelf])) == [:stranded, :delivered]
  expect outcomes(trial_of(1, [shelf] + clutter + [chute])) == [:stranded, :delivered]
}

test "two ramps that cross give the same flights in either order, and from either end" {
  (left, right) = (line(9, 10, 15, 13), line(19, 10, 13, 13))
  ramps: List<Ramp> = [each(left, from_other_end(left)), each(right, from_other_end(right))]
  (trial, first) = (trial_of(1, each(ramps, ramps.reversed())), trial_of(1, [left, right]))
  expect trial.drawing.ink_used() == 14 and outcomes(trial)[0] == :stranded
  expect outcomes(trial) == outcomes(first)
  expect trial.flights == first.flights
}

test "two girders that meet give the same flights in either order, and from either end" {
  (bare, first, second) = each(
    (copy_of(3, level_at(3).plan), line(12, 9, 10, 10), line(10, 10, 6, 8)),
    (copy_of(1, []), line(9, 10, 15, 13), line(19, 10, 13, 13)),
  )
  girders: List<Ramp> = [each(first, from_other_end(first)), each(second, from_other_end(second))]
  built = bare.with_change(:girders([first, second]))
  rebuilt = bare.with_change(:girders(each(girders, girders.reversed())))
  (trial, retrial) = (Trial(built.level, built.drawing), Trial(rebuilt.level, rebuilt.drawing))
  expect outcomes(retrial) == outcomes(trial)
  expect retrial.flights == trial.flights
}

test "the second of two knocks in one tick can break a parcel" {
  blorps = trial_of(10, [line(9, 16, 6, 15), line(6, 12, 3, 18)]).flights[2]
  expect blorps.outcome == :broken
  expect blorps.hardest_knock_by(blorps.last_tick()).is_near(14.05, 0.05)
}

test "a parcel that stops underneath its tray isn't delivered" {
  blorps = trial_of(7, [line(21, 11, 18, 7)]).flights[1]
  expect blorps.outcome == :stranded

  // That's the corner of the room that the tray's bottom faces.
  expect blorps.end().x.is_near(0.82, 0.01) and blorps.end().y.is_near(23.18, 0.01)
}

test "a parcel that only shivers in a corner isn't too slow, whether or not that's in its tray" {
  // This ramp cuts across Vesper's tray, and also keeps Plumb's parcel from hers.
  expect outcomes(trial_of(6, level_at(6).plan + [line(16, 21, 24, 12)])) == [:stranded, :delivered]
  expect outcomes(trial_of(9, [line(17, 6, 12, 0), line(10, 0, 13, 4)]))[1] == :stranded
}

test "a parcel that's still rocking in a dip is too slow" {
  // Plumb's goes under half a meter in the last two seconds.
  expect outcomes(trial_of(11, [line(8, 21, 13, 16), line(0, 24, 11, 22), line(0, 22, 7, 24)]))[0]
    == :late
}

test "a parcel that lands at just the speed on its label is unharmed" {
  // Plumb's label says 12, and hers falls onto this shelf for 1.2 seconds.
  plumbs = trial_of(3, [line(9, 11, 11, 11)]).flights[0]
  expect plumbs.knocks[0].tick == 144
  expect plumbs.outcome == :stranded
  expect plumbs.knocks[0].speed == 12.0
}

test "a parcel that all but stops, and then creeps on into its tray, is delivered" {
  expect outcomes(trial_of(6, [line(15, 21, 3, 11), line(18, 24, 18, 23)]))[1] == :delivered
}

test "a parcel that's stuck in a corner doesn't keep the player waiting" {
  krabbs = trial_of(2, [line(13, 16, 18, 10), line(21, 15, 12, 3)]).flights[1]
  expect krabbs.outcome == :stranded and krabbs.last_tick() < 4 * 120
}
