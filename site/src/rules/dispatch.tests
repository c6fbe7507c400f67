import ./levels { level_at }
import ./ramp { Ramp }
import ./rule_helpers { trial_of }

fn on_level_12(ramps: [Ramp], held: [Ambassador]) -> Dispatch {
  trial = trial_of(12, ramps)
  var holds = Holds()
  for guest in held { _ = holds.toggle(guest, trial.level.parcels) }
  Dispatch(trial, holds)
}

test "only the mail that's sent is counted and waited for" {
  // Oolu's and Blorp's parcels arrive, and Tock's and Vesper's break.
  ramps = level_at(12).plan[1..]
  counts = [List<Ambassador>(), [:tock], [:tock, :oolu]].map(held => {
    dispatch = on_level_12(ramps, held)
    (dispatch.delivered_count(), dispatch.sent_count(), dispatch.last_tick())
  })

  // With half a second for the effects, the replays end at 4.8, 4.6 and 3.3 seconds.
  expect counts == [(2, 4, 511), (2, 3, 490), (1, 2, 337)]
  expect on_level_12(ramps, [:tock, :oolu]).held_guests() == [:oolu, :tock]
}

test "a drawing that delivers everything passes only with nothing held" {
  plan = level_at(12).plan
  expect on_level_12(plan, []).passes()
  expect not on_level_12(plan, [each(Ambassador.oolu, :tock, :vesper, :blorp)]).passes()
}
