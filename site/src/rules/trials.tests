// Steps that the rules' tests share.
import ./levels { LevelNumber, level_at }
import ./ramp { Ramp, line }
import ./setup { Change, Setup }
import ./trial { Trial }

pub fn trial_of(number: LevelNumber, ramps: [Ramp]) -> Trial {
  level = level_at(number)
  Trial(level, level.drawing_of(ramps) else panic("those ramps can't be drawn"))
}

pub fn from_other_end(ramp: Ramp) -> Ramp { Ramp { from: ramp.to, to: ramp.from } }

pub fn copy_of(number: LevelNumber, ramps: [Ramp]) -> Setup {
  level = level_at(number).bare_copy()
  Setup { level, drawing: level.drawing_of(ramps) else panic("those ramps can't be drawn") }
}

// A copy of level 1 with one ramp that passes it, after these changes.
pub fn room_a(changes: [Change] = []) -> Setup {
  var setup = copy_of(1, [line(8, 10, 16, 14)])
  for change in changes { setup = setup.with_change(change) }
  setup
}
