// A step that the rules' tests share.
import ./levels { LevelNumber, level_at }
import ./ramp { Ramp }
import ./trial { Trial }

pub fn trial_of(number: LevelNumber, ramps: [Ramp]) -> Trial {
  level = level_at(number)
  Trial(level, level.drawing_of(ramps) else panic("those ramps can't be drawn"))
}

pub fn from_other_end(ramp: Ramp) -> Ramp { Ramp { from: ramp.to, to: ramp.from } }
