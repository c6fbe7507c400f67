// Trials and rooms that the tests share.
import ./levels { LevelNumber, level_at }
import ./ramp { Ramp, line }
import ./setup { Change, Setup }
import ./trial { Trial }

pub fn trial_of(number: LevelNumber, ramps: [Ramp]) -> Trial {
  level = level_at(number)
  Trial(level, level.drawing_of(ramps) else panic("those ramps can't be drawn"))
}

pub fn from_other_end(ramp: Ramp) -> Ramp { Ramp { from: ramp.to, to: ramp.from } }

pub fn copy_of(number: LevelNumber, ramps: [Ramp]) -> Setup {
  level = level_at(number).bare_copy()
  Setup { level, drawing: level.drawing_of(ramps) else panic("those ramps can't be drawn") }
}

// A copy of level 1 with one ramp that passes it, after these changes.
pub fn room_a(changes: [Change] = []) -> Setup {
  var setup = copy_of(1, [line(8, 10, 16, 14)])
  for change in changes { setup = setup.with_change(change) }
  setup
}

// Four guests, the longest title, twelve girders and sixty ink, most of it in the shortest ramps.
pub fn fullest_room() -> Setup {
  var setup = copy_of(8, level_at(8).plan)
  for change in [
    Change.title("📮".repeat(40)),
    :bottle(60),
    :girders(List.filled_by(12, i => line(0, 12 + i, 1, 12 + i))),
  ] {
    setup = setup.with_change(change)
  }

  for i in 0..setup.drawing.ink_left {
    setup.drawing.add(line(i % 12, 24 - i / 12, i % 12 + 1, 24 - i / 12))
  }

  setup
}
