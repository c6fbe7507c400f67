// The level that's open, and the player's drawing for it.
import ../rules/levels { LevelNumber, level_at }

pub var number: LevelNumber = 1
pub live level = level_at(@number)

pub fn open(chosen: LevelNumber) { @number = chosen }
