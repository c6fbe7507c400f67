// Drawings that are kept between visits. No score is ever saved: a drawing earns its score again
// each time that it's read, by passing a trial.
import json { Json }
import ./drawing { Drawing }
import ./levels { LevelNumber, level_at }
import ./ramp { Ramp }
import ./trial { Trial }

pub data Album { by_level: Map<Int, List<Ramp>> = Map() }
pub Album is Json

pub fn Album.drawing(self, number: LevelNumber) -> Drawing? {
  level_at(number).drawing_of(try @by_level.get(number))
}

// The ink in the level's drawing, or none unless it delivers every parcel.
pub fn Album.score(self, number: LevelNumber) -> Int? {
  Trial(level_at(number), try @drawing(number)).score()
}

pub fn Album.keep_if_best(edit self, number: LevelNumber, trial: Trial) {
  if trial.beats(@score(number)) { @by_level[number] = trial.drawing.ramps }
}
