// Drawings that are kept between visits. No score is ever saved: a drawing earns its score again
// each time that it's read, by passing a trial.
import json { Json }
import ./drawing { Drawing }
import ./levels { LevelNumber, level_at }
import ./ramp { Ramp }
import ./trial { Trial }

pub data Album { by_level: Map<Int, List<Ramp>> = Map() }
pub Album is Json

pub fn Album.from_saved(text: Str) -> Album? { json.try_decode<Album>(text) }

pub fn Album.drawing(self, number: LevelNumber) -> Drawing? {
  // A drawing comes back whole, and paid for from its own level's bottle, or not at all.
  claim if result is some(found) {
    @by_level.get(number) == found.ramps and found.bottle == level_at(number).bottle
  }

  level_at(number).drawing_of(try @by_level.get(number))
}

// The ink in the level's drawing, or none unless it delivers every parcel.
pub fn Album.score(self, number: LevelNumber) -> Int? {
  claim if @drawing(number) is some(saved) and Trial(level_at(number), saved).passes() {
    result is some(ink) and ink == saved.ramps.sum(ramp => ramp.cost())
  } else {
    result is none
  }

  Trial(level_at(number), try @drawing(number)).score()
}

pub fn Album.keep_if_best(edit self, number: LevelNumber, trial: Trial) {
  claim if trial.beats(old @score(number)) {
    @by_level.get(number) == trial.drawing.ramps
  } else {
    identical(self, old self)
  }

  // Playing one level never costs the player their record on another.
  claim every other: Int {
    other == number or @by_level.get(other) == (old @by_level).get(other)
  }

  if trial.beats(@score(number)) { @by_level[number] = trial.drawing.ramps }
}
