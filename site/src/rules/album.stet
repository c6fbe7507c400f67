// Drawings that are kept between visits. No score is ever saved: a drawing earns its score again
// each time that it's read, by passing a trial.
import json { Json }
import ./drawing { Drawing }
import ./levels { LevelNumber, level_at }
import ./ramp { Ramp }
import ./trial { Trial }

pub data Album { by_level: Map<Int, List<Ramp>> = Map() }
pub Album is Json

// An album's text, told apart into levels that haven't been read yet.
data UnreadAlbum { by_level: List<json.RawJson> = [] }
UnreadAlbum is Json

pub fn Album.from_saved(text: Str) -> Album? {
  if json.try_decode<Album>(text) is some(album) { album } else { salvage(text) }
}

// Reads each level by itself, so that a damaged drawing is dropped whole, and costs no other.
// This is none if no level can be read.
fn salvage(text: Str) -> Album? {
  unread = try json.try_decode<UnreadAlbum>(text)
  var album = Album {}
  for entry in unread.by_level {
    (number, ramps) = json.try_decode<(Int, List<Ramp>)>(entry.text()) else continue
    album.by_level[number] = ramps
  }

  if album.by_level.is_empty() { none } else { album }
}

pub fn Album.drawing(self, number: LevelNumber) -> Drawing? {
  // A drawing comes back whole, and paid for from its own level's bottle, or not at all.
  claim if result is some(found) {
    @by_level.get(number) == found.ramps and found.bottle == level_at(number).bottle
  }

  level_at(number).drawing_of(try @by_level.get(number))
}

// The ink in the level's drawing, or none unless it delivers every parcel.
pub fn Album.score(self, number: LevelNumber) -> Int? {
  claim if @drawing(number) is some(saved) and Trial(level_at(number), saved).passes() {
    result is some(ink) and ink == saved.ramps.sum(ramp => ramp.cost())
  } else {
    result is none
  }

  Trial(level_at(number), try @drawing(number)).score()
}

pub fn Album.keep_if_best(edit self, number: LevelNumber, trial: Trial) {
  claim if trial.beats(old @score(number)) {
    @by_level.get(number) == trial.drawing.ramps
  } else {
    identical(self, old self)
  }

  // Playing one level never costs the player their record on another.
  claim every other: Int {
    other == number or @by_level.get(other) == (old @by_level).get(other)
  }

  if trial.beats(@score(number)) { @by_level[number] = trial.drawing.ramps }
}
