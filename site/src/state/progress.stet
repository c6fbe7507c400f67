// What the browser keeps from one visit to the next.
import storage
import ../rules/album { Album }
import ../rules/levels { LevelNumber, level_count }
import ../rules/trial { Trial }
import ./game

live saved_drafts = storage.slot(
  "drafts",
  Album {},
  from_text: Album.from_saved,
  on.outside_change: game.follow_other_tab(),
)

live saved_bests = storage.slot("bests", Album {}, from_text: Album.from_saved)
live saved_level = storage.slot("level", 1)

pub live drafts = @saved_drafts.value
pub live bests = @saved_bests.value
pub live last_level: LevelNumber = LevelNumber.of(@saved_level.value) else 1

live scores = List.filled_by(level_count, i => @bests.score(i + 1))

pub live first_unpassed = @scores.find_where(score => score is none).map(i => i + 1)
pub live total_ink = @scores.filter_map(score => score).sum()

pub fn best_ink(number: LevelNumber) -> Int? { @scores[number - 1] }
pub fn remember_level(number: LevelNumber) { @saved_level.set(number) }

pub fn remember_trial(number: LevelNumber, trial: Trial) {
  @saved_drafts.change(it => it.by_level[number] = trial.drawing.ramps)
  if trial.passes() { @saved_bests.change(it => it.keep_if_best(number, trial)) }
}
