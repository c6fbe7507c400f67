// The level that's open, and the player's drawing for it.
import extra/undo { History }
import widgets/toasts
import ../rules/drawing { Drawing }
import ../rules/geometry { Vector }
import ../rules/gesture { Gesture, Tool }
import ../rules/levels { LevelNumber, level_at }
import ../rules/trial { Trial }
import ../wording
import ./progress
import ./replay
import ./viewpoint

pub var number: LevelNumber = progress.last_level
pub var drawing = draft_for(progress.last_level)
pub var history = History<Drawing>.new()
pub var tool = Tool.draw
pub var gesture: Gesture? = none

// Each level that isn't open, as the player left it.
var set_aside = Map<Int, (Drawing, History<Drawing>)>()

pub live level = level_at(@number)

// During a gesture, the page previews what letting go would do.
pub live shown_drawing = @gesture?.after else @drawing
pub live is_previewing = @shown_drawing != @drawing
pub live trial = Trial(@level, @shown_drawing)

// The drawing, and any preview of it, keep to the open level's own bottle and hatches.
tested claim @level.drawing_of(@drawing.ramps) == @drawing
tested claim @level.drawing_of(@shown_drawing.ramps) == @shown_drawing

// The player is always working on the drawing that's saved, so no save can replace unseen work.
tested claim @drawing == draft_for(@number)

pub fn open(chosen: LevelNumber) {
  if chosen == @number { return }
  @set_aside[@number] = (@drawing, @history)
  @number = chosen
  (@drawing, @history) =
    @set_aside.swap_remove(chosen) else (draft_for(chosen), History<Drawing>.new())
  follow_other_tab()
  @gesture = none
  @tool = :draw
  viewpoint.reset()
  progress.remember_level(chosen)
  replay.play()
}

fn draft_for(chosen: LevelNumber) -> Drawing {
  progress.drafts.drawing(chosen) else level_at(chosen).blank_drawing()
}

pub fn choose(chosen: Tool) { @tool = chosen }

pub fn begin_gesture(using: Tool, place: Vector) {
  @gesture = Gesture.begin(using, @drawing, place)
}

pub fn move_gesture(place: Vector) {
  if edit @gesture is some(gesture) { gesture.move_to(place) }
}

pub fn cancel_gesture() { @gesture = none }

pub fn finish_gesture() {
  finished = @gesture.take() else return
  if finished.refusal is some(refusal) { toasts.show(wording.advice_on(refusal)) }
  commit(finished.after)
}

pub fn clear() { commit(@level.blank_drawing()) }

pub fn restore_best() {
  if progress.bests.drawing(@number) is some(best) { commit(best) }
}

pub fn undo() {
  if @history.undo(edit @drawing) { start_trial() }
}

pub fn redo() {
  if @history.redo(edit @drawing) { start_trial() }
}

// Another tab's change is a step like any other, so Undo takes back just that.
// It isn't saved again, since the other tab may have drawn more by now.
pub fn follow_other_tab() {
  saved = draft_for(@number)
  if saved == @drawing { return }
  @history.record(replace(edit @drawing, saved))
  @gesture = none
  replay.play()
}

fn commit(changed: Drawing) {
  if changed == @drawing { return }
  @history.record(replace(edit @drawing, changed))
  start_trial()
}

// Each of this tab's own changes ends here. A gesture that began on the old drawing is dropped.
fn start_trial() {
  @gesture = none
  progress.remember_trial(@number, @trial)
  replay.play()
}
