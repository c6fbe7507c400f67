// The level that's open, and the player's drawing for it.
import extra/undo { History }
import widgets/toasts
import ../rules/drawing { Drawing }
import ../rules/geometry { Vector }
import ../rules/gesture { Gesture, Tool }
import ../rules/levels { LevelNumber, level_at }
import ../rules/trial { Trial }
import ../wording
import ./replay

pub var number: LevelNumber = 1
pub var drawing = level_at(1).blank_drawing()
pub var history = History<Drawing>.new()
pub var tool = Tool.draw
pub var gesture: Gesture? = none

pub live level = level_at(@number)

// During a gesture, the page previews what letting go would do.
pub live shown_drawing = @gesture?.after else @drawing
pub live is_previewing = @shown_drawing != @drawing
pub live trial = Trial(@level, @shown_drawing)

pub fn open(chosen: LevelNumber) {
  @number = chosen
  @drawing = @level.blank_drawing()
  @history.clear()
  start_trial()
}

pub fn choose(chosen: Tool) { @tool = chosen }

pub fn begin_gesture(using: Tool, place: Vector) {
  @gesture = Gesture.begin(using, @drawing, place)
}

pub fn move_gesture(place: Vector) {
  if edit @gesture is some(gesture) { gesture.move_to(place) }
}

pub fn cancel_gesture() { @gesture = none }

pub fn finish_gesture() {
  finished = @gesture.take() else return
  if finished.refusal is some(refusal) { toasts.show(wording.advice_on(refusal)) }
  commit(finished.after)
}

pub fn clear() { commit(@level.blank_drawing()) }

pub fn undo() {
  if @history.undo(edit @drawing) { start_trial() }
}

pub fn redo() {
  if @history.redo(edit @drawing) { start_trial() }
}

fn commit(changed: Drawing) {
  if changed == @drawing { return }
  @history.record(replace(edit @drawing, changed))
  start_trial()
}

// Every change of drawing ends here. A gesture that began on the old drawing is dropped.
fn start_trial() {
  @gesture = none
  replay.play()
}
