// The level that's open, and the player's drawing for it.
import widgets/toasts
import ../rules/drawing { Drawing }
import ../rules/geometry { Vector }
import ../rules/gesture { Gesture }
import ../rules/levels { LevelNumber, level_at }
import ../rules/trial { Trial }
import ../wording
import ./replay

pub var number: LevelNumber = 1
pub var drawing = level_at(1).blank_drawing()
pub var gesture: Gesture? = none

pub live level = level_at(@number)

// During a gesture, the page previews what letting go would do.
pub live shown_drawing = @gesture?.after else @drawing
pub live is_previewing = @shown_drawing != @drawing
pub live trial = Trial(@level, @shown_drawing)

pub fn open(chosen: LevelNumber) {
  @gesture = none
  @number = chosen
  @drawing = @level.blank_drawing()
  replay.play()
}

pub fn begin_gesture(place: Vector) { @gesture = Gesture.begin(@drawing, place) }

pub fn move_gesture(place: Vector) {
  if edit @gesture is some(gesture) { gesture.move_to(place) }
}

pub fn cancel_gesture() { @gesture = none }

pub fn finish_gesture() {
  finished = @gesture.take() else return
  if finished.refusal is some(refusal) { toasts.show(wording.advice_on(refusal)) }
  commit(finished.after)
}

fn commit(changed: Drawing) {
  if changed == @drawing { return }
  @drawing = changed
  replay.play()
}
