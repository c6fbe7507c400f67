// The level or room that's open, and the player's drawing for it.
//
// Every change goes through the same steps, in this order:
//
// 1. It's made, by `step_to`, `switch_to`, `adopt_saved_changes`, Undo, Redo or a Hold switch.
// 2. If it's this tab's own change to the setup, `save_and_settle` saves it.
// 3. `settle` awards any best, and then replays the deliveries.
//
// The functions of step 1 never call those of steps 2 and 3, so a change is replayed just once.
import storage
import extra/undo { History }
import widgets/toasts
import ../rules/ambassador { Ambassador }
import ../rules/dispatch { Dispatch }
import ../rules/drawing { Drawing }
import ../rules/entry { Entry, Figure, change_for }
import ../rules/geometry { Vector }
import ../rules/gesture { Gesture, Tool }
import ../rules/holds { Holds }
import ../rules/laws { Fault, fault_in }
import ../rules/room { Origin }
import ../rules/setup { Change, Setup }
import ../rules/trial { Trial }
import ../wording
import ./hints
import ./progress { Place }
import ./replay
import ./shelf_store
import ./viewpoint

pub var place = progress.last_place()
pub var setup = progress.draft_at(@place) else panic("the last place is always one that exists")
pub var history = History<Setup>.new()
pub var tool = Tool.draw
pub var gesture: Gesture? = none

var holds = Holds()

// Each place that isn't open, as the player left it.
var set_aside = Map<Place, (Setup, History<Setup>)>()

// This is none on one of the twelve levels.
pub live origin: Origin? = if @place is :room(id) {
  shelf_store.shelf.rooms.get(id)?.origin
} else {
  none
}

pub live is_building = @origin == :built

pub live drawing = @setup.drawing
pub live best = progress.best_at(@place)

// During a gesture, the page previews what letting go would do.
live shown = @gesture?.after else @setup
pub live level = @shown.level
pub live shown_drawing = @shown.drawing
pub live is_previewing = @shown != @setup

// The trial has every parcel's flight, and the page is given only those that are sent.
live trial = Trial(@level, @shown_drawing)
pub live dispatch = Dispatch(@trial, @holds)

live other_tabs = storage.watch(shelf_store.prefix, on.outside_change: catch_up())

// The drawing, and any preview of it, keep to the open level's own bottle and hatches.
tested claim @setup.level.drawing_of(@drawing.ramps) == @drawing
tested claim @level.drawing_of(@shown_drawing.ramps) == @shown_drawing

// A room is lawful after every change, and after every Undo.
tested claim if @is_building { fault_in(@setup.level, @drawing.ramps) is none }

// The player is always working on the drawing that's saved, so no save can replace unseen work.
tested claim @setup == progress.draft_at(@place)

// Only this room's guests are ever held, and never all of them.
tested claim @holds.guests.all(guest => @level.parcels.any(parcel => parcel.owner == guest))
tested claim @dispatch.sent_count() > 0

// A tab opens on its link's room, if it has one. Only then is any mail sent, so that the last place
// can't win a seal on the way.
pub fn start(linked: Place?) {
  if linked is some(room) { _ = switch_to(room) }
  settle()
}

pub fn open(chosen: Place) {
  if switch_to(chosen) { settle() }
}

pub live tools = Tool.all.filter(each_tool => @is_building or not each_tool.is_for_authors)

pub fn choose(chosen: Tool) {
  if @tools.has(chosen) { @tool = chosen }
}

pub fn begin_gesture(using: Tool, point: Vector) {
  @gesture = Gesture.begin(using, @setup, point, @is_building)
}

pub fn move_gesture(point: Vector) {
  if edit @gesture is some(gesture) { gesture.move_to(point) }
}

pub fn cancel_gesture() { @gesture = none }

pub fn finish_gesture() {
  finished = @gesture.take() else return
  if finished.fault is some(fault) { refuse(fault) }
  if finished.refusal is some(refusal) { toasts.show(wording.advice_on(refusal)) }
  commit(finished.after)
}

pub fn change_room(change: Change) {
  if not @is_building { return }
  changed = @setup.with_change(change) catch fault { return refuse(fault) }
  commit(changed)
}

pub fn enter_figure(figure: Figure, entry: Entry) {
  change = change_for(figure, entry) catch fault { return refuse(fault) }
  change_room(change)
}

fn refuse(fault: Fault) { toasts.show(wording.reason_for(fault)) }

pub fn clear() { redraw(@setup.level.blank_drawing()) }

pub fn restore_best() {
  if @best is some(best) { redraw(best) }
}

pub fn undo() {
  if @history.undo(edit @setup) { save_and_settle() }
}

pub fn redo() {
  if @history.redo(edit @setup) { save_and_settle() }
}

pub fn toggle_hold(guest: Ambassador) {
  if not @holds.toggle(guest, @setup.level.parcels) { return toasts.show(wording.last_parcel) }
  settle()
}

// Reads the shelf again, and follows what other tabs have done to it.
pub fn catch_up() {
  shelf_store.sync()
  follow_other_tabs()
}

// Their change isn't saved again, since they may have drawn more by now.
pub fn follow_other_tabs() {
  if adopt_saved_changes() { settle() }
}

// A deleted room's link brings it back under the same id, and it has to start afresh.
pub fn forget_deleted_rooms() {
  @set_aside.retain((left, _) => not progress.is_deleted(left))
  hints.forget_deleted_rooms()
}

fn redraw(changed: Drawing) { commit(Setup { level: @setup.level, drawing: changed }) }

fn commit(changed: Setup) {
  if step_to(changed) { save_and_settle() }
}

fn save_and_settle() {
  progress.save_draft(@place, @setup)

  // Saving may find that another tab has just deleted the room.
  _ = adopt_saved_changes()
  settle()
}

// Every change to the place, its setup or the holds ends here.
fn settle() {
  @gesture = none

  // Saving a best may find a newer draft, which could be a best too. So this goes round again only
  // if another tab has changed the open place since the last look.
  loop {
    @holds.fit_to(@setup.level.parcels)
    if not is_new_best() { break }
    progress.save_if_best(@place, @trial)
    if not adopt_saved_changes() { break }
  }

  replay.play()
}

// A drawing that was made with mail held may first pass after any change, and not just a stroke.
fn is_new_best() -> Bool {
  not @is_building and @dispatch.passes() and @trial.beats(@best?.ink_used())
}

// The three functions below only make a change, and return whether there was one to make.

// Another tab's change is a step like any other, so Undo takes back just that.
fn adopt_saved_changes() -> Bool {
  forget_deleted_rooms()
  if progress.draft_at(@place) is some(saved) { return step_to(saved) }
  toasts.show("That room is no longer on the shelf.")
  switch_to(:level(1))
}

fn switch_to(chosen: Place) -> Bool {
  if chosen == @place { return false }
  saved = progress.draft_at(chosen) else return false
  if progress.draft_at(@place) is not none { @set_aside[@place] = (@setup, @history) }
  @place = chosen
  (@setup, @history) = @set_aside.swap_remove(chosen) else (saved, History<Setup>.new())

  // Another tab may have changed it since it was set aside.
  _ = step_to(saved)
  @holds = Holds()
  @tool = :draw
  viewpoint.reset()
  progress.remember_place(chosen)
  true
}

fn step_to(changed: Setup) -> Bool {
  if changed == @setup { return false }
  @history.record(replace(edit @setup, changed))
  true
}
