// A room on the workshop's shelf, with the work that's been done in it. As in an album, no score is
// kept: a best earns it again by passing a trial.
import json { Json }
import ./drawing { Drawing }
import ./laws { fault_in, is_lawful }
import ./level { Level }
import ./link { could_be_shared }
import ./ramp { Ramp }
import ./setup { Setup }
import ./trial { Trial }

pub type Origin = built | received
pub Origin is Json

// The shelf is in the order of `serial`. A room that's built here has no plan, and no best.
pub data Room { serial: u32, origin: Origin, level: Level, draft: List<Ramp>, best: List<Ramp>? }
pub Room is Json { is_saved = true }

// This is none if any part of the text is damaged.
pub fn Room.from_saved(text: Str) -> Room? {
  claim if result is some(found) {
    is_lawful(found.level, found.draft) and (found.origin == :built or could_be_shared(found.level))
  }

  room = json.decode_strict<Room>(text) catch _ { return none }
  if fault_in(room.level, room.draft) is not none { return none }
  is_sound = match room.origin {
    :built => room.level.plan.is_empty() and room.best is none
    :received => could_be_shared(room.level) and fault_in(room.level, room.best else []) is none
  }

  if is_sound { room } else { none }
}

pub fn Room.setup(self) -> Setup {
  Setup { level: @level, drawing: @level.drawing_of(@draft) else panic("a draft is lawful") }
}

pub fn Room.is_unplayed(self) -> Bool { @draft.is_empty() and @best is none }
pub fn Room.best_drawing(self) -> Drawing? { @level.drawing_of(try @best) }
pub fn Room.score(self) -> Int? { Trial(@level, try @best_drawing()).score() }

// Less is better.
pub fn Room.rank_among_twins(self) -> (Bool, Int, Bool) {
  if @score() is some(ink) { (false, ink, @draft.is_empty()) } else { (true, 0, @draft.is_empty()) }
}

pub fn Room.record(edit self, setup: Setup) {
  if @origin == :built { @level = setup.level }
  if @level == setup.level { @draft = setup.drawing.ramps }
}
