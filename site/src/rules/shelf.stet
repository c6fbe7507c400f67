// The workshop's rooms. As in an album, no score is kept: a best earns it again by passing a trial.
import json { Json }
import ./drawing { Drawing }
import ./laws { fault_in, is_lawful }
import ./level { Level }
import ./link { could_be_shared }
import ./ramp { Ramp }
import ./setup { Setup }
import ./trial { Trial }

pub const shelf_size = 30

pub type Origin = built | received
pub Origin is Json

// The shelf is in the order of `serial`. A room that's built here has no plan, and no best.
pub data Room { serial: u32, origin: Origin, level: Level, draft: List<Ramp>, best: List<Ramp>? }
pub Room is Json { is_saved = true }

// This is none if any part of the text is damaged.
pub fn Room.from_saved(text: Str) -> Room? {
  claim if result is some(found) {
    is_lawful(found.level, found.draft) and (found.origin == :built or could_be_shared(found.level))
  }

  room = json.decode_strict<Room>(text) catch _ { return none }
  if fault_in(room.level, room.draft) is not none { return none }
  is_sound = match room.origin {
    :built => room.level.plan.is_empty() and room.best is none
    :received => could_be_shared(room.level) and fault_in(room.level, room.best else []) is none
  }

  if is_sound { room } else { none }
}

pub fn Room.setup(self) -> Setup {
  Setup { level: @level, drawing: @level.drawing_of(@draft) else panic("a draft is lawful") }
}

pub fn Room.is_unplayed(self) -> Bool { @draft.is_empty() and @best is none }
pub fn Room.best_drawing(self) -> Drawing? { @level.drawing_of(try @best) }
pub fn Room.score(self) -> Int? { Trial(@level, try @best_drawing()).score() }

// Less is better.
fn Room.rank_among_twins(self) -> (Bool, Int, Bool) {
  if @score() is some(ink) { (false, ink, @draft.is_empty()) } else { (true, 0, @draft.is_empty()) }
}

fn Room.record(edit self, setup: Setup) {
  if @origin == :built { @level = setup.level }
  if @level == setup.level { @draft = setup.drawing.ramps }
}

// A deleted room's id is used again only if its link is opened again.
pub data Shelf { rooms: Map<Text, Room> = Map() }

pub fn Shelf.in_order(self) -> List<(Text, Room)> {
  @rooms.map((id, room) => (id, room)).sorted_by(((id, room)) => (room.serial, id))
}

spec fn has_more_to_show(room: Room, other: Room) -> Bool {
  match (room.score(), other.score()) {
    (some(_), none) => true
    (some(ink), some(others)) if ink != others => ink < others
    (none, some(_)) => false
    else => room.draft != [] and other.draft == []
  }
}

// The id of the room that came in the same link as this one, if it's been shelved.
pub fn Shelf.find_received(self, level: Level) -> Text? {
  claim if result is some(id) {
    @rooms.get(id) is some(room) and room.origin == :received and room.level == level
  } else {
    every _, room in @rooms { room.origin == :built or room.level != level }
  }

  // An old shelf may have twins. A link never hides a better best, or else a drawing, in the other.
  claim if result is some(id) and @rooms.get(id) is some(found) {
    every _, twin in @rooms {
      twin.origin == :built or twin.level != level or not has_more_to_show(twin, found)
    }
  }

  twins = @in_order().filter(((_, room)) => room.origin == :received and room.level == level)
  twins.min_by(((_, room)) => room.rank_among_twins())?.0
}

// Shelves a blank room. Returns false if the shelf is full.
pub fn Shelf.add(edit self, id: Str, origin: Origin, level: Level) -> Bool {
  require not @rooms.has(id)
  claim result == (old @rooms.size < 30)
  claim if result {
    @rooms.get(id) is some(room) and room.level == level and room.draft == [] and room.best is none
  } else {
    identical(self, old self)
  }

  claim every other: Text { other == id or @rooms.get(other) == (old @rooms).get(other) }

  if @rooms.size >= shelf_size { return false }
  latest = @rooms.values().map(room => room.serial).max() else 0
  @rooms[id] = Room {
    serial: latest.checked_add(1) else latest,
    origin,
    level,
    draft: [],
    best: none,
  }

  true
}

// Keeps what's been done in a room, unless it has been deleted.
pub fn Shelf.record(edit self, id: Str, setup: Setup) {
  // Working in one room never costs the player anything in another.
  claim every other: Text { other == id or @rooms.get(other) == (old @rooms).get(other) }
  claim @rooms.has(id) == (old @rooms).has(id)

  // A friend's room can't be edited, and keeping a draft wins no seal.
  claim if (old @rooms).get(id) is some(earlier) and @rooms.get(id) is some(room) {
    room.origin == earlier.origin
      and room.best == earlier.best
      and (if room.origin == :received { room.level == earlier.level })
  }

  if edit @rooms.get(id) is some(room) { room.record(setup) }
}

// Returns true if the trial has become the room's best.
pub fn Shelf.keep_if_best(edit self, id: Str, trial: Trial) -> Bool {
  claim every other: Text { other == id or @rooms.get(other) == (old @rooms).get(other) }

  // An author wins no seal, and a best costs nobody their draft or their layout.
  claim if result {
    (old @rooms).get(id) is some(earlier)
      and earlier.origin == :received
      and @rooms.get(id) == Room { ..earlier, best: trial.drawing.ramps }
  } else {
    identical(self, old self)
  }

  edit room = @rooms.get(id) else return false
  if room.origin == :built or room.level != trial.level { return false }
  if not trial.beats(room.score()) { return false }
  room.best = trial.drawing.ramps
  true
}
