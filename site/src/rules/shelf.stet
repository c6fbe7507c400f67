// The workshop's rooms, each under its own id.
import ./level { Level }
import ./room { Origin, Room }
import ./setup { Setup }
import ./trial { Trial }

pub const shelf_size = 30

// A deleted room's id is used again only if its link is opened again.
pub data Shelf { rooms: Map<Text, Room> = Map() }

pub fn Shelf.in_order(self) -> List<(Text, Room)> {
  @rooms.map((id, room) => (id, room)).sorted_by(((id, room)) => (room.serial, id))
}

spec fn has_more_to_show(room: Room, other: Room) -> Bool {
  match (room.score(), other.score()) {
    (some(_), none) => true
    (some(ink), some(others)) if ink != others => ink < others
    (none, some(_)) => false
    else => room.draft != [] and other.draft == []
  }
}

// The id of the room that came in the same link as this one, if it's been shelved.
pub fn Shelf.find_received(self, level: Level) -> Text? {
  claim if result is some(id) {
    @rooms.get(id) is some(room) and room.origin == :received and room.level == level
  } else {
    every _, room in @rooms { room.origin == :built or room.level != level }
  }

  // An old shelf may have twins. A link never hides a better best, or else a drawing, in the other.
  claim if result is some(id) and @rooms.get(id) is some(found) {
    every _, twin in @rooms {
      twin.origin == :built or twin.level != level or not has_more_to_show(twin, found)
    }
  }

  twins = @in_order().filter(((_, room)) => room.origin == :received and room.level == level)
  twins.min_by(((_, room)) => room.rank_among_twins())?.0
}

// Shelves a blank room. Returns false if the shelf is full.
pub fn Shelf.add(edit self, id: Str, origin: Origin, level: Level) -> Bool {
  require not @rooms.has(id)
  claim result == (old @rooms.size < 30)
  claim if result {
    @rooms.get(id) is some(room) and room.level == level and room.draft == [] and room.best is none
  } else {
    identical(self, old self)
  }

  claim every other: Text { other == id or @rooms.get(other) == (old @rooms).get(other) }

  if @rooms.size >= shelf_size { return false }
  latest = @rooms.values().map(room => room.serial).max() else 0
  @rooms[id] = Room {
    serial: latest.checked_add(1) else latest,
    origin,
    level,
    draft: [],
    best: none,
  }

  true
}

// Keeps what's been done in a room, unless it has been deleted.
pub fn Shelf.record(edit self, id: Str, setup: Setup) {
  // Working in one room never costs the player anything in another.
  claim every other: Text { other == id or @rooms.get(other) == (old @rooms).get(other) }
  claim @rooms.has(id) == (old @rooms).has(id)

  // A friend's room can't be edited, and keeping a draft wins no seal.
  claim if (old @rooms).get(id) is some(earlier) and @rooms.get(id) is some(room) {
    room.origin == earlier.origin
      and room.best == earlier.best
      and (if room.origin == :received { room.level == earlier.level })
  }

  if edit @rooms.get(id) is some(room) { room.record(setup) }
}

// Returns true if the trial has become the room's best.
pub fn Shelf.keep_if_best(edit self, id: Str, trial: Trial) -> Bool {
  claim every other: Text { other == id or @rooms.get(other) == (old @rooms).get(other) }

  // An author wins no seal, and a best costs nobody their draft or their layout.
  claim if result {
    (old @rooms).get(id) is some(earlier)
      and earlier.origin == :received
      and @rooms.get(id) == Room { ..earlier, best: trial.drawing.ramps }
  } else {
    identical(self, old self)
  }

  edit room = @rooms.get(id) else return false
  if room.origin == :built or room.level != trial.level { return false }
  if not trial.beats(room.score()) { return false }
  room.best = trial.drawing.ramps
  true
}
