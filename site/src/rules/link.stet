// A room as it travels in a link. Anyone can forge one, so a room is checked again as it arrives.
import codec
import ./ambassador { Ambassador }
import ./drawing { Drawing, Ink }
import ./laws { fault_in, is_lawful }
import ./level { Level, Parcel, SpeedLimit }
import ./ramp { Coordinate, Peg, Ramp }
import ./setup { Setup }
import ./trial { Trial }

// A link's first byte, which a later layout would change.
const edition = 1

const header_size = 6
const parcel_size = 6
const line_size = 4

pub type Obstacle = drawing_fails | needs_no_ramps

// What keeps an author from sharing this room with this drawing.
pub fn obstacles_to_sharing(setup: Setup) -> List<Obstacle> {
  var found = List<Obstacle>()
  if not Trial(setup.level, setup.drawing).passes() { found.push(:drawing_fails) }
  if Trial(setup.level, setup.level.blank_drawing()).passes() { found.push(:needs_no_ramps) }
  found
}

// Whether the room is lawful, and is a puzzle that its plan solves.
pub fn could_be_shared(level: Level) -> Bool {
  claim result
    == (is_lawful(level, level.plan)
      and level.drawing_of(level.plan) is some(planned)
      and Trial(level, planned).passes()
      and not Trial(level, level.blank_drawing()).passes())

  if fault_in(level, level.plan) is not none { return false }
  drawing = level.drawing_of(level.plan) else return false
  obstacles_to_sharing(Setup { level, drawing }).is_empty()
}

// The room as a friend gets it, with the author's drawing as its plan.
pub fn as_posted(setup: Setup) -> Level {
  Level { ..setup.level, memo: "", plan: setup.drawing.ramps }
}

// The contents of the room's link, or none if it can't be shared.
pub fn code_for(setup: Setup) -> Text? {
  claim (result is not none) == could_be_shared(as_posted(setup))

  // This leaves over 1,000 of a link's 2,000 characters for the site's address.
  claim if result is some(code) { code.size <= 956 }

  level = as_posted(setup)
  if could_be_shared(level) { spelling_of(level) } else { none }
}

// The same for a room wherever it's worked out, even from a link whose letters have changed case.
pub fn spelling_of(level: Level) -> Text { codec.hex(pack(level)) }

// This is none if the code can't be read, or holds anything that couldn't have been shared.
pub fn room_in(code: Str) -> Level? {
  // Whoever made the link, its room is lawful, can be passed at its par, and needs ramps.
  claim if result is some(level) {
    is_lawful(level, level.plan)
      and level.drawing_of(level.plan) is some(planned)
      and Trial(level, planned).score() == level.par()
      and not Trial(level, level.blank_drawing()).passes()
  }

  level = try unpack(try codec.from_hex(code))
  if could_be_shared(level) { level } else { none }
}

// A friend gets the very room that was shared, with the author's ramps as its plan.
pub proof fn a_shared_room_arrives(setup: Setup) {
  claim if code_for(setup) returns some(code) and room_in(code) returns arrived {
    arrived == as_posted(setup)
  }
}

// The same ramps fly alike for the author and for the friend.
pub proof fn a_shared_room_plays_alike(setup: Setup, drawing: Drawing) {
  claim if Trial(setup.level, drawing) returns authors
      and Trial(as_posted(setup), drawing) returns friends {
    identical(authors.flights, friends.flights)
  }
}

// The layout, in which each figure takes a byte. Everything keeps its order and direction. The
// header has each part's size, so a link that's cut short can't be read.
spec fn holds_room(bytes: [u8], level: Level) -> Bool {
  girders_at = 6 + 6 * level.parcels.size
  plan_at = girders_at + 4 * level.girders.size
  title_at = plan_at + 4 * level.plan.size
  bytes.size == title_at + level.title.size
    and bytes[0] == 1
    and bytes[1] == level.bottle
    and bytes[2] == level.parcels.size
    and bytes[3] == level.girders.size
    and bytes[4] == level.plan.size
    and bytes[5] == level.title.size
    and holds_parcels(bytes[6..girders_at], level.parcels)
    and holds_lines(bytes[girders_at..plan_at], level.girders)
    and holds_lines(bytes[plan_at..title_at], level.plan)
    and bytes[title_at..] == level.title.bytes
}

spec fn holds_parcels(bytes: [u8], parcels: [Parcel]) -> Bool {
  bytes.size == 6 * parcels.size
    and (every i, parcel in parcels {
      bytes[6 * i] == Int(parcel.owner)
        and bytes[6 * i + 1] == parcel.limit
        and holds_peg(bytes, 6 * i + 2, parcel.hatch)
        and holds_peg(bytes, 6 * i + 4, parcel.tray)
    })
}

spec fn holds_lines(bytes: [u8], lines: [Ramp]) -> Bool {
  bytes.size == 4 * lines.size
    and (every i, line in lines {
      holds_peg(bytes, 4 * i, line.from) and holds_peg(bytes, 4 * i + 2, line.to)
    })
}

spec fn holds_peg(bytes: [u8], at: Int, spot: Peg) -> Bool {
  bytes[at] == spot.x and bytes[at + 1] == spot.y
}

fn pack(level: Level) -> List<u8> {
  claim holds_room(result, level)

  (mail, girders, plan, title) = (level.parcels, level.girders, level.plan, level.title)
  header: List<u8> = [
    edition,
    u8(level.bottle),
    u8(mail.size),
    u8(girders.size),
    u8(plan.size),
    u8(title.size),
  ]
  header + pack_parcels(mail) + pack_lines(girders) + pack_lines(plan) + title.bytes
}

fn pack_parcels(parcels: [Parcel]) -> List<u8> {
  claim holds_parcels(result, parcels)

  var bytes = List<u8>()
  for i, parcel in parcels {
    // The bytes so far hold just the parcels so far.
    invariant holds_parcels(bytes, parcels[..i])

    (hatch, tray) = (parcel.hatch, parcel.tray)
    bytes.extend([
      u8(Int(parcel.owner)),
      u8(parcel.limit),
      u8(hatch.x),
      u8(hatch.y),
      u8(tray.x),
      u8(tray.y),
    ])
  }

  bytes
}

fn pack_lines(lines: [Ramp]) -> List<u8> {
  claim holds_lines(result, lines)

  var bytes = List<u8>()
  for i, line in lines {
    invariant holds_lines(bytes, lines[..i])

    bytes.extend([u8(line.from.x), u8(line.from.y), u8(line.to.x), u8(line.to.y)])
  }

  bytes
}

fn unpack(bytes: [u8]) -> Level? {
  claim every level: Level {
    if holds_room(bytes, level) and level.memo == "" { result == level }
  }

  if bytes.size < header_size or bytes[0] != edition { return none }
  girders_at = header_size + parcel_size * Int(bytes[2])
  plan_at = girders_at + line_size * Int(bytes[3])
  title_at = plan_at + line_size * Int(bytes[4])
  if bytes.size != title_at + Int(bytes[5]) { return none }

  parcels = try unpack_parcels(bytes[header_size..girders_at])
  if parcels.is_empty() { return none }
  Level {
    title: try bytes[title_at..].utf8(),
    memo: "",
    parcels,
    girders: try unpack_lines(bytes[girders_at..plan_at]),
    bottle: try Ink.of(bytes[1]),
    plan: try unpack_lines(bytes[plan_at..title_at]),
  }
}

fn unpack_parcels(bytes: [u8]) -> List<Parcel>? {
  claim every packed: List<Parcel> {
    if holds_parcels(bytes, packed) { result == packed }
  }

  var parcels = List<Parcel>()
  for i in 0..bytes.size / parcel_size {
    // Whatever parcels were packed, the first of them are what's been read.
    invariant every packed: List<Parcel> {
      if holds_parcels(bytes, packed) { parcels == packed[..i] }
    }

    at = parcel_size * i
    parcels.push(Parcel {
      owner: try Ambassador.all.get(bytes[at]),
      limit: try SpeedLimit.of(bytes[at + 1]),
      hatch: try peg_at(bytes, at + 2),
      tray: try peg_at(bytes, at + 4),
    })
  }

  parcels
}

fn unpack_lines(bytes: [u8]) -> List<Ramp>? {
  claim every packed: List<Ramp> {
    if holds_lines(bytes, packed) { result == packed }
  }

  var lines = List<Ramp>()
  for i in 0..bytes.size / line_size {
    // Whatever lines were packed, the first of them are what's been read.
    invariant every packed: List<Ramp> {
      if holds_lines(bytes, packed) { lines == packed[..i] }
    }

    at = line_size * i
    lines.push(try Ramp.between(try peg_at(bytes, at), try peg_at(bytes, at + 2)))
  }

  lines
}

fn peg_at(bytes: [u8], at: Int) -> Peg? {
  Peg { x: try Coordinate.of(bytes[at]), y: try Coordinate.of(bytes[at + 1]) }
}
