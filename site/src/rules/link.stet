// A room as it travels in a link. Anyone can forge one, so a room is checked again as it arrives.
import codec
import ./ambassador { Ambassador }
import ./drawing { Ink }
import ./laws { fault_in, is_lawful }
import ./level { Level, Parcel, SpeedLimit }
import ./ramp { Coordinate, Peg, Ramp }
import ./setup { Setup }
import ./trial { Trial }

// A link's first byte, which a later layout would change.
const edition = 1

const header_size = 6
const parcel_size = 6
const line_size = 4

pub type Obstacle = drawing_fails | needs_no_ramps

// What keeps an author from sharing this room with this drawing.
pub fn obstacles_to_sharing(setup: Setup) -> List<Obstacle> {
  var found = List<Obstacle>()
  if not Trial(setup.level, setup.drawing).passes() { found.push(:drawing_fails) }
  if Trial(setup.level, setup.level.blank_drawing()).passes() { found.push(:needs_no_ramps) }
  found
}

// Whether the room is lawful, and is a puzzle that its plan solves.
pub fn could_be_shared(level: Level) -> Bool {
  claim if result { is_fair(level) }

  if fault_in(level, level.plan) is not none { return false }
  drawing = level.drawing_of(level.plan) else return false
  obstacles_to_sharing(Setup { level, drawing }).is_empty()
}

pub spec fn is_fair(level: Level) -> Bool {
  is_lawful(level, level.plan)
    and level.drawing_of(level.plan) is some(drawing)
    and Trial(level, drawing).score() == level.par()
    and not Trial(level, level.blank_drawing()).passes()
}

// The room as a friend gets it, with the author's drawing as its plan.
pub fn as_posted(setup: Setup) -> Level {
  Level { ..setup.level, memo: "", plan: setup.drawing.ramps }
}

// The contents of the room's link, or none if it can't be shared.
pub fn code_for(setup: Setup) -> Text? {
  level = as_posted(setup)
  if could_be_shared(level) { codec.hex(pack(level)) } else { none }
}

// This is none if the code can't be read, or holds anything that couldn't have been shared.
pub fn room_in(code: Str) -> Level? {
  // Whoever made the link, its room is lawful, can be passed at its par, and needs ramps.
  claim if result is some(level) { is_fair(level) }

  level = try unpack(try codec.from_hex(code))
  if could_be_shared(level) { level } else { none }
}

// Each figure takes a byte. Everything keeps its order and direction, which can settle a tie
// between two contacts. The header gives each part's size, so a link that's cut short is noticed.
fn pack(level: Level) -> List<u8> {
  (mail, girders, plan, title) = (level.parcels, level.girders, level.plan, level.title)
  header: List<Int> = [edition, level.bottle, mail.size, girders.size, plan.size, title.size]
  header.map(figure => u8(figure))
    + mail.flat_map(pack_parcel)
    + girders.flat_map(pack_line)
    + plan.flat_map(pack_line)
    + title.bytes
}

fn pack_parcel(parcel: Parcel) -> List<u8> {
  (hatch, tray) = (parcel.hatch, parcel.tray)
  [u8(Int(parcel.owner)), u8(parcel.limit), u8(hatch.x), u8(hatch.y), u8(tray.x), u8(tray.y)]
}

fn pack_line(line: Ramp) -> List<u8> {
  [u8(line.from.x), u8(line.from.y), u8(line.to.x), u8(line.to.y)]
}

fn unpack(bytes: [u8]) -> Level? {
  if bytes.size < header_size or bytes[0] != edition { return none }
  girders_at = header_size + parcel_size * Int(bytes[2])
  plan_at = girders_at + line_size * Int(bytes[3])
  title_at = plan_at + line_size * Int(bytes[4])
  if bytes.size != title_at + Int(bytes[5]) { return none }

  parcels = try unpack_each(bytes[header_size..girders_at], parcel_size, unpack_parcel)
  if parcels.is_empty() { return none }
  Level {
    title: try bytes[title_at..].utf8(),
    memo: "",
    parcels,
    girders: try unpack_each(bytes[girders_at..plan_at], line_size, unpack_line),
    bottle: try Ink.of(bytes[1]),
    plan: try unpack_each(bytes[plan_at..title_at], line_size, unpack_line),
  }
}

fn unpack_each<T>(bytes: [u8], size: Int, unpack_one: pure fn([u8]) -> T?) -> List<T>? {
  var items = List<T>()
  for chunk in bytes.chunks(size) { items.push(try unpack_one(chunk)) }
  items
}

fn unpack_parcel(bytes: [u8]) -> Parcel? {
  Parcel {
    owner: try Ambassador.all.get(bytes[0]),
    limit: try SpeedLimit.of(bytes[1]),
    hatch: try unpack_peg(bytes[2], bytes[3]),
    tray: try unpack_peg(bytes[4], bytes[5]),
  }
}

fn unpack_line(bytes: [u8]) -> Ramp? {
  Ramp.between(try unpack_peg(bytes[0], bytes[1]), try unpack_peg(bytes[2], bytes[3]))
}

fn unpack_peg(x: u8, y: u8) -> Peg? { Peg { x: try Coordinate.of(x), y: try Coordinate.of(y) } }
