import ./levels { LevelNumber, level_at, level_count }
import ./ramp { line, peg }
import ./rule_helpers { copy_of, room_a }
import ./setup { Change }

fn shared(setup: Setup) -> Text { code_for(setup) else panic("that room can't be shared") }

// Room A's code, with a change that Share was never asked about.
pub fn forged(change: fn(edit Level)) -> Text {
  var level = as_posted(room_a())
  change(edit level)
  codec.hex(pack(level))
}

// This was worked out by hand. Links that have been sent have to go on opening.
test "room A's link keeps its layout" {
  header_and_guests = "011e02000117" + "000f0a051618" + "010e0e130200"
  code = header_and_guests + "080a100e" + codec.hex("Two Sides to Everything")
  expect code_for(room_a()) == code
  expect room_in(code) == Level { ..level_at(1), memo: "", plan: [line(8, 10, 16, 14)] }
}

test "each level can be shared once its plan is drawn in a copy, and arrives as that level" {
  number = each(1..=level_count)
  expect obstacles_to_sharing(copy_of(number, [])) == [:drawing_fails]
  expect room_in(shared(copy_of(number, level_at(number).plan)))
    == Level { ..level_at(number), memo: "" }
}

test "a room that needs no ramps can't be shared, whatever is drawn in it" {
  girder = Change.girders([line(9, 10, 15, 13)])
  for ramps in [List<Ramp>(), [line(1, 20, 3, 20)]] {
    setup = copy_of(1, ramps).with_change(girder)
    expect obstacles_to_sharing(setup) == [:needs_no_ramps] and code_for(setup) is none
    expect room_in(codec.hex(pack(as_posted(setup)))) is none
  }

  expect obstacles_to_sharing(copy_of(1, [line(8, 8, 12, 8)]).with_change(girder))
    == [:drawing_fails, :needs_no_ramps]
}

test "a link that's cut short anywhere, or has more on its end, is refused" {
  code = shared(room_a())
  for size in 0..code.size { expect room_in(code[..size]) is none }
  expect room_in(code + "20") is none
}

test "a forged link is refused" {
  expect room_in(forged(it => it.bottle = 9)) is not none
  for code in [
    forged(it => it.parcels[0].limit = 10),
    forged(it => it.parcels[0].limit = 31),
    forged(it => it.bottle = 8),
    forged(it => it.bottle = 61),
    forged(it => it.parcels[0].hatch = peg(22, 23)),
    forged(it => it.parcels[1].owner = :plumb),
    forged(it => it.parcels = it.parcels[..1]),
    forged(it => it.plan = []),
    forged(it => it.plan = it.plan + it.plan),
    forged(it => it.girders = List.filled_by(13, i => line(0, 5 + i, 1, 5 + i))),
    forged(it => it.title = " "),
  ] {
    expect room_in(code) is none
  }
}

test "with any byte changed, a link is refused or is just what Share gives for another room" (
  position: u8,
  byte: u8,
) {
  var bytes = pack(as_posted(room_a()))
  at = Int(position) % bytes.size
  bytes[at] = if byte < 200 { byte % 32 } else { byte }
  level = room_in(codec.hex(bytes)) else return
  drawing = level.drawing_of(level.plan) else panic("its plan can't be drawn")
  expect code_for(Setup { level, drawing }) == codec.hex(bytes)
}

test "any room that can be built is read back as it was written" (
  number: LevelNumber,
  changes: List<Change>,
) {
  var setup = copy_of(number, level_at(number).plan)
  for change in changes {
    setup = setup.with_change(change) catch _ { continue }
  }

  expect unpack(pack(as_posted(setup))) == as_posted(setup)
}

test "the fullest room takes under half of a link's 2,000 characters" {
  fullest = Level {
    ..level_at(12),
    title: "📮".repeat(40),
    memo: "",
    girders: List.filled_by(12, i => line(0, i, 1, i)),
    bottle: 60,
    plan: List.filled_by(60, i => line(23 + i % 2, i / 3, 23 + i % 2, i / 3 + 1)),
  }

  expect codec.hex(pack(fullest)).size == 956 and unpack(pack(fullest)) == fullest
}
