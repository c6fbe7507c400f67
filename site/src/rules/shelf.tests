import ./link { as_posted }
import ./ramp { Ramp, line }
import ./rule_helpers { room_a }

const at_par = line(9, 10, 15, 13)

// Keeps the ramps as a room's draft, and offers them as its best.
fn play(edit shelf: Shelf, id: Str, level: Level, ramps: [Ramp]) {
  drawing = level.drawing_of(ramps) else panic("those ramps can't be drawn")
  shelf.record(id, Setup { level, drawing })
  _ = shelf.keep_if_best(id, Trial(level, drawing))
}

// Room A as its author has it, and as a friend who has passed it does.
pub fn two_rooms() -> Shelf {
  var shelf = Shelf {}
  _ = shelf.add("mine", :built, room_a().level)
  _ = shelf.add("gift", :received, as_posted(room_a()))
  for (id, room) in shelf.in_order() { play(edit shelf, id, room.level, [at_par]) }
  shelf
}

pub fn room_of(shelf: Shelf, id: Str) -> Room { shelf.rooms.get(id) else panic("no such room") }

test "a shelf takes thirty rooms, and lists them as they came" {
  var shelf = Shelf {}
  for i in reverse 0..30 { expect shelf.add("{i}", :built, room_a().level) }
  expect not shelf.add("extra", :received, as_posted(room_a()))
  expect shelf.in_order().map(entry => entry.0) == List.filled_by(30, i => "{29 - i}")
}

test "a received room keeps its cheapest pass, and a built one keeps none" {
  var shelf = two_rooms()
  for ramps in [[line(8, 10, 16, 14)], [line(1, 9, 2, 9)]] {
    play(edit shelf, "gift", as_posted(room_a()), ramps)
    expect room_of(shelf, "gift").draft == ramps and room_of(shelf, "gift").score() == 7
  }

  expect room_of(shelf, "mine").draft == [at_par] and room_of(shelf, "mine").score() is none
}

test "a change is kept in a built room, but not in a received or a deleted one" {
  var shelf = two_rooms()
  changed = room_a([:bottle(9)])
  for id in ["mine", "gift", "gone"] { play(edit shelf, id, changed.level, changed.drawing.ramps) }
  expect room_of(shelf, "mine").setup() == changed and shelf.rooms.size == 2
  expect room_of(shelf, "gift") == room_of(two_rooms(), "gift")
}

test "a link finds its own room, and none with another bottle or drawing" {
  posted = as_posted(room_a())
  expect two_rooms().find_received(posted) == "gift"
  expect two_rooms().find_received(Level { ..posted, bottle: 9 }) is none
  expect two_rooms().find_received(Level { ..posted, plan: [at_par] }) is none
}

test "of any twins, a link finds the one with the lowest best, or else one with a drawing" {
  // These are drafts and bests, from the least to show to the most.
  (stray, dearer) = (line(1, 20, 3, 20), line(8, 10, 16, 14))
  ranked: List<(List<Ramp>, List<Ramp>?)> = [
    ([], none),
    ([stray], none),
    ([], [dearer]),
    ([stray], [dearer]),
    ([], [at_par]),
    ([stray], [at_par]),
  ]
  ranks: List<Int> = [each(0..6), each(0..6), each(0..6)]
  var shelf = two_rooms()
  gift = shelf.rooms.swap_remove("gift") else panic("no such room")
  for i, rank in ranks {
    shelf.rooms["{i}"] = Room { ..gift, draft: ranked[rank].0, best: ranked[rank].1 }
  }

  found = room_of(shelf, shelf.find_received(gift.level) else "")
  expect (found.draft, found.best) == ranked[ranks.max() else 0]
}

test "no seal's limit is above the bottle" {
  expect [30, 12, 9].map(ink => as_posted(room_a([:bottle(ink)])).silver_limit()) == [13, 12, 9]
}
