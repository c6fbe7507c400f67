import ./levels { level_at, level_count }
import ./ramp { line, peg }

const chute = line(8, 10, 16, 14)

fn fault_after(change: fn(edit Level)) -> Fault? {
  var level = level_at(1)
  change(edit level)
  fault_in(level, [chute])
}

test "each of the twelve levels is lawful, with its plan drawn in it" {
  level = level_at(each(1..=level_count))
  expect fault_in(level, level.plan) is none
}

test "a hatch keeps clear of ramps, walls, trays and other hatches" {
  cases: List<(Peg, Fault?)> = [
    (peg(10, 10), :hatch_near_ramp),
    (peg(0, 5), :hatch_near_wall),
    (peg(5, 24), :hatch_near_wall),
    (peg(22, 22), :hatch_near_tray),
    (peg(22, 23), :hatch_near_tray),
    (peg(2, 1), :hatch_near_tray),
    (peg(15, 18), :hatch_near_hatch),
    (peg(10, 9), none),
    (peg(1, 5), none),
    (peg(22, 21), none),
    (peg(16, 19), none),
  ]
  for (spot, fault) in cases {
    expect fault_after(it => it.parcels[0].hatch = spot) == fault
  }
}

test "a tray may touch a wall, but not another tray" {
  expect fault_after(it => it.parcels[0].tray = peg(23, 24)) == :tray_outside
  expect fault_after(it => it.parcels[1].tray = peg(22, 20)) == :trays_touch
  expect fault_after(it => it.parcels[1].tray = peg(22, 19)) is none
  expect fault_after(it => it.parcels[1].tray = peg(10, 4)) == :hatch_near_tray
}

test "a slanted tray's corners stay in the room" {
  for (x, y, is_allowed) in [(22, 2, true), (23, 2, false), (21, 1, false)] {
    var level = level_at(6)
    level.parcels[1].tray = peg(x, y)
    expect fault_in(level, []) == (if is_allowed { none } else { some(Fault.tray_outside) })
  }
}

test "there are up to twelve different girders, which keep clear of the hatches" {
  expect fault_after(it => it.girders = [line(9, 5, 11, 5)]) == :hatch_near_girder
  expect fault_after(it => it.girders = [line(9, 6, 11, 6), chute]) is none
  expect fault_after(it => it.girders = [line(1, 2, 3, 4), line(3, 4, 1, 2)]) == :repeated_girder
  expect fault_after(it => it.girders = List.filled_by(12, i => line(0, i, 1, i))) is none
  expect fault_after(it => it.girders = List.filled_by(13, i => line(0, i, 1, i)))
    == :too_many_girders
}

test "a title is one line of 1 to 40 characters, however many bytes they take" {
  for title in ["x", " x ", "é".repeat(40), "📮".repeat(40)] {
    expect fault_after(it => it.title = title) is none
  }

  for title in ["", " \u{a0}\u{200b}", "x".repeat(41), "two\nlines"] {
    expect fault_after(it => it.title = title) == :bad_title
  }
}

test "the bottle holds the ink that's drawn, and at most 60" {
  expect fault_after(it => it.bottle = 8) == :bottle_below_ink
  expect fault_after(it => it.bottle = each(9, 60)) is none
  expect fault_after(it => it.bottle = each(0, 61)) == :bad_bottle
}

test "the guests are two or more, all different, with labels of up to 30" {
  expect fault_after(it => it.parcels = it.parcels[..1]) == :too_few_guests
  expect fault_after(it => it.parcels[1].owner = :plumb) == :repeated_guest
  expect fault_after(it => it.parcels[1].limit = 31) == :bad_label
  expect fault_after(it => it.parcels[1].limit = 30) is none
}
