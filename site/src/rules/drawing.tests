import ./ramp { line, peg }

test "erasing a ramp gives back just what it took" {
  var drawing = Drawing(20, [])
  drawing.add(line(0, 0, 3, 4))
  drawing.add(line(5, 5, 6, 6))
  expect (drawing.ink_used(), drawing.ink_left) == (7, 13)
  drawing.erase(0)
  expect drawing.ramps == [line(5, 5, 6, 6)] and drawing.ink_left == 18
}

test "the last drop can be used, and no more" {
  var drawing = Drawing(5, [])
  expect drawing.add(line(0, 0, 5, 1)) fails Refusal.out_of_ink
  drawing.add(line(0, 0, 5, 0))
  expect drawing.ink_left == 0
}

test "a ramp can't cover a hatch, or be paid for twice" {
  var drawing = Drawing(20, [peg(4, 2)])
  expect drawing.add(line(2, 2, 6, 2)) fails Refusal.blocks_hatch
  drawing.add(line(2, 3, 6, 3))
  expect drawing.add(line(6, 3, 2, 3)) fails Refusal.already_drawn
  expect drawing.ink_left == 16
}
