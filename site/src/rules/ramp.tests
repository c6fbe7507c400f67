test "a ramp costs its length, rounded up" {
  expect line(3, 3, 4, 3).cost() == 1
  expect line(3, 3, 4, 4).cost() == 2
  expect line(0, 0, 3, 4).cost() == 5
  expect line(5, 1, 0, 0).cost() == 6
  expect line(0, 24, 24, 0).cost() == 34
}

test "a ramp crowds the pegs that are less than a square away" {
  expect line(2, 2, 6, 2).crowds(peg(4, 2))
  expect line(2, 2, 6, 2).crowds(peg(6, 2))
  expect line(2, 2, 6, 6).crowds(peg(4, 3))
  expect not line(2, 2, 6, 2).crowds(peg(4, 3))
  expect not line(2, 2, 6, 2).crowds(peg(7, 2))
}

test "it makes no difference which end is drawn first" (ramp: Ramp, spot: Peg) {
  reversed = Ramp { from: ramp.to, to: ramp.from }
  expect reversed.is_same_as(ramp)
  expect reversed.cost() == ramp.cost()
  expect reversed.crowds(spot) == ramp.crowds(spot)
}

test "ramps that share just one end aren't the same" {
  other = each(line(2, 2, 9, 9), line(9, 9, 2, 2), line(6, 2, 9, 9), line(9, 9, 6, 2))
  expect not line(2, 2, 6, 2).is_same_as(other)
}
