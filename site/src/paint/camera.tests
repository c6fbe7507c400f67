test "the bottom of an ambassador's view is the way that their parcel falls" (viewer: Ambassador) {
  toward_bottom = Camera.of(viewer).point_at(0.5, 1.0) - middle
  expect (toward_bottom.normalize_or_zero() - viewer.down()).length() < 1e-9
}

test "the plain view shows the room and its frame" {
  expect Camera {}.point_at(0.0, 1.0) == vector(-1.0, 25.0)
}
