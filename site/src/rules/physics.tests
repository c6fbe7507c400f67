// These parcels are weightless, which keeps the figures easy to work out by hand.
fn drifting(x: F64, y: F64, velocity: Vector) -> Body {
  Body { position: vector(x, y), velocity, gravity: vector(0.0, 0.0), bounce: 0.5 }
}

fn floor(material: Material = :slick) -> Surface {
  Surface { segment: Segment { from: vector(0.0, 10.0), to: vector(10.0, 10.0) }, material }
}

const wall = Surface {
  segment: Segment { from: vector(10.0, 0.0), to: vector(10.0, 10.0) },
  material: :slick,
}

fn is_at(found: Vector, x: F64, y: F64) -> Bool { (found - vector(x, y)).length() < 1e-9 }

test "a parcel touches a line when its middle is 0.82 meters away, and is put back there" {
  var clear = drifting(5.0, 9.12, vector(0.0, 6.0))
  var touching = drifting(5.0, 9.14, vector(0.0, 6.0))
  expect clear.advance([floor()]) is none and is_at(clear.position, 5.0, 9.17)
  expect touching.advance([floor()]) is some(impact) and is_at(impact.spot, 5.0, 10.0)
  expect is_at(touching.position, 5.0, 9.18)
}

test "the material sets the slide and the bounce, but never softens the impact" {
  (material, slide, bounce) =
    each((Material.slick, 7.82, 3.0), (Material.carpet, 4.4, 3.0), (Material.felt, 2.6, 0.0))
  var body = drifting(5.0, 9.18, vector(8.0, 6.0))
  expect body.advance([floor(material: material)]) is some(impact)
    and impact.speed.is_near(6.0, 1e-9)
  expect is_at(body.velocity, slide, -bounce)
}

test "a parcel that's already leaving a line takes no knock from it" {
  var body = drifting(5.0, 9.3, vector(0.0, -6.0))
  expect body.advance([floor()]) is none and is_at(body.velocity, 0.0, -6.0)
}

test "a knock on the tip of a line is measured toward that tip" {
  // The tick takes it to 0.64 meters left of the tip, and 0.48 above it.
  var body = drifting(-0.74, 9.52, vector(12.0, 0.0))
  expect body.advance([floor()]) is some(impact) and impact.speed.is_near(9.6, 1e-9)
}

test "in a corner, the harder knock counts whether it comes first or second" {
  // It sinks 0.02 meters into the wall, and either 0.015 or 0.025 into the floor.
  var body = drifting(9.1, each(9.17, 9.18), vector(12.0, 3.0))
  corner = each([floor(), wall], [wall, floor()])
  expect body.advance(corner) is some(impact) and impact.speed.is_near(12.0, 0.1)
  expect is_at(body.position, 9.18, 9.18)
}
