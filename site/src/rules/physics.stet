// How a round parcel falls, bounces and slides. It uses a fixed tick, and nothing beyond arithmetic
// and square roots, so a drawing does the same thing in every browser and at every frame rate.
import ./geometry { Segment, Vector, vector }
import ./level { parcel_radius }

pub const ticks_per_second = 120
pub const line_thickness = 0.24

const tick_seconds = 1.0 / F64(ticks_per_second)

// How near a parcel's middle can come to a line.
const reach = parcel_radius + line_thickness / 2.0

// The margin keeps rounding from finding a surface that the parcel has just been pushed out of.
const contact_distance = reach - 1e-9

// In a corner, being pushed out of one surface can push a parcel into the other.
const max_contacts_per_tick = 6

// A touch that's slower than this is a parcel resting or sliding, so it doesn't bounce.
pub const softest_knock = 1.0

// `grip` is the coefficient of friction, and `spring` scales the parcel's own bounce.
pub table Material | grip: F64 | spring: F64 {
  slick            | 0.03      | 1.0
  carpet           | 0.6       | 1.0
  felt             | 0.9       | 0.0
}

pub data Surface { segment: Segment, material: Material }
pub data Impact { spot: Vector, speed: F64 }

pub data Body {
  position: Vector,
  velocity: Vector = vector(0.0, 0.0),
  gravity: Vector,
  bounce: F64,
}

// Moves on by one tick, and returns the hardest impact in it.
pub fn Body.advance(edit self, surfaces: [Surface]) -> Impact? {
  // No impact is hidden behind a softer one, and none is made up.
  claim every Body.rebound(_, _) returned impact { not (impact.speed > (result?.speed else 0.0)) }
  claim if result is some(reported) {
    reported.speed > 0.0
      and (any Body.rebound(_, _) returned impact { identical(impact, reported) })
  }

  // It looks at all of the surfaces, and rebounds from just those that it finds.
  claim deepest_contact called
  claim before deepest_contact(_, searched) { identical(searched, surfaces) }
  claim after deepest_contact(_, _) returned some(_) { Body.rebound called }
  claim before Body.rebound(_, surface) {
    last deepest_contact returned some(index) and identical(surface, surfaces[index])
  }

  @velocity += @gravity * tick_seconds
  @position += @velocity * tick_seconds

  var hardest: Impact? = none
  for _ in 0..max_contacts_per_tick {
    index = deepest_contact(@position, surfaces) else break
    impact = @rebound(surfaces[index])
    if impact.speed > (hardest?.speed else 0.0) { hardest = impact }
  }

  hardest
}

// Taking the deepest first lets a parcel slide over the joint between two ramps without tripping.
fn deepest_contact(position: Vector, surfaces: [Surface]) -> Int? {
  // It overlooks no surface that the parcel has run into, and finds none that it hasn't.
  claim (result is none)
    == not (any surface in surfaces { surface.segment.distance_to(position) < contact_distance })
  claim if result is some(found) {
    least = surfaces[found].segment.distance_to(position)
    least < contact_distance
      and not (any surface in surfaces { surface.segment.distance_to(position) < least })
  }

  var deepest: Int? = none, least_distance = contact_distance
  for index, surface in surfaces {
    invariant if deepest is some(found) {
      0 <= found < index
        and least_distance < contact_distance
        and identical(least_distance, surfaces[found].segment.distance_to(position))
    } else {
      least_distance == contact_distance
    }

    invariant every seen in 0..index {
      not (surfaces[seen].segment.distance_to(position) < least_distance)
    }

    distance = surface.segment.distance_to(position)
    if distance < least_distance {
      deepest = index
      least_distance = distance
    }
  }

  deepest
}

// An impact's speed is the part of the parcel's speed that's straight into the surface, so a
// glancing blow is a gentle one.
fn Body.rebound(edit self, surface: Surface) -> Impact {
  spot = surface.segment.nearest_to(@position)
  outward = (@position - spot).normalize_or_zero()
  @position = spot + outward * reach

  speed = max(-@velocity.dot(outward), 0.0)
  if speed > 0.0 {
    // A parcel would roll off the tip of a line, whatever that is made of.
    grip = if surface.segment.ends_at(spot) { Material.slick.grip } else { surface.material.grip }
    slide = @velocity + outward * speed
    slide_speed = max(slide.length() - grip * speed, 0.0)
    bounce = if speed > softest_knock { @bounce * surface.material.spring } else { 0.0 }
    @velocity = slide.normalize_or_zero() * slide_speed + outward * (speed * bounce)
  }

  Impact { spot, speed: to_nine_places(speed) }
}

// Ticks of gravity that should add up to 12 can come to 12.000000000000016, which mustn't break a
// parcel whose label says 12.
fn to_nine_places(speed: F64) -> F64 { (speed * 1e9).round() / 1e9 }
