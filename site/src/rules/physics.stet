// How a round parcel falls, bounces and slides. It uses a fixed tick, and nothing beyond arithmetic
// and square roots, so a drawing does the same thing in every browser and at every frame rate.
import ./geometry { Segment, Vector, vector }
import ./level { parcel_radius }

pub const ticks_per_second = 120
pub const line_thickness = 0.24

const tick_seconds = 1.0 / F64(ticks_per_second)

// How near a parcel's middle can come to a line.
const reach = parcel_radius + line_thickness / 2.0

// In a corner, being pushed out of one surface can push a parcel into the other.
const max_contacts_per_tick = 6

// A touch that's slower than this is a parcel resting or sliding, so it doesn't bounce.
pub const softest_knock = 1.0

// `grip` is the coefficient of friction, and `spring` scales the parcel's own bounce.
pub table Material | grip: F64 | spring: F64 {
  slick            | 0.03      | 1.0
  carpet           | 0.6       | 1.0
  felt             | 0.9       | 0.0
}

pub data Surface { segment: Segment, material: Material }
pub data Impact { spot: Vector, speed: F64 }

pub data Body {
  position: Vector,
  velocity: Vector = vector(0.0, 0.0),
  gravity: Vector,
  bounce: F64,
}

// Moves on by one tick, and returns the hardest impact in it.
pub fn Body.advance(edit self, surfaces: [Surface]) -> Impact? {
  @velocity += @gravity * tick_seconds
  @position += @velocity * tick_seconds

  var hardest: Impact? = none
  for _ in 0..max_contacts_per_tick {
    index = deepest_contact(@position, surfaces) else break
    impact = @rebound(surfaces[index])
    if impact.speed > (hardest?.speed else 0.0) { hardest = impact }
  }

  hardest
}

// Taking the deepest first lets a parcel slide over the joint between two ramps without tripping.
fn deepest_contact(position: Vector, surfaces: [Surface]) -> Int? {
  // The margin keeps rounding from finding a surface that the parcel has just been pushed out of.
  var deepest: Int? = none, least_distance = reach - 1e-9
  for index, surface in surfaces {
    distance = surface.segment.distance_to(position)
    if distance < least_distance {
      deepest = index
      least_distance = distance
    }
  }

  deepest
}

// An impact's speed is the part of the parcel's speed that's straight into the surface, so a
// glancing blow is a gentle one.
fn Body.rebound(edit self, surface: Surface) -> Impact {
  spot = surface.segment.nearest_to(@position)
  outward = (@position - spot).normalize_or_zero()
  @position = spot + outward * reach

  speed = max(-@velocity.dot(outward), 0.0)
  if speed > 0.0 {
    // A parcel would roll off the tip of a line, whatever that is made of.
    grip = if surface.segment.ends_at(spot) { Material.slick.grip } else { surface.material.grip }
    slide = @velocity + outward * speed
    slide_speed = max(slide.length() - grip * speed, 0.0)
    bounce = if speed > softest_knock { @bounce * surface.material.spring } else { 0.0 }
    @velocity = slide.normalize_or_zero() * slide_speed + outward * (speed * bounce)
  }

  Impact { spot, speed }
}
