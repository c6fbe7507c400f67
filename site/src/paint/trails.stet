// Where each parcel goes, and what becomes of it.
import math { tau }
import ../rules/flight { Flight }
import ../rules/geometry { Vector, vector }
import ../rules/level { Parcel, parcel_radius }
import ../rules/ramp { room_size }
import ../wording
import ./brush { Brush, Lettering }
import ./camera { Camera, middle }
import ./colors { color_of }

// The dots are evenly spaced in time, so they spread out where the parcel is fast.
const ticks_per_dot = 8

pub fn paint_trail(brush: Brush, parcel: Parcel, flight: Flight) {
  color = color_of(parcel.owner)
  brush.faded(0.16, () => brush.line(flight.path, color, 0.2))
  for tick in 0..flight.path.size by ticks_per_dot { brush.disc(flight.path[tick], 0.075, color) }
  if flight.outcome == :broken {
    brush.faded(0.35, () => brush.polygon(starburst(flight.end()), color))
  } else {
    brush.dashed(0.15, 0.22, () => brush.ring(flight.end(), parcel_radius - 0.06, color, 0.07))
  }
}

// A bold line as far as the parcel has come, and a halo round it, for a picture that's small.
pub fn paint_wake(brush: Brush, parcel: Parcel, flight: Flight, tick: Int) {
  color = color_of(parcel.owner)
  brush.faded(0.6, () => brush.line(flight.path[..min(tick + 1, flight.path.size)], color, 0.32))
  brush.faded(0.3, () => brush.disc(flight.position_at(tick), 1.4, color))
}

fn starburst(center: Vector) -> List<Vector> {
  List.filled_by(18, i => {
    angle = tau * F64(i) / 18.0
    center + vector(angle.cos(), angle.sin()) * (if i % 2 == 0 { 1.15 } else { 0.55 })
  })
}

// Says how hard the knock was that broke the parcel.
pub fn paint_damage_report(brush: Brush, parcel: Parcel, flight: Flight) {
  // Just the broken parcels are tagged, and each tag quotes the true limit.
  claim (Lettering.write called) == (flight.outcome == :broken)
  claim before Lettering.write(_, text) { text.ends_with(" > {parcel.limit}") }

  if flight.outcome != :broken { return }
  speed = wording.speed(flight.hardest_knock_by(flight.last_tick()))
  point = flight.end() + (middle - flight.end()).normalize_or_zero() * 2.2
  paint_tag(brush, "{speed} > {parcel.limit}", point, color_of(parcel.owner))
}

// Says why a parcel that's still whole hasn't arrived.
pub fn paint_delay_report(brush: Brush, parcel: Parcel, flight: Flight) {
  // Just the stranded and the late parcels are tagged, and neither as the other.
  claim (Lettering.write called) == (flight.outcome is :stranded | :late)
  claim before Lettering.write(_, text) {
    text == (if flight.outcome == :late { "Too slow" } else { "Stranded" })
  }

  if flight.outcome is :delivered | :broken { return }

  // The tag goes on the side that the parcel fell from, unless it would cover the hatch there.
  is_near_hatch = (flight.end() - flight.path[0]).length() < 3.0
  side = if is_near_hatch { parcel.owner.down() } else { -parcel.owner.down() }
  point = over_or_under(brush.camera, flight.end(), side)
  paint_tag(brush, wording.status_of(flight.outcome), point, color_of(parcel.owner))
}

// A tag is wide, so it goes over or under a spot on the screen, whichever is nearer to `toward`
// and stays in the room.
pub fn over_or_under(camera: Camera, spot: Vector, toward: Vector, gap: F64 = 1.6) -> Vector {
  under = vector(camera.turn.sin(), camera.turn.cos()) * gap
  step = if under.dot(toward) > 0.01 { under } else { -under }
  offset = spot + step - middle
  if max(offset.x.abs(), offset.y.abs()) < middle.x - 1.0 { spot + step } else { spot - step }
}

// A short label, which is moved as far as it must be to fit in the picture.
pub fn paint_tag(brush: Brush, text: Str, point: Vector, color: Str) {
  width = 0.7 + 0.34 * F64(text.char_count())
  margin = max(width / 2.0 - 0.5, 0.0)
  brush.upright_at(point.map(part => part.clamp(margin, F64(room_size) - margin)), () => {
    brush.box(vector(0.0, 0.0), width, 1.0, color, rounding: 0.3)
    brush.words(text, vector(0.0, 0.0), 0.62, colors.white)
  })
}
