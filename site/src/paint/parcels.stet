// A parcel at one moment of its flight. All of it follows from the tick, so a replay can be wound
// backward as well as forward.
import math { tau }
import ../rules/flight { Flight }
import ../rules/geometry { Vector, position_of, vector }
import ../rules/level { Parcel, parcel_radius }
import ../rules/physics { ticks_per_second }
import ./brush { Brush, Lettering }
import ./colors { color_of }

// How long ripples, shards and confetti take to play out.
pub const effect_ticks = ticks_per_second / 2

const origin = vector(0.0, 0.0)

pub fn paint_parcel(brush: Brush, parcel: Parcel, flight: Flight, tick: Int) {
  paint_ripples(brush, parcel, flight, tick)
  has_ended = tick >= flight.last_tick()
  progress = eased(tick - flight.last_tick())
  if has_ended and flight.outcome == :broken {
    paint_shards(brush, parcel, flight.end(), progress)
    return
  }

  paint_bundle(brush, parcel, flight.position_at(tick))
  if has_ended and flight.outcome == :delivered { paint_welcome(brush, parcel, progress) }
  if has_ended and flight.outcome is :stranded | :late { paint_regret(brush, flight, progress) }
}

pub fn paint_held_parcel(brush: Brush, parcel: Parcel) {
  paint_bundle(brush, parcel, position_of(parcel.hatch))
}

// Goes from 0 to 1 over the length of an effect, quickly at first.
fn eased(age: Int) -> F64 {
  remaining = 1.0 - (F64(age) / F64(effect_ticks)).clamp(0.0, 1.0)
  1.0 - remaining * remaining
}

fn paint_bundle(brush: Brush, parcel: Parcel, center: Vector) {
  // It's lettered with the speed above which it breaks, and with nothing else.
  claim Lettering.write called
  claim before Lettering.write(_, text) { text.to_int() == parcel.limit }

  color = color_of(parcel.owner)
  roll = center.dot(parcel.owner.right()) / parcel_radius
  brush.at(center, roll, () => {
    brush.disc(origin, parcel_radius, color)
    brush.disc(origin, parcel_radius - 0.1, colors.wrapping)
    brush.box(origin, 1.3, 0.16, color)
    brush.box(origin, 0.16, 1.3, color)
  })

  brush.upright_at(center, () => {
    brush.box(origin, 0.74, 0.54, colors.white, rounding: 0.08)
    brush.words("{parcel.limit}", origin, 0.5, colors.ink)
  })
}

// The nearer a knock comes to the parcel's limit, the wider its ripple.
fn paint_ripples(brush: Brush, parcel: Parcel, flight: Flight, tick: Int) {
  for knock in flight.knocks {
    if not (0 <= tick - knock.tick < effect_ticks) { continue }
    progress = eased(tick - knock.tick)
    radius = 2.0 * progress * min(knock.speed / F64(parcel.limit), 1.0)
    brush.faded(1.0 - progress, () => brush.ring(knock.spot, radius, color_of(parcel.owner), 0.12))
  }
}

fn paint_shards(brush: Brush, parcel: Parcel, center: Vector, progress: F64) {
  shard = [vector(-0.25, -0.14), vector(0.32, -0.05), vector(-0.05, 0.26)]
  for i in 0..9 {
    color = if i % 3 == 0 { colors.wrapping } else { color_of(parcel.owner) }
    distance = 0.3 + progress * (0.15 + 0.2 * F64(i % 4))
    brush.at(center, tau * F64(i) / 9.0, () => {
      brush.at(vector(distance, 0.0), progress * F64(i), () => brush.polygon(shard, color))
    })
  }
}

// A burst of confetti, which leaves a check mark over the tray.
fn paint_welcome(brush: Brush, parcel: Parcel, progress: F64) {
  (center, color) = (parcel.tray_point(0.0, 2.7), color_of(parcel.owner))
  brush.faded(1.0 - progress * progress, () => {
    for i in 0..14 {
      fleck = vector(progress * (1.8 + 0.5 * F64(i % 3)), 0.0)
      brush.at(
        center,
        tau * F64(i) / 14.0,
        () => brush.box(fleck, 0.45, 0.2, if i % 2 == 0 { color } else { colors.brass }),
      )
    }
  })

  brush.upright_at(center, () => {
    brush.disc(origin, 0.62 * progress, color)
    mark = [vector(-0.28, 0.02), vector(-0.08, 0.23), vector(0.29, -0.2)]
    brush.line(mark.map(point => point * progress), colors.white, 0.14)
  })
}

// A badge on the parcel's shoulder: a cross if it's stranded, and a clock's hands if it's too slow.
fn paint_regret(brush: Brush, flight: Flight, progress: F64) {
  strokes: List<List<Vector>> = if flight.outcome == :late {
    [[vector(0.0, -0.27), origin, vector(0.2, 0.1)]]
  } else {
    [[vector(-0.17, -0.17), vector(0.17, 0.17)], [vector(-0.17, 0.17), vector(0.17, -0.17)]]
  }

  shoulder = vector(0.72, -0.55)
  brush.upright_at(flight.end(), () => {
    brush.disc(shoulder, 0.52 * progress, colors.white)
    brush.disc(shoulder, 0.44 * progress, colors.alarm)
    for stroke in strokes {
      brush.line(stroke.map(point => shoulder + point * progress), colors.white, 0.11)
    }
  })
}
