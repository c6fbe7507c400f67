// The parts of the room that hold still.
import ../rules/ambassador { Ambassador }
import ../rules/geometry { Vector, position_of, segment_of, vector }
import ../rules/level { Level, Parcel, hatch_radius }
import ../rules/physics { line_thickness }
import ../rules/ramp { Ramp, room_size }
import ./brush { Brush, Lettering }
import ./camera { Camera, frame_width, middle }
import ./colors { color_of, tint_of }

const inside = F64(room_size) - line_thickness
const outside = F64(room_size) + 2.0 * frame_width

// From the middle of the room to the middle of its frame.
const frame_distance = (inside + outside) / 4.0 + 0.04
const carpet_width = 0.66

pub fn paint_walls(brush: Brush, wallpaper: Str) {
  brush.box(middle, outside, outside, colors.wood, rounding: 0.5)
  brush.box(middle, inside + 0.2, inside + 0.2, colors.brass)
  brush.box(middle, inside, inside, wallpaper)
}

pub fn paint_pegs(brush: Brush) {
  brush.faded(0.09, () => paint_crest(brush))
  brush.faded(0.5, () => {
    for x in 1..room_size {
      for y in 1..room_size {
        radius = if x % 4 == 0 and y % 4 == 0 { 0.09 } else { 0.05 }
        brush.disc(vector(F64(x), F64(y)), radius, colors.pencil)
      }
    }
  })
}

// The embassy's crest is a compass on which every point is down.
fn paint_crest(brush: Brush) {
  brush.ring(middle, 5.4, colors.pencil, 0.16)
  brush.ring(middle, 3.7, colors.pencil, 0.07)
  for viewer in [Ambassador.plumb, :oolu, :krabb, :tock] {
    brush.at(middle, Camera.of(viewer).turn, () => {
      brush.polygon(
        [vector(0.0, 0.0), vector(-0.7, 0.7), vector(0.0, 3.5), vector(0.7, 0.7)],
        colors.pencil,
      )
      brush.words("DOWN", vector(0.0, 4.45), 0.85, colors.pencil)
    })
  }
}

// Marks the wall or the corner that this ambassador calls the floor.
pub fn paint_floor(brush: Brush, parcel: Parcel, is_labeled: Bool) {
  owner = parcel.owner
  (x, y) = (owner.heading.x, owner.heading.y)
  lowest = middle + vector(x, y) * frame_distance
  if x != 0.0 and y != 0.0 {
    brush.line(
      [lowest - vector(4.0 * x, 0.0), lowest, lowest - vector(0.0, 4.0 * y)],
      color_of(owner),
      carpet_width,
    )
    return
  }

  brush.at(lowest, -Camera.of(owner).turn, () => {
    brush.line([vector(-7.0, 0.0), vector(7.0, 0.0)], color_of(owner), carpet_width)
    if is_labeled {
      point = vector(label_shift(parcel, lowest), 0.0)
      brush.words("{owner.title} {owner.surname}’s floor", point, 0.52, colors.white)
    }
  })
}

// A tray that stands on the carpet has its nameplate there, so the carpet's own words make way.
fn label_shift(parcel: Parcel, carpet: Vector) -> F64 {
  offset = position_of(parcel.tray) - carpet
  along = offset.dot(parcel.owner.right())
  if offset.dot(parcel.owner.down()) < -1.0 or along.abs() > 4.5 { return 0.0 }
  if along > 0.0 { along - 4.5 } else { along + 4.5 }
}

pub fn paint_girders(brush: Brush, level: Level) {
  for girder in level.girders {
    brush.segment(segment_of(girder), colors.wood, line_thickness + 0.14)
    brush.dashed(0.01, 0.7, () => brush.segment(segment_of(girder), colors.brass, 0.16))
  }
}

pub fn paint_ramps(brush: Brush, ramps: [Ramp], width: F64 = line_thickness) {
  for ramp in ramps { brush.segment(segment_of(ramp), colors.ink, width) }
}

// A porthole in the back wall, with arrows for the way that its parcel will fall.
pub fn paint_hatch(brush: Brush, parcel: Parcel) {
  // It's lettered with the speed above which its parcel breaks, and with nothing else.
  claim Lettering.write called
  claim before Lettering.write(_, text) { text.to_int() == parcel.limit }

  (center, color) = (position_of(parcel.hatch), color_of(parcel.owner))
  brush.disc(center, hatch_radius, color)
  brush.disc(center, 0.72, colors.wood)
  brush.at(center, -Camera.of(parcel.owner).turn, () => {
    for depth in [1.5, 2.0, 2.5] {
      chevron = [vector(-0.45, depth - 0.32), vector(0.0, depth), vector(0.45, depth - 0.32)]
      brush.faded(1.7 - depth * 0.55, () => brush.line(chevron, color, 0.14))
    }
  })

  brush.upright_at(
    center,
    () => brush.words("{parcel.limit}", vector(0.0, 0.0), 0.7, tint_of(parcel.owner)),
  )
}

pub fn paint_tray(brush: Brush, parcel: Parcel) {
  corners = parcel.tray_corners()
  brush.faded(0.22, () => brush.polygon(corners, color_of(parcel.owner)))
  brush.line(corners, color_of(parcel.owner), line_thickness + 0.08)

  // The name is on a plate under the tray's bottom, where no parcel in the tray can cover it.
  brush.at(parcel.tray_point(0.0, -0.36), -Camera.of(parcel.owner).turn, () => {
    plate = vector(0.0, 0.0)
    brush.box(plate, 3.2, 0.96, color_of(parcel.owner), rounding: 0.25)
    brush.box(plate, 3.0, 0.76, colors.white, rounding: 0.16)
    brush.words(parcel.owner.surname.upper_ascii(), plate, 0.62, color_of(parcel.owner))
  })
}
