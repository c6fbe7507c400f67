// Marks that help the player to draw.
import ../rules/geometry { Vector, nearest_peg, position_of, segment_of, vector }
import ../rules/gesture { Gesture, Tool, find_ramp }
import ../rules/physics { line_thickness }
import ../rules/ramp { Ramp }
import ../wording
import ./brush { Brush, Lettering }
import ./colors
import ./trails { paint_tag }

pub fn paint_pencil_line(brush: Brush, ramp: Ramp) {
  brush.dashed(0.3, 0.3, () => brush.segment(segment_of(ramp), colors.pencil, 0.1))
  for end in [ramp.from, ramp.to] { brush.ring(position_of(end), 0.24, colors.pencil, 0.08) }
}

pub fn paint_invitation(brush: Brush, ramp: Ramp) {
  paint_pencil_line(brush, ramp)
  paint_tag(brush, "Drag from here", position_of(ramp.from) - vector(3.3, 0.0), colors.ink)
  paint_tag(brush, "to here", position_of(ramp.to) + vector(2.1, 0.0), colors.ink)
}

pub fn paint_handles(brush: Brush, ramps: [Ramp]) {
  for ramp in ramps {
    for end in [ramp.from, ramp.to] {
      brush.disc(position_of(end), 0.32, colors.ink)
      brush.disc(position_of(end), 0.2, colors.white)
    }
  }
}

// Lights up the ramp that a press would adjust or erase.
pub fn paint_target(brush: Brush, tool: Tool, ramps: [Ramp], place: Vector) {
  if tool == :draw { return }
  index = find_ramp(ramps, place) else return
  color = if tool == :erase { colors.alarm } else { colors.ink }
  brush.faded(0.25, () => brush.segment(segment_of(ramps[index]), color, 0.8))
}

pub fn paint_cursor(brush: Brush, place: Vector) {
  brush.ring(position_of(nearest_peg(place)), 0.3, colors.ink, 0.08)
}

// Shows the ramp in hand with its price, or with the reason that it can't be drawn.
pub fn paint_gesture(brush: Brush, gesture: Gesture) {
  // A ramp in hand always has a tag. Unless it's refused, that gives its true price.
  claim (Lettering.write called) == (gesture.ramp is not none)
  claim before Lettering.write(_, text) {
    if gesture.refusal is none and gesture.ramp is some(held) { text == "{held.cost()} ink" }
  }

  ramp = gesture.ramp else return
  segment = segment_of(ramp)
  beside = segment.from.mix(segment.to, 0.5)
    + (segment.from - segment.to).perpendicular().normalize_or_zero() * 1.8
  if gesture.refusal is some(refusal) {
    brush.dashed(0.3, 0.5, () => brush.segment(segment, colors.alarm, line_thickness))
    paint_tag(brush, wording.tag_for(refusal), beside, colors.alarm)
  } else {
    brush.faded(0.18, () => brush.segment(segment, colors.ink, 0.8))
    paint_tag(brush, "{ramp.cost()} ink", beside, colors.ink)
  }
}
