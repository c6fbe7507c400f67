// Marks that help the player to draw.
import ../rules/fixture { Fixture, fixtures_of }
import ../rules/geometry { Segment, Vector, nearest_peg, position_of, segment_of, vector }
import ../rules/gesture { Gesture, Tool }
import ../rules/laws { Fault }
import ../rules/level { Parcel, hatch_radius }
import ../rules/physics { line_thickness }
import ../rules/ramp { Ramp }
import ../rules/reach { find_fixture, find_line }
import ../wording
import ./brush { Brush, Lettering }
import ./colors
import ./scenery
import ./trails { over_or_under, paint_tag }

pub fn paint_pencil_line(brush: Brush, ramp: Ramp) {
  brush.dashed(0.3, 0.3, () => brush.segment(segment_of(ramp), colors.pencil, 0.1))
  for end in [ramp.from, ramp.to] { brush.ring(position_of(end), 0.24, colors.pencil, 0.08) }
}

pub fn paint_invitation(brush: Brush, ramp: Ramp) {
  paint_pencil_line(brush, ramp)
  paint_tag(brush, "Drag from here", position_of(ramp.from) - vector(3.3, 0.0), colors.ink)
  paint_tag(brush, "to here", position_of(ramp.to) + vector(2.1, 0.0), colors.ink)
}

pub fn paint_handles(brush: Brush, ramps: [Ramp]) {
  for ramp in ramps {
    for end in [ramp.from, ramp.to] {
      brush.disc(position_of(end), 0.32, colors.ink)
      brush.disc(position_of(end), 0.2, colors.white)
    }
  }
}

// Lights up the line that a press would adjust or erase.
pub fn paint_target(brush: Brush, tool: Tool, lines: [Ramp], point: Vector) {
  index = find_line(lines, point) else return
  color = if tool == :erase { colors.alarm } else { colors.ink }
  brush.faded(0.25, () => brush.segment(segment_of(lines[index]), color, 0.8))
}

pub fn paint_cursor(brush: Brush, point: Vector) {
  brush.ring(position_of(nearest_peg(point)), 0.3, colors.ink, 0.08)
}

pub fn paint_gesture(brush: Brush, gesture: Gesture) {
  match gesture.grip {
    :ramp_end(_, _) | :whole_ramp(_, _) => paint_ramp_in_hand(brush, gesture)
    :girder_end(_, some(girder)) => paint_girder_in_hand(brush, girder, gesture.fault)
    :fixture(fixture, _) => paint_fixture_in_hand(brush, fixture, gesture.fault)
    :eraser(_) | :girder_end(_, none) => {}
  }
}

// Shows the ramp in hand with its price, or with the reason that it can't be drawn.
fn paint_ramp_in_hand(brush: Brush, gesture: Gesture) {
  // A ramp in hand always has a tag. Unless it's refused, that gives its true price.
  claim (Lettering.write called) == (gesture.ramp is not none)
  claim before Lettering.write(_, text) {
    if gesture.refusal is none and gesture.ramp is some(held) { text == "{held.cost()} ink" }
  }

  ramp = gesture.ramp else return
  segment = segment_of(ramp)
  if gesture.refusal is some(refusal) {
    paint_refused_line(brush, segment, wording.tag_for(refusal))
  } else {
    brush.faded(0.18, () => brush.segment(segment, colors.ink, 0.8))
    paint_tag(brush, "{ramp.cost()} ink", beside(segment), colors.ink)
  }
}

fn paint_girder_in_hand(brush: Brush, girder: Ramp, fault: Fault?) {
  if fault is some(found) {
    paint_refused_line(brush, segment_of(girder), wording.tag_for_fault(found))
  } else {
    brush.faded(0.18, () => brush.segment(segment_of(girder), colors.wood, 0.9))
  }
}

fn paint_refused_line(brush: Brush, segment: Segment, reason: Str) {
  brush.dashed(0.3, 0.5, () => brush.segment(segment, colors.alarm, line_thickness))
  paint_tag(brush, reason, beside(segment), colors.alarm)
}

fn beside(segment: Segment) -> Vector {
  segment.from.mix(segment.to, 0.5)
    + (segment.from - segment.to).perpendicular().normalize_or_zero() * 1.8
}

// Outlines all that the Move tool can take.
pub fn paint_movables(brush: Brush, parcels: [Parcel]) {
  for fixture in fixtures_of(parcels) {
    brush.dashed(0.2, 0.25, () => paint_outline(brush, fixture, colors.ink, 0.08))
  }
}

pub fn paint_fixture_target(brush: Brush, parcels: [Parcel], point: Vector) {
  fixture = find_fixture(parcels, point) else return
  brush.faded(0.25, () => paint_outline(brush, fixture, colors.ink, 0.5))
}

// One that's refused stays where it was, and its ghost follows the pointer.
fn paint_fixture_in_hand(brush: Brush, fixture: Fixture, fault: Fault?) {
  found = fault else return brush.faded(0.25, () => paint_outline(brush, fixture, colors.ink, 0.5))
  brush.faded(0.45, () => match fixture.part {
    :hatch => scenery.paint_hatch(brush, fixture.parcel)
    :tray => scenery.paint_tray(brush, fixture.parcel)
  })

  brush.dashed(0.3, 0.4, () => paint_outline(brush, fixture, colors.alarm, 0.18))
  center = if fixture.part == :hatch {
    position_of(fixture.spot())
  } else {
    fixture.parcel.tray_point(0.0, 1.0)
  }

  point = over_or_under(brush.camera, center, vector(0.0, 0.0), gap: 2.8)
  paint_tag(brush, wording.tag_for_fault(found), point, colors.alarm)
}

fn paint_outline(brush: Brush, fixture: Fixture, color: Str, width: F64) {
  parcel = fixture.parcel
  match fixture.part {
    :hatch => brush.ring(position_of(parcel.hatch), hatch_radius + 0.3, color, width)
    :tray => {
      corners = [(-2.4, 2.35), (-2.4, -0.95), (2.4, -0.95), (2.4, 2.35), (-2.4, 2.35)]
      brush.line(corners.map(((right, up)) => parcel.tray_point(right, up)), color, width)
    }
  }
}
