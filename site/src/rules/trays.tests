// Checks the trays by a second geometry, which measures from their outlines.
import ./ambassador { Ambassador }
import ./geometry { Segment }
import ./ramp { Peg, peg }

fn tray_at(owner: Ambassador, tray: Peg) -> Parcel {
  Parcel { owner, hatch: peg(1, 1), tray, limit: 9 }
}

fn outline(parcel: Parcel) -> List<Segment> {
  corners = parcel.tray_corners()
  List.filled_by(4, i => Segment { from: corners[i], to: corners[(i + 1) % 4] })
}

fn measured_distance(parcel: Parcel, point: Vector) -> F64 {
  if parcel.is_in_tray(point) { return 0.0 }
  outline(parcel).map(side => side.distance_to(point)).min() else panic("a tray has sides")
}

fn reaches(parcel: Parcel, other: Parcel) -> Bool {
  parcel.tray_corners().any(corner => measured_distance(other, corner) < 0.001)
    or outline(parcel).any(side => outline(other).any(edge => crosses(side, edge)))
}

// Rounding can make two sides that are in line seem to cross. If those meet, it's at a corner.
fn crosses(side: Segment, edge: Segment) -> Bool {
  (side.to - side.from).cross(edge.to - edge.from).abs() > 0.001 and side.runs_into(edge)
}

test "every dot is as far from a tray as it is from its outline, unless it's inside" {
  parcel = tray_at(Ambassador.all[each(0..6)], peg(11, 13))
  for x in 0..=room_size {
    for y in 0..=room_size {
      point = position_of(peg(x, y))
      measured = measured_distance(parcel, point)
      expect (distance_from_tray(parcel, point) - measured).abs() < 1e-9
      expect (distance_from_tray(parcel, point) < 1.0) == (measured < 0.999)
    }
  }
}

test "any two trays touch just when their outlines meet" {
  (first, owner) = (tray_at(Ambassador.all[each(0..6)], peg(11, 13)), Ambassador.all[each(0..6)])
  for x in 4..=18 {
    for y in 6..=20 {
      second = tray_at(owner, peg(x, y))
      expect do_trays_touch(first, second) == (reaches(first, second) or reaches(second, first))
    }
  }
}

test "a tray is in the room on just these dots" {
  (owner, left, right, top, bottom) = each(
    (Ambassador.plumb, 2, 22, 2, 24),
    (Ambassador.oolu, 2, 22, 0, 22),
    (Ambassador.krabb, 2, 24, 2, 22),
    (Ambassador.tock, 0, 22, 2, 22),
    (Ambassador.vesper, 3, 22, 2, 21),
    (Ambassador.blorp, 2, 21, 3, 22),
  )
  for x in 0..=room_size {
    for y in 0..=room_size {
      expect is_tray_in_room(tray_at(owner, peg(x, y)))
        == (left <= x <= right and top <= y <= bottom)
    }
  }
}
