// The space that a tray takes up, counting its inside.
import ./geometry { Vector, position_of, vector }
import ./level { Parcel, tray_depth, tray_half_width }
import ./ramp { room_size }

// A slanted tray's corners are rounded, so a gap that's smaller than this is a touch.
const hair = 1e-9

// This is 0 for a point that's in the tray.
pub fn distance_from_tray(parcel: Parcel, point: Vector) -> F64 {
  offset = point - position_of(parcel.tray)
  (across, height) = (offset.dot(parcel.owner.right()), -offset.dot(parcel.owner.down()))
  beside = max(across.abs() - tray_half_width, 0.0)
  vector(beside, height - height.clamp(0.0, tray_depth)).length()
}

pub fn is_tray_in_room(parcel: Parcel) -> Bool {
  parcel.tray_corners().all(corner => is_between_walls(corner.x) and is_between_walls(corner.y))
}

fn is_between_walls(coordinate: F64) -> Bool { -hair < coordinate < F64(room_size) + hair }

// Two rectangles are apart just when one of them is wholly beyond a side of the other.
pub fn do_trays_touch(first: Parcel, second: Parcel) -> Bool {
  not is_beyond_a_side(first, second) and not is_beyond_a_side(second, first)
}

fn is_beyond_a_side(parcel: Parcel, other: Parcel) -> Bool {
  offsets = parcel.tray_corners().map(corner => corner - position_of(other.tray))
  (right, down) = (other.owner.right(), other.owner.down())
  sides = [(right, tray_half_width), (-right, tray_half_width), (down, 0.0), (-down, tray_depth)]
  sides.any(((outward, reach)) => offsets.all(offset => offset.dot(outward) > reach + hair))
}
