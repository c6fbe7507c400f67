// What a level is made of. The levels themselves are in levels.stet.
import ./ambassador { Ambassador }
import ./geometry { Vector, position_of }
import ./ramp { Peg }

pub const parcel_radius = 0.7
pub const tray_half_width = 2.0
pub const tray_depth = 2.0

// In meters a second.
pub type SpeedLimit = Int where 1 <= it <= 99

// `tray` is the middle of the tray's bottom, and `limit` is the impact speed on the parcel's label.
pub data Parcel { owner: Ambassador, hatch: Peg, tray: Peg, limit: SpeedLimit }

// A point near the tray, measured as its owner sees it.
pub fn Parcel.tray_point(self, right: F64, up: F64) -> Vector {
  position_of(@tray) + @owner.right() * right - @owner.down() * up
}

pub fn Parcel.is_in_tray(self, position: Vector) -> Bool {
  offset = position - position_of(@tray)
  offset.dot(@owner.right()).abs() < tray_half_width
    and 0.0 < -offset.dot(@owner.down()) < tray_depth
}
