// What a level is made of. The levels themselves are in levels.stet.
import json { Json }
import ./ambassador { Ambassador }
import ./drawing { Drawing, Ink }
import ./geometry { Vector, position_of }
import ./ramp { Peg, Ramp }

pub const parcel_radius = 0.7
pub const hatch_radius = 0.92
pub const tray_half_width = 2.0
pub const tray_depth = 2.0

// In meters a second.
pub type SpeedLimit = Int where 1 <= it <= 99

// `tray` is the middle of the tray's bottom, and `limit` is the impact speed on the parcel's label.
pub data Parcel { owner: Ambassador, hatch: Peg, tray: Peg, limit: SpeedLimit }
pub Parcel is Json

// A point near the tray, measured as its owner sees it.
pub fn Parcel.tray_point(self, right: F64, up: F64) -> Vector {
  position_of(@tray) + @owner.right() * right - @owner.down() * up
}

// From one lip of the tray, round its bottom, to the other.
pub fn Parcel.tray_corners(self) -> List<Vector> {
  [
    @tray_point(-tray_half_width, tray_depth),
    @tray_point(-tray_half_width, 0.0),
    @tray_point(tray_half_width, 0.0),
    @tray_point(tray_half_width, tray_depth),
  ]
}

// A tray is 4 meters wide and 2 deep, and opens against its owner's gravity. This is written out
// for each owner, so that it shares nothing with the code that it checks.
spec fn is_between_tray_sides(parcel: Parcel, position: Vector, margin: F64) -> Bool {
  (x, y) = (position.x - F64(parcel.tray.x), position.y - F64(parcel.tray.y))
  (across, height) = match parcel.owner {
    :plumb => (x, -y)
    :oolu => (x, y)
    :krabb => (y, -x)
    :tock => (y, x)
    :vesper => ((x + y) * 0.70711, (y - x) * 0.70711)
    :blorp => ((x + y) * 0.70711, (x - y) * 0.70711)
  }

  across.abs() < 2.0 + margin and -margin < height < 2.0 + margin
}

pub fn Parcel.is_in_tray(self, position: Vector) -> Bool {
  // To the millimeter, all of the tray counts, and nothing under, beside or above it does.
  spec is_near_room = position.x.abs() <= 1000.0 and position.y.abs() <= 1000.0
  claim if is_near_room and result { is_between_tray_sides(self, position, 0.001) }
  claim if is_near_room and is_between_tray_sides(self, position, -0.001) { result }

  offset = position - position_of(@tray)
  offset.dot(@owner.right()).abs() < tray_half_width
    and 0.0 < -offset.dot(@owner.down()) < tray_depth
}

// The layout of one of the twelve levels, or of a workshop Room. `girders` are lines that come with
// it. `plan` is the postmaster's own answer, or a received room's author's, which sets the par and
// supplies the hints. A room that's built here has none.
pub data Level {
  title: Text,
  memo: Text,
  parcels: List<Parcel>,
  girders: List<Ramp> = [],
  bottle: Ink,
  plan: List<Ramp>,
} where not parcels.is_empty()

pub Level is Json

pub table Seal | label: Str {
  bronze       | "Bronze"
  silver       | "Silver"
  gold         | "Gold"
}

pub fn Level.blank_drawing(self) -> Drawing {
  Drawing(@bottle, @parcels.map(parcel => parcel.hatch))
}

// This is none if the player couldn't have drawn those ramps here.
pub fn Level.drawing_of(self, ramps: [Ramp]) -> Drawing? {
  claim if result is some(made) { made.ramps == ramps and made.bottle == @bottle }

  var drawing = @blank_drawing()
  for ramp in ramps {
    drawing.add(ramp) catch _ { return none }
  }

  drawing
}

// What a new room in the workshop starts from.
pub fn Level.bare_copy(self) -> Level { Level { ..self, memo: "", plan: [] } }

pub fn Level.par(self) -> Int { @plan.sum(ramp => ramp.cost()) }
pub fn Level.silver_limit(self) -> Int { min(@par() * 3 / 2, @bottle) }

pub fn Level.seal_for(self, ink: Int) -> Seal {
  if ink <= @par() { :gold } else if ink <= @silver_limit() { :silver } else { :bronze }
}
