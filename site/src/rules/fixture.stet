// The parts of a room that the Move tool carries.
import ./geometry { Vector, position_of }
import ./level { Parcel, hatch_radius }
import ./ramp { Peg }
import ./setup { Change }
import ./trays { distance_from_tray }

pub type Part = hatch | tray

// A parcel's hatch or its tray.
pub data Fixture { parcel: Parcel, part: Part }

pub fn fixtures_of(parcels: [Parcel]) -> List<Fixture> {
  parcels.flat_map(parcel => Part.all.map(part => Fixture { parcel, part }))
}

pub fn Fixture.spot(self) -> Peg {
  if @part == :hatch { @parcel.hatch } else { @parcel.tray }
}

// Returns the change that would put it there in the room too.
pub fn Fixture.put_at(edit self, spot: Peg) -> Change {
  if @part == :hatch {
    @parcel.hatch = spot
    :hatch(@parcel.owner, spot)
  } else {
    @parcel.tray = spot
    :tray(@parcel.owner, spot)
  }
}

pub fn Fixture.distance_to(self, point: Vector) -> F64 {
  match @part {
    :hatch => (point - position_of(@parcel.hatch)).length() - hatch_radius
    :tray => distance_from_tray(@parcel, point)
  }
}
