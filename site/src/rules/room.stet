// Gathers all that a parcel can run into.
import ./geometry { Segment, segment_of }
import ./level { Parcel }
import ./physics { Material, Surface }
import ./ramp { Ramp, line, room_size }

const walls: List<Ramp> = [
  line(0, 0, room_size, 0),
  line(room_size, 0, room_size, room_size),
  line(room_size, room_size, 0, room_size),
  line(0, room_size, 0, 0),
]

// Every tray is solid for every parcel. Trays come first, so that the felt of one that stands on a
// wall counts in place of the wall.
pub fn surfaces(parcels: [Parcel], girders: [Ramp], ramps: [Ramp]) -> List<Surface> {
  parcels.flat_map(tray_surfaces)
    + made_of(:carpet, walls)
    + made_of(:slick, girders)
    + made_of(:slick, ramps)
}

fn made_of(material: Material, lines: [Ramp]) -> List<Surface> {
  lines.map(each_line => Surface { segment: segment_of(each_line), material })
}

fn tray_surfaces(parcel: Parcel) -> List<Surface> {
  corners = parcel.tray_corners()
  List.filled_by(3, i => Surface {
    segment: Segment { from: corners[i], to: corners[i + 1] },
    material: :felt,
  })
}
