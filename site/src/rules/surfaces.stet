// Gathers all that a parcel can run into.
import ./geometry { Segment, Vector, position_of, segment_of }
import ./level { Parcel }
import ./physics { Material, Surface }
import ./ramp { Ramp, line, room_size }

const walls: List<Ramp> = [
  line(0, 0, room_size, 0),
  line(room_size, 0, room_size, room_size),
  line(room_size, room_size, 0, room_size),
  line(0, room_size, 0, 0),
]

spec fn has_surface(solids: [Surface], from: Vector, to: Vector, material: Material) -> Bool {
  any solid in solids {
    identical(solid, Surface { segment: Segment { from, to }, material })
  }
}

spec fn has_lines(solids: [Surface], lines: [Ramp], material: Material) -> Bool {
  every each_line in lines {
    has_surface(solids, position_of(each_line.from), position_of(each_line.to), material)
  }
}

spec fn has_tray(solids: [Surface], parcel: Parcel) -> Bool {
  corners = parcel.tray_corners()
  every side in 0..3 { has_surface(solids, corners[side], corners[side + 1], :felt) }
}

// Every ramp, girder, wall and tray is there, and the count leaves no place for anything else.
pub spec fn is_whole(solids: [Surface], parcels: [Parcel], girders: [Ramp], ramps: [Ramp]) -> Bool {
  has_lines(solids, ramps, :slick)
    and has_lines(solids, girders, :slick)
    and has_lines(solids, walls, :carpet)
    and (every parcel in parcels { has_tray(solids, parcel) })
    and solids.size == ramps.size + girders.size + 4 + 3 * parcels.size
}

// Every tray is solid for every parcel. Trays come first, so that the felt of one that stands on a
// wall counts in place of the wall.
pub fn surfaces_of(parcels: [Parcel], girders: [Ramp], ramps: [Ramp]) -> List<Surface> {
  claim is_whole(result, parcels, girders, ramps)

  trays = parcels.flat_map(tray_surfaces)
  proof trays_have_three_sides(parcels)

  // Without this step, the proof needs a long search.
  prove every parcel in parcels { has_tray(trays, parcel) }
  trays + made_of(:carpet, walls) + made_of(:slick, girders) + made_of(:slick, ramps)
}

fn made_of(material: Material, lines: [Ramp]) -> List<Surface> {
  claim has_lines(result, lines, material)

  lines.map(each_line => Surface { segment: segment_of(each_line), material })
}

fn tray_surfaces(parcel: Parcel) -> List<Surface> {
  claim has_tray(result, parcel)

  corners = parcel.tray_corners()
  List.filled_by(3, i => Surface {
    segment: Segment { from: corners[i], to: corners[i + 1] },
    material: :felt,
  })
}

proof fn trays_have_three_sides(parcels: [Parcel]) {
  require every parcel in parcels { tray_surfaces(parcel) returns _ }
  claim parcels.flat_map(tray_surfaces).size == 3 * parcels.size

  if not parcels.is_empty() { trays_have_three_sides(parcels[1..]) }
}
