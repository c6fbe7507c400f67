import ./geometry { vector }
import ./ramp { peg }

test "a tray's solid sides stand round its inside, with the opening against gravity" {
  (owner, corners) = each(
    (Ambassador.plumb, [(8.0, 10.0), (8.0, 12.0), (12.0, 12.0), (12.0, 10.0)]),
    (Ambassador.oolu, [(12.0, 14.0), (12.0, 12.0), (8.0, 12.0), (8.0, 14.0)]),
    (Ambassador.krabb, [(8.0, 14.0), (10.0, 14.0), (10.0, 10.0), (8.0, 10.0)]),
    (Ambassador.tock, [(12.0, 10.0), (10.0, 10.0), (10.0, 14.0), (12.0, 14.0)]),
    (Ambassador.vesper, [(10.0, 14.828), (11.414, 13.414), (8.586, 10.586), (7.172, 12.0)]),
    (Ambassador.blorp, [(10.0, 9.172), (8.586, 10.586), (11.414, 13.414), (12.828, 12.0)]),
  )
  parcel = Parcel { owner, hatch: peg(2, 2), tray: peg(10, 12), limit: 9 }
  middle = parcel.tray_point(0.0, 1.0)
  for i, (x, y) in corners {
    corner = parcel.tray_corners()[i]
    expect (corner - vector(x, y)).length() < 0.001
    expect parcel.is_in_tray(middle.mix(corner, 0.99))

    edge = corner.mix(parcel.tray_corners()[(i + 1) % 4], 0.5)
    expect not parcel.is_in_tray(middle.mix(edge, 1.01))
  }
}
