// The ways that a trial or a room is pictured.
import browser
import ../rules/dispatch { Dispatch }
import ../rules/flight { Flight }
import ../rules/geometry { position_of }
import ../rules/level { Level, Parcel }
import ./brush { Brush }
import ./camera { Camera }
import ./colors { color_of, tint_of }
import ./parcels { paint_held_parcel, paint_parcel }
import ./scenery
import ./trails

// The whole room, with everybody's delivery in it.
pub fn paint_overview(brush: Brush, dispatch: Dispatch, tick: Int) {
  (mail, flights) = (dispatch.level.parcels, dispatch.flights)
  scenery.paint_walls(brush, colors.paper)
  scenery.paint_pegs(brush)
  for i, parcel in mail { trails.paint_trail(brush, parcel, flights[i] else continue) }
  for parcel in mail { scenery.paint_floor(brush, parcel, is_labeled: true) }
  for parcel in mail {
    scenery.paint_tray(brush, parcel)
    scenery.paint_hatch(brush, parcel)
  }

  scenery.paint_girders(brush, dispatch.level)
  scenery.paint_ramps(brush, dispatch.drawing.ramps)
  for i, parcel in mail {
    trails.paint_damage_report(brush, parcel, flights[i] else continue)
  }

  for i, parcel in mail {
    trails.paint_delay_report(brush, parcel, flights[i] else continue)
  }

  for i, parcel in mail { paint_mail(brush, parcel, flights[i], tick) }
}

// One delivery, turned so that its gravity points down the screen.
pub fn paint_side_view(
  pen: CanvasRenderingContext2D,
  dispatch: Dispatch,
  parcel: Parcel,
  flight: Flight?,
  tick: Int,
) {
  brush = Brush(pen, Camera.of(parcel.owner))
  scenery.paint_walls(brush, tint_of(parcel.owner))
  scenery.paint_floor(brush, parcel, is_labeled: false)
  if flight is some(sent) { trails.paint_wake(brush, parcel, sent, tick) }
  for other in dispatch.level.parcels {
    brush.faded(if other == parcel { 1.0 } else { 0.3 }, () => scenery.paint_tray(brush, other))
  }

  scenery.paint_hatch(brush, parcel)
  scenery.paint_girders(brush, dispatch.level)
  scenery.paint_ramps(brush, dispatch.drawing.ramps, width: 0.42)
  paint_mail(brush, parcel, flight, tick)
}

fn paint_mail(brush: Brush, parcel: Parcel, flight: Flight?, tick: Int) {
  match flight {
    some(sent) => paint_parcel(brush, parcel, sent, tick)
    none => paint_held_parcel(brush, parcel)
  }
}

// A room with nothing going on in it, for the shelf.
pub fn paint_miniature(pen: CanvasRenderingContext2D, level: Level) {
  brush = Brush(pen, Camera {})
  scenery.paint_walls(brush, colors.paper)
  scenery.paint_girders(brush, level)
  for parcel in level.parcels {
    brush.polygon(parcel.tray_corners(), color_of(parcel.owner))
    brush.disc(position_of(parcel.hatch), 1.4, color_of(parcel.owner))
  }
}
