// The ways that a trial or a room is pictured.
import browser
import ../rules/flight { Flight }
import ../rules/geometry { position_of }
import ../rules/level { Level, Parcel }
import ../rules/trial { Trial }
import ./brush { Brush }
import ./camera { Camera }
import ./colors { color_of, tint_of }
import ./parcels { paint_parcel }
import ./scenery
import ./trails

// The whole room, with everybody's delivery in it.
pub fn paint_overview(brush: Brush, trial: Trial, tick: Int) {
  (mail, flights) = (trial.level.parcels, trial.flights)
  scenery.paint_walls(brush, colors.paper)
  scenery.paint_pegs(brush)
  for i, parcel in mail { trails.paint_trail(brush, parcel, flights[i]) }
  for parcel in mail { scenery.paint_floor(brush, parcel, is_labeled: true) }
  for parcel in mail {
    scenery.paint_tray(brush, parcel)
    scenery.paint_hatch(brush, parcel)
  }

  scenery.paint_girders(brush, trial.level)
  scenery.paint_ramps(brush, trial.drawing.ramps)
  for i, parcel in mail { trails.paint_damage_report(brush, parcel, flights[i]) }
  for i, parcel in mail { trails.paint_delay_report(brush, parcel, flights[i]) }
  for i, parcel in mail { paint_parcel(brush, parcel, flights[i], tick) }
}

// One delivery, turned so that its gravity points down the screen.
pub fn paint_side_view(
  pen: CanvasRenderingContext2D,
  trial: Trial,
  parcel: Parcel,
  flight: Flight,
  tick: Int,
) {
  brush = Brush(pen, Camera.of(parcel.owner))
  scenery.paint_walls(brush, tint_of(parcel.owner))
  scenery.paint_floor(brush, parcel, is_labeled: false)
  trails.paint_wake(brush, parcel, flight, tick)
  for other in trial.level.parcels {
    brush.faded(if other == parcel { 1.0 } else { 0.3 }, () => scenery.paint_tray(brush, other))
  }

  scenery.paint_hatch(brush, parcel)
  scenery.paint_girders(brush, trial.level)
  scenery.paint_ramps(brush, trial.drawing.ramps, width: 0.42)
  paint_parcel(brush, parcel, flight, tick)
}

// A room with nothing going on in it, for the shelf.
pub fn paint_miniature(pen: CanvasRenderingContext2D, level: Level) {
  brush = Brush(pen, Camera {})
  scenery.paint_walls(brush, colors.paper)
  scenery.paint_girders(brush, level)
  for parcel in level.parcels {
    brush.polygon(parcel.tray_corners(), color_of(parcel.owner))
    brush.disc(position_of(parcel.hatch), 1.4, color_of(parcel.owner))
  }
}
