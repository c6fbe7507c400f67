// The large picture of the room, on which the player draws.
import browser
import ../paint/brush { Brush }
import ../paint/camera { Camera }
import ../paint/colors
import ../paint/scenery
import ../state/game
import ./canvas { Canvas }

pub view Board() {
  <Canvas
    id="room"
    role="img"
    aria-label="The mail room"
    subject={game.number}
    on.paint={paint(value)}
  />
}

fn paint(pen: CanvasRenderingContext2D) {
  brush = Brush(pen, Camera {})
  scenery.paint_walls(brush, colors.paper)
  scenery.paint_pegs(brush)
  scenery.paint_girders(brush, game.level)
  for parcel in game.level.parcels {
    scenery.paint_floor(brush, parcel.owner, is_labeled: true)
    scenery.paint_tray(brush, parcel)
    scenery.paint_hatch(brush, parcel)
  }
}
