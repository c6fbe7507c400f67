// Plain shapes, measured in the room's meters.
import browser
import math { tau }
import ../rules/geometry { Segment, Vector }
import ./camera { Camera, middle }

// Browsers letter badly at a size of under a pixel, so words are written large and scaled down.
const lettering_size = 40.0

// A canvas can't say what's written on it, so words go through a port, where a test can read them.
pub port Lettering {
  write(pen: CanvasRenderingContext2D, text: Str)
}

pub data CanvasLettering {}

pub CanvasLettering is Lettering {
  fn write(self, pen: CanvasRenderingContext2D, text: Str) {
    pen.fill_text(text, 0, lettering_size * 0.35)
  }
}

pub type Brush { pub readonly pen: CanvasRenderingContext2D, pub readonly camera: Camera }

// Wipes the canvas for a new picture.
pub fn Brush.new(pen: CanvasRenderingContext2D, camera: Camera) -> Brush {
  pixels = F64(pen.canvas.width)
  pen.reset_transform()
  pen.clear_rect(0, 0, pixels, pixels)
  pen.translate(pixels / 2.0, pixels / 2.0)
  pen.scale(pixels / camera.span(), pixels / camera.span())
  pen.rotate(camera.turn)
  pen.translate(-middle.x, -middle.y)
  pen.line_cap = :round
  pen.line_join = :round
  Brush { pen, camera }
}

// Paints with the origin moved to `point`, and the axes turned.
pub fn Brush.at(self, point: Vector, turn: F64, paint: fn()) {
  @pen.save()
  @pen.translate(point.x, point.y)
  @pen.rotate(turn)
  paint()
  @pen.restore()
}

// Paints something at `point` that stays the right way up, however the room is turned.
pub fn Brush.upright_at(self, point: Vector, paint: fn()) { @at(point, -@camera.turn, paint) }

pub fn Brush.faded(self, opacity: F64, paint: fn()) {
  @pen.save()
  @pen.global_alpha = @pen.global_alpha * opacity
  paint()
  @pen.restore()
}

pub fn Brush.dashed(self, dash: F64, gap: F64, paint: fn()) {
  @pen.save()
  @pen.set_line_dash([dash, gap])
  paint()
  @pen.restore()
}

pub fn Brush.line(self, points: [Vector], color: Str, width: F64) {
  @trace_through(points)
  @stroke(color, width)
}

pub fn Brush.segment(self, segment: Segment, color: Str, width: F64) {
  @line([segment.from, segment.to], color, width)
}

pub fn Brush.polygon(self, corners: [Vector], color: Str) {
  @trace_through(corners)
  @fill(color)
}

pub fn Brush.disc(self, center: Vector, radius: F64, color: Str) {
  @trace_circle(center, radius)
  @fill(color)
}

pub fn Brush.ring(self, center: Vector, radius: F64, color: Str, width: F64) {
  @trace_circle(center, radius)
  @stroke(color, width)
}

pub fn Brush.box(self, center: Vector, width: F64, height: F64, color: Str, rounding: F64 = 0.0) {
  @pen.begin_path()
  @pen.round_rect(center.x - width / 2.0, center.y - height / 2.0, width, height, [rounding])
  @fill(color)
}

pub fn Brush.words(self, text: Str, center: Vector, size: F64, color: Str) {
  @at(center, 0.0, () => {
    @pen.scale(size / lettering_size, size / lettering_size)
    @pen.font = "bold {lettering_size}px Helvetica, Arial, sans-serif"
    @pen.text_align = :center
    @pen.fill_style = color
    Lettering.write(@pen, text)
  })
}

fn Brush.trace_through(self, points: [Vector]) {
  @pen.begin_path()
  for point in points { @pen.line_to(point.x, point.y) }
}

fn Brush.trace_circle(self, center: Vector, radius: F64) {
  @pen.begin_path()
  @pen.arc(center.x, center.y, radius, 0, tau)
}

fn Brush.stroke(self, color: Str, width: F64) {
  @pen.stroke_style = color
  @pen.line_width = width
  @pen.stroke()
}

fn Brush.fill(self, color: Str) {
  @pen.fill_style = color
  @pen.fill()
}
