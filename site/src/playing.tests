// Steps and questions that the page tests share. Places are in the room's own squares.
import test_tabs { BrowserTab, css }

pub fn room() -> Text { css("#room") }

// A picture that isn't tilted is 26 squares across, counting the frame.
fn pixels_to(tab: BrowserTab, canvas: Str, squares: F64) -> F64 {
  (squares + 1.0) / 26.0 * tab.bounding_box(canvas).width
}

pub fn color_at(tab: BrowserTab, canvas: Str, x: F64, y: F64) -> Text {
  color = tab.color_at(canvas, pixels_to(tab, canvas, x), pixels_to(tab, canvas, y))
  "#{color.r.hex(2)}{color.g.hex(2)}{color.b.hex(2)}"
}
