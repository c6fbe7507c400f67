import browser

// A square canvas that stays sharp at any size. It asks to be painted whenever its size or its
// `subject` changes, so a picture that's standing still costs nothing.
pub view Canvas<T: Equal + Copy + Owned>(
  subject: T,
  on.paint: CanvasRenderingContext2D,
  ...canvas,
) {
  var pen: CanvasRenderingContext2D? = none
  var pixels = 0

  fn watch_size(element: HTMLCanvasElement) {
    @pen = element.get_context("2d")
    ResizeObserver(_ => {
      @pixels = (F64(element.client_width) * window.device_pixel_ratio).to_int_clamped(1, 4096)
    }).observe(element)
  }

  task repaint {
    restart on subject, @pixels

    // A change of size wipes the canvas, so that has to come first.
    await next_draw()
    if @pen is some(pen) { await on.paint(pen) }
  }

  <canvas width={@pixels} height={@pixels} on.mount={watch_size(element)} ...></canvas>
}
