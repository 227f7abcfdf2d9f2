// A canvas that keeps its pixels in step with its size on the screen.
import browser
import ../art/pen { Pen }
import ../rules/vector { panel_size }

// Past this, more pixels cost time and add nothing that can be seen.
const finest_ratio = 2.0

// The size is in the canvas's own pixels.
pub data Surface { pen: Pen, width: F64, height: F64 }

// Wipes the canvas, and gives a pen for which it's 100 wide, as the panel is.
pub fn Surface.wiped(self) -> Pen {
  @pen.reset_transform()
  @pen.clear_rect(0, 0, @width, @height)
  @pen.scale(@width / panel_size, @width / panel_size)
  @pen
}

pub fn Surface.snapshot(self) -> OffscreenCanvas {
  picture = OffscreenCanvas(@width, @height)
  if picture.get_context("2d") is some(pen) { pen.draw_image(@pen.canvas, 0, 0) }
  picture
}

pub fn prefers_stillness() -> Bool { Window.matches_media("(prefers-reduced-motion: reduce)") }

// `surface` changes whenever the canvas has been resized, and so needs to be painted again.
pub view Canvas(edit surface: Surface?, ...canvas) {
  fn fit(element: HTMLCanvasElement) {
    ratio = min(window.device_pixel_ratio, finest_ratio)
    width = (F64(element.client_width) * ratio).round()
    height = (F64(element.client_height) * ratio).round()
    if width < 1.0 or height < 1.0 { return }
    if @surface is some(fitted) and (fitted.width, fitted.height) == (width, height) { return }
    element.width = width
    element.height = height
    @surface = element.get_context("2d").map(pen => Surface { pen, width, height })
  }

  <canvas on.mount={ResizeObserver(_ => fit(element)).observe(element)} ...></canvas>
}
