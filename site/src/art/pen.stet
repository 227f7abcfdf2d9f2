// Small helpers for drawing on a canvas.
import browser
import math { tau }
import ../rules/geometry { Cell, cell_count, cells_across }
import ../rules/vector { Vector }
import ./color { Color }

pub type Pen = CanvasRenderingContext2D

pub fn add_line(pen: Pen, from: Vector, to: Vector) {
  pen.move_to(from.x, from.y)
  pen.line_to(to.x, to.y)
}

pub fn add_circle(pen: Pen, middle: Vector, radius: F64) {
  pen.move_to(middle.x + radius, middle.y)
  pen.arc(middle.x, middle.y, radius, 0, tau)
}

pub fn stroke_with(pen: Pen, color: Str, width: F64) {
  pen.stroke_style = color
  pen.line_width = width
  pen.line_cap = :round
  pen.line_join = :round
  pen.stroke()
}

pub fn fill_with(pen: Pen, color: Str) {
  pen.fill_style = color
  pen.fill()
}

// Fills each cell that's given a color, for a pen whose units are cells.
pub fn paint_cells(pen: Pen, color_for: fn(Cell) -> Color?) {
  var pixels = List.filled(4 * cell_count, u8(0))
  for cell in 0..cell_count {
    color = color_for(cell) else continue
    for index, part in [color.red, color.green, color.blue, 255.0] {
      pixels[4 * cell + index] = u8(part.to_int_clamped(0, 255))
    }
  }

  canvas = OffscreenCanvas(cells_across, cells_across)
  small = canvas.get_context("2d") else panic("a new canvas has a 2D context")
  small.put_image_data(ImageData(Uint8ClampedArray(pixels), cells_across), 0, 0)
  pen.draw_image(canvas, 0, 0)
}

// A number from 0 to 1 that looks random, and is always the same for the same arguments.
pub fn noise(index: Int, salt: F64) -> F64 {
  ((F64(index) * 12.9898 + salt * 78.233).floor_mod(tau).sin() * 43758.5453).floor_mod(1.0)
}
