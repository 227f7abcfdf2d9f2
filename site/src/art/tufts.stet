// A sheet of small pictures of tufts. Stamping thousands of these is much faster than drawing each
// strand, and lets every one have shading and a shadow.
import browser
import random
import ../rules/paper { Paper }
import ./color { Color, color_of }

const shades = 7
const cuts = 4
const strands = 2

// These are in pixels. A tuft hangs down from the top, with a margin round it for its shadow.
const tuft_width = 20.0
const tuft_height = 56.0
const margin = 7.0
const frame_width = tuft_width + 2.0 * margin
const frame_height = tuft_height + 2.0 * margin

pub type Sheet { picture: ImageBitmap }

pub fn Sheet.new() -> Sheet {
  canvas = OffscreenCanvas(frame_width * F64(shades * cuts), frame_height * F64(Paper.all.size))
  pen = canvas.get_context("2d") else panic("a new canvas has a 2D context")
  for paper in Paper.all {
    for shade in 0..shades {
      for cut in 0..cuts {
        (left, top) = corner_of(paper, shade, cut)
        pen.set_transform(1, 0, 0, 1, left + margin, top + margin)
        draw_tuft(pen, color_of(paper).lit(0.82 + 0.06 * F64(shade)), cut)
      }
    }
  }

  Sheet { picture: canvas.transfer_to_image_bitmap() }
}

// Draws a tuft that's 1 wide and hangs from the origin down to 1, for the pen's transform to place.
// `light` and `cut` go from 0 to 1.
pub fn Sheet.stamp(self, pen: CanvasRenderingContext2D, paper: Paper, light: F64, cut: F64) {
  (left, top) = corner_of(paper, pick(light, shades), pick(cut, cuts))
  (width, height) = (frame_width / tuft_width, frame_height / tuft_height)
  (x, y) = (-width / 2.0, -margin / tuft_height)
  pen.draw_image(@picture, left, top, frame_width, frame_height, x, y, width, height)
}

fn pick(share: F64, count: Size) -> Int { (share * F64(count)).to_int_clamped(0, count - 1) }

fn corner_of(paper: Paper, shade: Int, cut: Int) -> (F64, F64) {
  (frame_width * F64(shade * cuts + cut), frame_height * F64(Int(paper)))
}

fn draw_tuft(pen: OffscreenCanvasRenderingContext2D, color: Color, cut: Int) {
  var rng = random.new(cut)
  width = tuft_width / F64(strands)
  pen.shadow_color = "rgb(30 0 20 / 0.5)"
  pen.shadow_blur = 4
  pen.shadow_offset_y = 4
  for strand in 0..strands {
    left = F64(strand) * width
    (length, lean) = (tuft_height * (0.9 + 0.1 * rng.float()), 4.0 * rng.float() - 2.0)
    pen.fill_style = shading(pen, color.lit(0.96 + 0.08 * rng.float()), length)
    pen.begin_path()
    pen.move_to(left - 1.0, 0)
    pen.line_to(left + width + 1.0, 0)
    pen.line_to(left + width + lean - 0.8, length - 3.0 * rng.float())
    pen.line_to(left + lean + 0.8, length - 3.0 * rng.float())
    pen.fill()
  }
}

// A strand curls up toward the light at its tip.
fn shading(pen: OffscreenCanvasRenderingContext2D, color: Color, length: F64) -> CanvasGradient {
  gradient = pen.create_linear_gradient(0, 0, 0, length)
  gradient.add_color_stop(0, color.lit(0.8).css())
  gradient.add_color_stop(0.6, color.css())
  gradient.add_color_stop(1, color.lit(1.14).css())
  gradient
}
