// A large picture of a panel, to keep.
import browser
import ../rules/panel { Panel }
import ../rules/vector { panel_size }
import ./fringe { fringe_of }
import ./paint { paint_fringe }

const pixels = 1600.0

// Gives none if the browser couldn't make the picture.
pub fn portrait_of(panel: Panel) -> Blob? {
  canvas = try document.create_element("canvas").as<HTMLCanvasElement>()
  canvas.width = pixels
  canvas.height = pixels
  pen = try canvas.get_context("2d")
  pen.scale(pixels / panel_size, pixels / panel_size)
  paint_fringe(pen, fringe_of(panel))
  await canvas.blob("image/png")
}
