// Paints a design as flat color, which shows its borders and gives away nothing about its grain.
import browser
import ../rules/score { Target }
import ./color { color_of }
import ./outline { Outline }
import ./pen { Pen, add_line, paint_cells, stroke_with }

pub fn paint_design(pen: Pen, target: Target) {
  paint_cells(pen, cell => color_of(target[cell]))
  add_outline(pen, target)
  stroke_with(pen, "#1c1226", 1.1)
}

// The line is light with dark edges, so that it shows on any paper.
pub fn paint_chalk_outline(pen: Pen, target: Target) {
  add_outline(pen, target)
  stroke_with(pen, "rgb(28 18 38 / 0.7)", 0.62)
  stroke_with(pen, "white", 0.26)
}

fn add_outline(pen: Pen, target: Target) {
  pen.begin_path()
  for (from, to) in Outline(target).lines() { add_line(pen, from, to) }
}
