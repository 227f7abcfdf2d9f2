// Paints a design as flat color, which shows its borders and gives away nothing about its grain.
import browser
import ../rules/geometry { cell_count, middle_of }
import ../rules/panel { Panel }
import ../rules/paper { Paper }
import ../rules/score { Target, is_right }
import ../rules/vector { position_of }
import ./color { color_of }
import ./outline { Outline }
import ./pen { Pen, add_circle, add_line, fill_with, paint_cells, stroke_with }

pub fn paint_design(pen: Pen, target: Target) {
  paint_cells(pen, cell => color_of(target[cell]))
  add_outline(pen, target)
  stroke_with(pen, "#1c1226", 1.1)
}

pub fn paint_flat(pen: Pen, panel: Panel) {
  paint_cells(pen, cell => panel.paper_at(cell).map(color_of))
}

// The line is light with dark edges, so that it shows on any paper.
pub fn paint_chalk_outline(pen: Pen, target: Target) {
  add_outline(pen, target)
  stroke_with(pen, "rgb(28 18 38 / 0.7)", 0.62)
  stroke_with(pen, "white", 0.26)
}

// Puts a dot on each wrong cell, in the color that it should be.
pub fn paint_misses(pen: Pen, panel: Panel, target: Target) {
  for paper in Paper.all {
    pen.begin_path()
    for cell in 0..cell_count {
      if target[cell] == paper and not is_right(panel, target, cell) {
        add_circle(pen, position_of(middle_of(cell)), 0.3)
      }
    }

    fill_with(pen, paper.color)
  }
}

fn add_outline(pen: Pen, target: Target) {
  pen.begin_path()
  for (from, to) in Outline(target).lines() { add_line(pen, from, to) }
}
