// The feathers round a costume's panel. The pen's origin is the middle of the panel.
import browser
import math { pi }
import ../rules/paper { Paper }
import ../rules/vector { Vector, xy }
import ./color { Color, color_of }
import ./pen { Pen, add_line, stroke_with }

// There are this many on each side of the top one, and they fan this far round, in radians.
const plumes_a_side = 13
const spread = 2.15
const barbs = 22

pub fn paint_plumes(pen: Pen, papers: [Paper], beat: F64) {
  // The longer ones stand behind, in the gaps between the shorter.
  for is_long in [true, false] {
    for place in -plumes_a_side..=plumes_a_side {
      if (place % 2 == 0) != is_long { continue }
      angle = spread * F64(place) / F64(plumes_a_side)
      color = color_of(papers[place.abs() % papers.size]).lit(if is_long { 0.85 } else { 1.0 })
      length = (if is_long { 33.0 } else { 25.0 }) * (0.88 + 0.12 * (2.0 * angle).cos().abs())
      bend = 0.14 * angle - 0.45 * (pi * beat - 1.2 - 0.5 * angle).sin()
      paint_plume(pen, spine(angle, length, bend), color)
    }
  }
}

// The quill starts just behind the panel's edge, and curls more toward its tip.
fn spine(angle: F64, length: F64, bend: F64) -> List<Vector> {
  outward = xy(0, -1).turned(angle)
  var spine = [outward * (47.0 / max(outward.x.abs(), outward.y.abs()))].list()
  for barb in 0..barbs {
    share = F64(barb) / F64(barbs)
    spine.push(spine[barb] + outward.turned(bend * share * share * 2.0) * (length / F64(barbs)))
  }

  spine
}

fn paint_plume(pen: Pen, spine: [Vector], color: Color) {
  for (side, light) in [(-1.0, 1.08), (1.0, 0.86)] {
    pen.begin_path()
    for barb in 0..barbs {
      share = F64(barb + 1) / F64(barbs)
      along = spine[barb + 1] - spine[barb]
      reach = 2.5 + 5.5 * (pi * share.pow(1.3) * 0.92).sin()
      way = along.turned(side * (0.95 - 0.75 * share * share)) / along.length()
      add_line(pen, spine[barb], spine[barb] + way * reach)
    }

    stroke_with(pen, color.lit(light).css(), 0.95)
  }

  pen.begin_path()
  for joint in spine { pen.line_to(joint.x, joint.y) }
  stroke_with(pen, color.lit(1.5).css(), 0.45)
}
