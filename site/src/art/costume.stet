// A dancer who carries the panel down the street.
import browser
import math { pi }
import ../rules/paper { Paper }
import ../rules/vector { Vector, center, panel_size, xy }
import ./color { color_of }
import ./fringe { Fringe }
import ./paint { Pose, paint_fringe }
import ./pen { Pen, add_circle, add_line, fill_with, stroke_with }
import ./plumes { paint_plumes }
import ./rhythm { beats_a_second }

// The panel takes this share of the picture's width, and its middle is this far down.
const panel_scale = 0.56
const panel_middle = xy(50, 49)

// When the dancer comes on, the rows all grow again together, at this many cells a second.
const growing_speed = 11.0

// The panel rocks about the dancer's hips, which are this far below its middle.
const hips = 48.0
const ground = 86.0

// The picture is a square that's 100 wide. The fringe mustn't be bare.
pub fn paint_costume(pen: Pen, fringe: Fringe, seconds: F64) {
  beat = seconds * beats_a_second
  papers = trimmings(fringe)
  body = xy(3.0 * (pi * beat / 2.0).sin(), hips - 1.8 * (pi * beat).sin().abs())
  pen.translate(panel_middle.x, panel_middle.y)
  pen.scale(panel_scale, panel_scale)
  paint_shadow(pen)
  for side in [-1.0, 1.0] { paint_leg(pen, body, side, beat, papers) }

  pen.translate(body.x, body.y)
  pen.rotate(0.045 * (pi * beat).sin())
  pen.translate(0, -hips)
  paint_plumes(pen, papers, beat)
  pen.translate(-center.x, -center.y)
  pen.fill_style = "#f3e7d0"
  pen.fill_rect(0, 0, panel_size, panel_size)
  paint_fringe(pen, fringe, pose: Pose { front: seconds * growing_speed, beat })
  paint_frame(pen, beat)
}

// The rest of the costume is in the panel's colors, apart from black, which the night would hide.
fn trimmings(fringe: Fringe) -> List<Paper> {
  var papers = List<Paper>()
  for guide in fringe.guides {
    if guide.paper != :black and not papers.has(guide.paper) { papers.push(guide.paper) }
  }

  if papers.is_empty() { [:gold] } else { papers }
}

fn paint_shadow(pen: Pen) {
  pen.begin_path()
  pen.ellipse(0, ground, 44, 3.5, 0, 0, 2.0 * pi)
  fill_with(pen, "rgb(0 0 0 / 0.4)")
}

// The trousers are tiers of fringe, over white shoes.
fn paint_leg(pen: Pen, body: Vector, side: F64, beat: F64, papers: [Paper]) {
  lift = max(side * (pi * beat).sin(), 0.0)
  (hip, foot) =
    (body + xy(9.0 * side, 0), xy(side * (14.0 + 3.0 * lift), ground - 3.0 - 9.0 * lift))
  pen.begin_path()
  add_line(pen, foot, foot + xy(6.5 * side, 0.8 + 2.0 * lift))
  stroke_with(pen, Paper.white.color, 5.5)

  tiers = 6
  for tier in reverse 0..tiers {
    share = F64(tier) / F64(tiers)
    knee = xy(side * (2.0 + 7.0 * lift) * (pi * share).sin(), 0)
    top = hip + (foot - hip) * share * 0.94 + knee
    color = color_of(papers[tier % papers.size])
    for strand in -4..=4 {
      root = top + xy(F64(strand) * (1.55 - 0.5 * share), 0)
      pen.begin_path()
      add_line(pen, root, root + xy(0.3 * F64(strand) - 1.2 * (pi * beat).cos(), 5.5))
      stroke_with(pen, color.lit(if strand % 2 == 0 { 1.0 } else { 0.78 }).css(), 1.6)
    }
  }
}

// A gold frame that's set with mirrors, which flash in turn.
fn paint_frame(pen: Pen, beat: F64) {
  pen.begin_path()
  pen.rect(-1.6, -1.6, panel_size + 3.2, panel_size + 3.2)
  stroke_with(pen, "#5c3a06", 4.2)
  stroke_with(pen, "#e0a615", 3.0)

  mirrors_a_side = 16
  for side in 0..4 {
    for index in 0..mirrors_a_side {
      spot = xy(-51.6 + 103.2 * F64(index) / F64(mirrors_a_side), -51.6)
      flash = max((pi * (F64(index) / 4.0 - beat)).sin(), 0.0).powi(4)
      pen.begin_path()
      add_circle(
        pen,
        center + spot.turned(F64(side) * pi / 2.0),
        if index == 0 { 2.6 } else { 1.15 + 0.3 * flash },
      )
      fill_with(pen, color_of(:aqua).lit(1.45 + 0.55 * flash).css())
      stroke_with(pen, "#7a4f0a", 0.3)
    }
  }
}
