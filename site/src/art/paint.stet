// Paints fringe. The pen's units are cells, from the panel's top left corner.
import browser
import math { pi }
import ../rules/panel { Guide }
import ../rules/vector { Vector, panel_size, position_of, xy }
import ./color { color_of }
import ./fringe { Fringe, Tuft, distance_of, row_depth }
import ./growth { sprouting }
import ./pen { Pen, add_circle, add_line, fill_with, noise, paint_cells, stroke_with }
import ./tufts { Sheet }

// The light comes from above, and a little from the left.
const toward_light = xy(-0.5, -0.86)
const bead_spacing = 2.2

var sheet: Sheet? = none

fn tuft_sheet() -> Sheet {
  made = @sheet else Sheet()
  @sheet = made
  made
}

// The rows have grown as far as `front` from their guides. They ruffle if they're given the
// beat of a dance.
pub data Pose { front: F64 = F64.infinity(), beat: F64? = none }

pub fn paint_fringe(pen: Pen, fringe: Fringe, pose: Pose = Pose {}) {
  paint_backing(pen, fringe, pose)
  paint_rows(pen, fringe, pose)
  paint_cords(pen, fringe.guides)
}

// Each cell is first covered in its own color, so that no cardboard shows between the strands.
fn paint_backing(pen: Pen, fringe: Fringe, pose: Pose) {
  paint_cells(pen, cell => {
    patch = try fringe.patch_at(cell)
    if patch.distance + row_depth < pose.front { color_of(patch.paper) * 0.8 } else { none }
  })
}

// The outer rows go down first, so that each row lies over the one beyond it.
fn paint_rows(pen: Pen, fringe: Fringe, pose: Pose) {
  stamps = tuft_sheet()
  frame = pen.get_transform()
  (right, down, origin) = (xy(frame.a, frame.b), xy(frame.c, frame.d), xy(frame.e, frame.f))
  for index, row in reverse fringe.rows {
    grown = min((pose.front - distance_of(index)) / sprouting, 1.0)
    if grown <= 0.0 { continue }
    for tuft in row {
      (reach, light) = posed(tuft, grown, pose.beat)
      root = origin + right * tuft.root.x + down * tuft.root.y
      across = (right * tuft.heading.y - down * tuft.heading.x) * tuft.width * 1.08
      along = right * reach.x + down * reach.y
      pen.set_transform(across.x, across.y, along.x, along.y, root.x, root.y)
      stamps.stamp(pen, tuft.paper, light, noise(tuft.site, 3))
    }
  }

  pen.set_transform(right.x, right.y, down.x, down.y, origin.x, origin.y)
}

// Gives the way from the tuft's root to its tip, and how much light it catches. No two lie quite
// alike, and one that's still sprouting is brighter.
fn posed(tuft: Tuft, grown: F64, beat: F64?) -> (Vector, F64) {
  heading = tuft.heading.turned(0.12 * (noise(tuft.site, 1) - 0.5))
  light = 0.35 + 0.25 * heading.dot(toward_light) + 0.3 * noise(tuft.site, 2) + (1.0 - grown)
  reach = heading * tuft.length * grown.sqrt()
  moment = beat else return (reach, light)

  // A gust crosses the panel at each step. It lifts the tufts that face it, and bends the rest.
  gust = (pi * moment - 0.075 * tuft.root.x - 0.04 * tuft.root.y + 0.9 * noise(tuft.site, 4)).sin()
  (reach + xy(0.3, -0.08) * gust * reach.length(), light + 0.3 * gust * (0.6 - heading.x))
}

// A cord is cut off at the panel's edge. Where two cross, the earlier has the cell, so it's on top.
fn paint_cords(pen: Pen, guides: [Guide]) {
  pen.save()
  pen.begin_path()
  pen.rect(0, 0, panel_size, panel_size)
  pen.clip()
  for guide in reverse guides { paint_cord(pen, guide) }
  pen.restore()
}

// A guide shows as a cord that's strung with beads.
fn paint_cord(pen: Pen, guide: Guide) {
  color = color_of(guide.paper)
  pen.begin_path()
  for segment in guide.segments {
    add_line(pen, position_of(segment.from), position_of(segment.to) + 0.001)
  }

  stroke_with(pen, color.lit(0.5).css(), 1.7)
  stroke_with(pen, color.lit(0.85).css(), 1.2)

  beads = beads_along(guide)
  pen.begin_path()
  for bead in beads { add_circle(pen, bead, 0.62) }
  fill_with(pen, color.lit(1.35).css())
  pen.begin_path()
  for bead in beads { add_circle(pen, bead + toward_light * 0.2, 0.22) }
  fill_with(pen, "white")
}

fn beads_along(guide: Guide) -> List<Vector> {
  var beads = List<Vector>(), next = 0.0
  for index, segment in guide.segments {
    if index > 0 and guide.segments[index - 1].to != segment.from { next = 0.0 }
    (from, to) = (position_of(segment.from), position_of(segment.to))
    length = (to - from).length()
    while next <= length {
      beads.push(from + (to - from) * (next / max(length, 0.001)))
      next += bead_spacing
    }

    next -= length
  }

  beads
}
