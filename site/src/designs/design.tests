import ../rules/score { score }

const first_designs = 2 * motif_count

test "the designer's own strokes match the design perfectly" {
  design = numbered(each(1..=motif_count))
  var panel = Panel()
  panel.set_guides(design.strokes.map(stroke => stroke.guide()))
  expect score(panel, design.target) == 10_000
}

test "a design has a handful of colors, each of which shows and none of which wins a ribbon alone" {
  design = numbered(each(1..=first_designs))
  expect 4 <= design.strokes.size <= 6 and Set.of(design.papers()).size == design.strokes.size
  for paper in design.papers() {
    expect 30 <= design.target.count(wanted => wanted == paper) < 7000
  }
}

test "a number always gives the same design, and its motif comes back changed" {
  expect numbered(4) == numbered(4)
  expect numbered(13).motif == numbered(4).motif
  expect numbered(13).strokes.map(stroke => stroke.points)
    != numbered(4).strokes.map(stroke => stroke.points)
}

test "the last design can be made" { expect numbered(last_number).motif == :mask }
