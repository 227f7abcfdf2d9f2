import ../rules/helpers { at }

expect svg_path([xy(10, 20), xy(30.26, 5)], :mirror) == "M10.0,20.0 30.3,5.0h0M90.0,20.0 69.7,5.0h0"

test "the repeats that are shown while drawing are those that get laid, to a quarter of a cell" {
  fold = Fold.all[each(0..Fold.all.size)]
  stroke = Stroke { paper: :red, fold, points: [at(100, 1), at(7, 188)] }
  shown = copies(stroke.points.map(position_of), fold).flat_map(path => path)
  laid = stroke.guide().segments.flat_map(segment => [segment.from, segment.to].list())
  expect shown.size == laid.size
  for index, point in laid {
    miss = position_of(point) - shown[index]
    expect max(miss.x.abs(), miss.y.abs()) < 0.2501
  }
}
