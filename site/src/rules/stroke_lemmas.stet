part of stroke

// A run goes from one point to the next, and a dot has one that goes nowhere.
spec fn run_count(stroke: Stroke) -> Int { max(stroke.points.size - 1, 1) }

spec fn repeat_of(stroke: Stroke, run: Int, turn: Turn, is_mirrored: Bool) -> Segment {
  from = turned(stroke.points[run], turn)
  to = turned(stroke.points[min(run + 1, stroke.points.size - 1)], turn)
  if is_mirrored {
    Segment { from: mirrored(from), to: mirrored(to) }
  } else {
    Segment { from, to }
  }
}

spec fn has_repeats(segments: [Segment], stroke: Stroke, turn: Turn) -> Bool {
  every run in 0..run_count(stroke) {
    segments.has(repeat_of(stroke, run, turn, false))
      and segments.has(repeat_of(stroke, run, turn, stroke.fold.is_mirrored))
  }
}

spec fn is_repeat(stroke: Stroke, segment: Segment) -> Bool {
  any turn: Turn {
    stroke.fold.has(turn) and is_repeat_by(stroke, turn, segment)
  }
}

spec fn is_repeat_by(stroke: Stroke, turn: Turn, segment: Segment) -> Bool {
  any run in 0..run_count(stroke) {
    segment == repeat_of(stroke, run, turn, false)
      or segment == repeat_of(stroke, run, turn, stroke.fold.is_mirrored)
  }
}

// A fold has as many turns as it says, spaced evenly round the circle.
pub proof fn turns_are_even(fold: Fold) {
  claim every step in 0..fold.turns {
    any turn: Turn { fold.has(turn) and turn.degrees * fold.turns == 360 * step }
  }

  claim every turn: Turn {
    if fold.has(turn) {
      any step in 0..fold.turns { turn.degrees * fold.turns == 360 * step }
    }
  }
}

// However it's repeated, the line that the player drew is in its guide, just where it was drawn.
pub proof fn lies_where_drawn(stroke: Stroke) {
  spec points = stroke.points
  spec segments = stroke.guide().segments
  claim if points is [only] { segments.has(Segment { from: only, to: only }) }
  claim every end in 1..points.size {
    segments.has(Segment { from: points[end - 1], to: points[end] })
  }
}

// A mirrored guide is exactly the same on both sides, so rounding can't make it lopsided.
pub proof fn mirrors_exactly(stroke: Stroke, segment: Segment) {
  require stroke.fold.is_mirrored and stroke.guide().segments.has(segment)
  claim stroke.guide().segments
    .has(Segment { from: mirrored(segment.from), to: mirrored(segment.to) })
}
