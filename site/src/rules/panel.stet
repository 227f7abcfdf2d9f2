// The rule of the panel: every cell takes the color of its nearest guide, and a tie goes to the
// guide that was drawn earlier.
import ./geometry {
  Cell, Point, Segment, cell_count, gap, middle_of, nothing_is_nearer, scaled_distance,
}
import ./paper { Paper }

// All that one stroke lays down, which needn't be in one piece.
pub data Guide { paper: Paper, segments: List<Segment> } where segments.size > 0

// Says which guide a cell's fringe grows from, and which of its segments.
pub data Source { guide: Size, segment: Segment }

pub type Panel { pub readonly guides: List<Guide> = [], pub readonly sources: List<Source> = [] }
  // From the first guide on, each cell has just one source, so none is bare or covered twice.
  claim @sources.size == if @guides.is_empty() { 0 } else { cell_count }
  claim every cell, source in @sources { is_nearest(@guides, middle_of(cell), source) }

// The source is part of its guide, no part of any guide is nearer, and all of every earlier guide
// is farther.
spec fn is_nearest(guides: [Guide], point: Point, source: Source) -> Bool {
  own = gap(point, source.segment)
  source.guide < guides.size
    and guides[source.guide].segments.has(source.segment)
    and every index, guide in guides {
      every segment in guide.segments {
        if index < source.guide {
          own.is_less(gap(point, segment))
        } else {
          not gap(point, segment).is_less(own)
        }
      }
    }
}

pub fn Panel.new() -> Panel {
  claim result.guides.is_empty()

  Panel {}
}

pub fn Panel.lay(edit self, take guide: Guide) {
  claim @guides == old @guides + [old guide]

  // A new guide only takes cells for itself, and never disturbs the rest of the work.
  claim every cell, source in old @sources {
    @sources[cell] == source or @sources[cell].guide == old @guides.size
  }

  @guides.push(guide)
  var sources = List<Source>()
  for cell in 0..cell_count {
    invariant sources.size == cell

    sources.push(contest(@guides, middle_of(cell), @sources.get(cell)))
  }

  @sources = sources
}

// Decides between the last of the guides and `holder`, which is the nearest of those before it.
fn contest(guides: [Guide], point: Point, holder: Source?) -> Source {
  require guides.size > 0
  proved require match holder {
    some(source) => is_nearest(guides[..guides.size - 1], point, source)
    none => guides.size == 1
  }

  claim is_nearest(guides, point, result)
  claim holder == result or result.guide == guides.size - 1

  last = guides.size - 1
  rival = Source { guide: last, segment: closest(guides[last], point) }
  held = holder else return rival
  (rival_gap, held_gap) = (gap(point, rival.segment), gap(point, held.segment))
  if rival_gap.is_less(held_gap) {
    // It beats the nearest of the earlier guides, so it beats them all.
    prove every guide in guides[..last] {
      every segment in guide.segments { rival_gap.is_less(gap(point, segment)) }
    }

    return rival
  }

  // The new guide's closest part is no nearer, so the holder stays. That includes a tie.
  prove every segment in guides[last].segments { not gap(point, segment).is_less(held_gap) }

  held
}

// Only the cells that the guide held are contested again.
pub fn Panel.without(self, index: Size) -> Panel {
  require index < @guides.size
  claim result.guides == @guides[..index] + @guides[index + 1..]

  guides = @guides[..index] + @guides[index + 1..]
  if guides.is_empty() { return Panel() }
  sources = List.filled_by(cell_count, cell => {
    source_without(@guides, index, guides, middle_of(cell), @sources[cell])
  })

  Panel { guides, sources }
}

fn source_without(
  before: [Guide],
  index: Size,
  after: [Guide],
  point: Point,
  held: Source,
) -> Source {
  proved require index < before.size and after == before[..index] + before[index + 1..]
  proved require after.size > 0 and is_nearest(before, point, held)
  claim is_nearest(after, point, result)

  if held.guide < index { return held }
  if held.guide > index { return Source { ..held, guide: held.guide - 1 } }
  var holder = contest(after[..1], point, none)
  for last in 1..after.size { holder = contest(after[..last + 1], point, holder) }

  holder
}

// The new guide takes this place in ties. It's the only one that's measured, so this is quick
// enough to do at every move of a drag.
pub fn Panel.with_guide(self, index: Size, guide: Guide) -> Panel {
  require index <= @guides.size
  claim result.guides == @guides[..index] + [guide] + @guides[index..]

  guides = @guides[..index] + [guide] + @guides[index..]
  sources = List.filled_by(cell_count, cell => {
    source_with(@guides, index, guides, middle_of(cell), @sources.get(cell))
  })

  Panel { guides, sources }
}

fn source_with(
  before: [Guide],
  index: Size,
  after: [Guide],
  point: Point,
  holder: Source?,
) -> Source {
  proved require index < after.size and before == after[..index] + after[index + 1..]
  proved require if holder is some(held) {
    is_nearest(before, point, held)
  } else {
    before.is_empty()
  }

  claim is_nearest(after, point, result)

  rival = Source { guide: index, segment: closest(after[index], point) }
  held = holder else return rival
  (rival_gap, held_gap) = (gap(point, rival.segment), gap(point, held.segment))
  if rival_gap.is_less(held_gap) {
    // It beats the nearest of the other guides, so it beats them all.
    prove every guide in before {
      every segment in guide.segments { rival_gap.is_less(gap(point, segment)) }
    }

    return rival
  }

  // The new guide is no nearer, so it can only win a tie, and only against a later guide.
  prove every segment in after[index].segments { not gap(point, segment).is_less(held_gap) }

  if held.guide < index { return held }
  if held_gap.is_less(rival_gap) {
    prove every segment in after[index].segments { held_gap.is_less(gap(point, segment)) }

    return Source { ..held, guide: held.guide + 1 }
  }

  prove every guide in before {
    every segment in guide.segments { not gap(point, segment).is_less(rival_gap) }
  }

  prove every guide in before[..index] {
    every segment in guide.segments { rival_gap.is_less(gap(point, segment)) }
  }

  rival
}

// Makes the panel have just these guides. The work on those that it has already is kept, if guides
// are only added or just one is changed.
pub fn Panel.set_guides(edit self, guides: [Guide]) {
  claim @guides == guides

  if only_change(@guides, guides) is some(index) {
    self = @without(index).with_guide(index, guides[index])
  }

  if @guides.size > guides.size or @guides != guides[..@guides.size] { self = Panel() }
  for index in @guides.size..guides.size { @lay(guides[index]) }
}

fn only_change(before: [Guide], after: [Guide]) -> Size? {
  if before.size != after.size { return none }
  var changed = List<Size>()
  for index, guide in after {
    if guide != before[index] { changed.push(index) }
  }

  if changed is [index] { index } else { none }
}

fn closest(guide: Guide, point: Point) -> Segment {
  claim guide.segments.has(result)
  claim every segment in guide.segments { not gap(point, segment).is_less(gap(point, result)) }

  var best = guide.segments[0], least = gap(point, best)
  for index, segment in guide.segments {
    invariant guide.segments.has(best) and least == gap(point, best)
    invariant every passed in guide.segments[..index] { not gap(point, passed).is_less(least) }

    candidate = gap(point, segment)
    if candidate.is_less(least) {
      best = segment
      least = candidate
    }
  }

  best
}

// A cell has no paper only while the panel has no guides.
pub fn Panel.paper_at(self, cell: Cell) -> Paper? {
  claim (result is none) == @guides.is_empty()
  claim if not @guides.is_empty() { result == @guides[@sources[cell].guide].paper }

  source = try @sources.get(cell)
  @guides[source.guide].paper
}

// The rule above leans on `is_less`, so this says what must never happen without it. A guide that
// runs through the middle of a cell loses that cell only to an earlier one that does too.
pub proof fn keeps_its_own_cells(panel: Panel, cell: Cell, index: Size, segment: Segment) {
  require index < panel.guides.size and panel.guides[index].segments.has(segment)
  require gap(middle_of(cell), segment).top == 0
  claim panel.sources[cell].guide <= index
  claim gap(middle_of(cell), panel.sources[cell].segment).top == 0
}

// This is the rule again, without `is_less`. Take any spot at all on any guide, `part / whole` of
// the way along a segment. It's no nearer to a cell than the cell's own guide is, and it's farther
// if it's on an earlier guide.
pub proof fn no_spot_is_nearer(
  panel: Panel,
  cell: Cell,
  index: Size,
  segment: Segment,
  part: Int,
  whole: Int,
) {
  require index < panel.guides.size and panel.guides[index].segments.has(segment)
  require 0 <= part <= whole and whole > 0

  spec own = gap(middle_of(cell), panel.sources[cell].segment)
  spec distance = scaled_distance(middle_of(cell), segment, part, whole)
  claim own.top * whole * whole <= distance * own.bottom
  claim if index < panel.sources[cell].guide { own.top * whole * whole < distance * own.bottom }

  nothing_is_nearer(middle_of(cell), segment, part, whole)
}

// The guides alone decide the colors, however a panel came by them. So saved work comes back the
// same.
pub proof fn guides_decide_colors(first: Panel, second: Panel, cell: Cell) {
  require first.guides == second.guides
  claim first.paper_at(cell) == second.paper_at(cell)
}
