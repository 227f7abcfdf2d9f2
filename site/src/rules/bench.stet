// The player's work on one panel, and the steps that led to it.
import extra/undo { History }
import ./geometry { Cell }
import ./panel { Guide, Panel }
import ./stroke { Stroke }

pub const most_guides = 8

// Any change can be undone, so this is more than anyone could make.
const most_steps = 1_000_000_000

// They're in the order that they were drawn.
pub type Strokes = List<Stroke> where it.size <= most_guides

pub type Bench {
  pub readonly strokes: Strokes,
  pub readonly panel: Panel,
  history: History<Strokes>,
}
  // Whatever has been added, removed or undone, the panel is fringed from just these strokes.
  claim is_fringed_from(@panel, @strokes)
  claim @history.max_steps == most_steps

spec fn is_fringed_from(panel: Panel, strokes: [Stroke]) -> Bool {
  panel.guides.size == strokes.size
    and every index, stroke in strokes { panel.guides[index] == stroke.guide() }
}

pub fn Bench.new(take strokes: Strokes) -> Bench {
  claim result.strokes == old strokes

  // So neither Undo nor Redo can wipe out work that has just been opened.
  claim not result.can_undo() and not result.can_redo()

  var panel = Panel()
  refringe(edit panel, strokes)
  Bench { strokes, panel, history: History<Strokes>.new(max_steps: most_steps) }
}

fn refringe(edit panel: Panel, strokes: [Stroke]) {
  claim is_fringed_from(panel, strokes)

  var guides = List<Guide>()
  for stroke in strokes { guides.push(stroke.guide()) }
  panel.set_guides(guides)
}

pub fn Bench.is_full(self) -> Bool { @strokes.size == most_guides }
pub fn Bench.can_undo(self) -> Bool { @history.can_undo() }
pub fn Bench.can_redo(self) -> Bool { @history.can_redo() }

// Does nothing if the panel has all the guides that it may.
pub fn Bench.add(edit self, stroke: Stroke) {
  claim @strokes == if old @strokes.size == 8 { old @strokes } else { old @strokes + [stroke] }
  claim if old @strokes.size < 8 { is_changed_from(self, old @strokes) }

  if not @is_full() { @change_to(@strokes + [stroke]) }
}

pub fn Bench.remove(edit self, index: Size) {
  require index < @strokes.size
  claim @strokes == (old @strokes)[..index] + (old @strokes)[index + 1..]
  claim is_changed_from(self, old @strokes)

  @change_to(@strokes[..index] + @strokes[index + 1..])
}

// The stroke takes the old one's place in ties. If it's no different, there's no step.
pub fn Bench.adjust(edit self, index: Size, stroke: Stroke) {
  require index < @strokes.size
  claim @strokes.size == old @strokes.size and @strokes[index] == stroke
  claim every other, kept in old @strokes { other == index or @strokes[other] == kept }
  claim if stroke == old @strokes[index] {
    identical(self, old self)
  } else {
    is_changed_from(self, old @strokes)
  }

  if stroke != @strokes[index] {
    @change_to(@strokes[..index] + [stroke] + @strokes[index + 1..])
  }
}

pub fn Bench.clear(edit self) {
  claim @strokes.is_empty()
  claim if not (old @strokes).is_empty() { is_changed_from(self, old @strokes) }

  if not @strokes.is_empty() { @change_to([]) }
}

pub fn Bench.undo(edit self) {
  claim if old @can_undo() { @can_redo() and redone(self).strokes == old @strokes }
  claim if not old @can_undo() { @strokes == old @strokes }

  @history.undo(edit @strokes)
  refringe(edit @panel, @strokes)
}

pub fn Bench.redo(edit self) {
  claim if old @can_redo() { @can_undo() and undone(self).strokes == old @strokes }
  claim if not old @can_redo() { @strokes == old @strokes }

  @history.redo(edit @strokes)
  refringe(edit @panel, @strokes)
}

fn Bench.change_to(edit self, take strokes: Strokes) {
  @history.record(replace(edit @strokes, strokes))
  refringe(edit @panel, @strokes)
}

// Undo would bring these strokes back, and there's nothing to redo over the change.
spec fn is_changed_from(bench: Bench, strokes: Strokes) -> Bool {
  bench.can_undo() and undone(bench).strokes == strokes and not bench.can_redo()
}

// What's shown during a drag has the colors of any bench with the strokes that letting go would
// give, whether that was adjusted, laid afresh or reopened.
pub proof fn adjusts_as_shown(bench: Bench, index: Size, stroke: Stroke, after: Bench, cell: Cell) {
  require index < bench.strokes.size
  require after.strokes == bench.strokes[..index] + [stroke] + bench.strokes[index + 1..]
  claim if bench.panel.without(index).with_guide(index, stroke.guide()) returns shown {
    shown.paper_at(cell) == after.panel.paper_at(cell)
  }
}

// These two let a claim say what Undo or Redo would do next.
fn undone(take bench: Bench) -> Bench {
  bench.undo()
  bench
}

fn redone(take bench: Bench) -> Bench {
  bench.redo()
  bench
}
