// The state of the work on one panel, which the workshop's views share.
import ../designs/project { Project }
import ../rules/adjust { Handle, Refusal, handles_of, larger, smaller }
import ../rules/drag { Drag, Grip }
import ../rules/paper { Paper }
import ../rules/score { score }
import ../rules/stroke { Fold, Stroke }
import ../rules/trace { Trace }
import ../rules/vector { Vector }
import ./guides { Step, saved_guides }

// The helps that can be drawn over the panel.
pub table Aid | label: Str | tip: Str {
  outline     | "Outline"  | "Trace the design's borders"
  misses      | "Misses"   | "Dot each wrong cell with the color that it should be"
  hint        | "Hint"     | "Show the designer's own guide for this paper"
}

pub helper session(project: Project) {
  pub live slug = project.slug()
  pub live design = project.design()
  pub live papers: List<Paper> = @design?.papers() else Paper.all
  pub live guides = saved_guides(project, on.outside_change: put_down())

  // These two are chosen for drawing, and are kept while a guide is picked.
  pub var paper = @papers[0]
  pub var fold = @design?.motif.fold else Fold.six
  pub var aids: List<Aid> = [:outline]

  // This is the line that's being drawn, if there is one. It waits through any other work.
  pub var trace: Trace? = none

  // This is the guide whose button has the pointer or the focus. It stands out on the board.
  pub var singled_out: Size? = none

  // This is the guide that's being adjusted.
  pub var picked: Size? = none
  pub live picked_stroke = @picked.map(index => @guides.bench.strokes[index])
  pub live shown_paper = @picked_stroke?.paper else @paper
  pub live shown_fold = @picked_stroke?.fold else @fold

  // This is the adjustment that's under way. The bench and the save know nothing of it.
  pub var drag: Drag? = none

  // This is true while a drag's moves come too fast for the fringe to be painted at each.
  pub var is_sweeping = false

  // This is why the latest bend or Larger was held back. It outlasts a drag, so that it can be
  // read.
  pub var refusal: Refusal? = none

  // The arrows move this handle, or else the whole guide.
  pub var mark: Handle? = none
  pub live shown_mark = @mark.map(handle => @drag?.renumbered(handle) else handle)

  // The other guides are measured once for a whole drag.
  live others = @picked.map(index => @guides.bench.panel.without(index))
  live dragged = if @drag is some(drag) and drag.stroke != drag.start { drag.stroke } else { none }

  // This is the panel that letting go would give.
  pub live shown_panel = if @dragged is some(stroke)
      and @picked is some(index)
      and @others is some(others) {
    others.with_guide(index, stroke.guide())
  } else {
    @guides.bench.panel
  }

  pub live right = if @design is some(design) {
    score(@guides.bench.panel, design.target)
  } else {
    0
  }

  // While there's a drag or a line, that's the thing to undo, and there's nothing to redo.
  pub live can_undo = @drag is not none or @trace is not none or @guides.bench.can_undo()
  pub live can_redo = @drag is none and @trace is none and @guides.bench.can_redo()

  pub fn choose_paper(chosen: Paper) {
    if @picked_stroke is some(stroke) {
      adjust(Stroke { ..stroke, paper: chosen })
    } else {
      @paper = chosen
    }
  }

  pub fn choose_fold(chosen: Fold) {
    if @picked_stroke is some(stroke) {
      adjust(Stroke { ..stroke, fold: chosen })
    } else {
      @fold = chosen
    }
  }

  pub fn single_out(index: Size?) { @singled_out = index }

  pub fn toggle(aid: Aid) {
    if @aids.has(aid) { @aids.retain(other => other != aid) } else { @aids.push(aid) }
  }

  // This begins a line, if there isn't one and there's room for it.
  pub fn pin_corner(corner: Vector) {
    if edit @trace is some(line) {
      line.pin(corner)
    } else if not @guides.bench.is_full() {
      @trace = Trace(corner)
    }
  }

  pub fn extend_line(toward: Vector, is_straight: Bool) {
    if edit @trace is some(line) {
      if is_straight { line.pull_straight(toward) } else { line.extend(toward) }
    }
  }

  // If another tab has taken the last place, the line goes on waiting.
  pub fn finish_line() {
    if @trace is some(line) { change(:add(line.stroke(@paper, @fold))) }
  }

  // This takes back a drag, unless the player has dropped the whole line since it began.
  pub fn restore_line(earlier: Trace?) {
    if @trace is not none { @trace = earlier }
  }

  pub fn pick(index: Size) {
    if @picked != index { put_down() }
    @picked = index
  }

  pub fn put_down() {
    drop_drag()
    @picked = none
    @mark = none
  }

  pub fn mark_next() {
    handles = handles_of(@picked_stroke else return)
    place = handles.find_where(handle => @mark == handle)
    @mark = handles.get(place.map(it => it + 1) else 0)
    @refusal = none
  }

  pub fn remove_picked() {
    if @picked is some(index) { change(:remove(index)) }
  }

  pub fn make_larger() {
    if @drag is none and @picked_stroke is some(stroke) {
      adjust(larger(stroke)) catch refusal { @refusal = refusal }
    }
  }

  pub fn make_smaller() {
    if @picked_stroke is some(stroke) { adjust(smaller(stroke)) }
  }

  fn adjust(stroke: Stroke) {
    if @drag is none and @picked is some(index) { change(:adjust(index, stroke)) }
  }

  pub fn begin_drag(grip: Grip) {
    drop_drag()
    @drag = @picked_stroke.map(stroke => Drag(stroke, grip))
  }

  pub fn pull(offset: Vector, is_sweeping: Bool) {
    if edit @drag is some(drag) {
      drag.pull(offset)
      @refusal = drag.refusal
      @is_sweeping = is_sweeping
    }
  }

  pub fn let_go() {
    @mark = @shown_mark
    ended = @drag.take() else return
    @is_sweeping = false

    // If the handle was held back, the reason stays up to be read.
    if @picked is some(index) { change(:adjust(index, ended.stroke), keeps_refusal: true) }
  }

  pub fn drop_drag() {
    @drag = none
    @is_sweeping = false
    @refusal = none
  }

  pub fn cancel() {
    if @drag is not none {
      drop_drag()
    } else if @picked is not none {
      put_down()
    } else {
      @trace = none
    }
  }

  pub fn undo() {
    if @drag is not none {
      drop_drag()
    } else if @trace is not none {
      @trace = none
    } else if @can_undo {
      change(:undo)
    }
  }

  pub fn redo() {
    if @can_redo { change(:redo) }
  }

  pub fn clear() { change(:clear) }

  // Every step goes through here, so that the line and the pick can follow it.
  fn change(step: Step, keeps_refusal: Bool = false) {
    @singled_out = none
    if not keeps_refusal { @refusal = none }
    before = copy @guides.bench.strokes
    if not @guides.take_step(step) { return }
    if step is :add(_) { @trace = none }
    if @guides.bench.strokes.size != before.size { put_down() } else { mend_mark(step, before) }
  }

  fn mend_mark(step: Step, before: [Stroke]) {
    (some(index), some(handle)) = (@picked, @mark) else return
    stroke = @guides.bench.strokes[index]
    is_renumbered = step is :undo | :redo and stroke.points.size != before[index].points.size
    if is_renumbered or not handle.is_on(stroke) { @mark = none }
  }

  pub fn keep_best() { @guides.keep_best(@right) }
}
