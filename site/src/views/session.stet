// The state of the work on one panel, which the workshop's views share.
import ../designs/project { Project }
import ../rules/adjust { Handle, Refusal, handles_of, larger, smaller }
import ../rules/bench { Bench }
import ../rules/drag { Drag, Grip }
import ../rules/paper { Paper }
import ../rules/score { score }
import ../rules/stroke { Fold, Stroke }
import ../rules/trace { Trace }
import ../rules/vector { Vector }
import ./saved { saved_work }

pub type Step = add(Stroke) | adjust(Size, Stroke) | remove(Size) | clear | undo | redo

// The helps that can be drawn over the panel.
pub table Aid | label: Str | tip: Str {
  outline     | "Outline"  | "Trace the design's borders"
  misses      | "Misses"   | "Dot each wrong cell with the color that it should be"
  hint        | "Hint"     | "Show the designer's own guide for this paper"
}

pub helper session(project: Project) {
  pub live slug = project.slug()
  pub live design = project.design()
  pub live papers: List<Paper> = @design?.papers() else Paper.all
  live saved = saved_work(project, on.outside_change: follow_other_tab())
  pub var bench = Bench(@saved.strokes)

  // These two are chosen for drawing, and are kept while a guide is picked.
  pub var paper = @papers[0]
  pub var fold = @design?.motif.fold else Fold.six
  pub var aids: List<Aid> = [:outline]

  // This is the line that's being drawn, if there is one. It waits through any other work.
  pub var trace: Trace? = none

  // This is the guide whose button has the pointer or the focus. It stands out on the board.
  pub var singled_out: Size? = none

  // This is the guide that's being adjusted.
  pub var picked: Size? = none
  pub live picked_stroke = @picked.map(index => @bench.strokes[index])
  pub live shown_paper = @picked_stroke?.paper else @paper
  pub live shown_fold = @picked_stroke?.fold else @fold

  // This is the adjustment that's under way. The bench and the save know nothing of it.
  pub var drag: Drag? = none

  // This is true while a drag's moves come too fast for the fringe to be painted at each.
  pub var is_sweeping = false

  // This is why the latest bend or Larger was held back. It outlasts a drag, so that it can be
  // read.
  pub var refusal: Refusal? = none

  // The arrows move this handle, or else the whole guide.
  pub var mark: Handle? = none
  pub live shown_mark = @mark.map(handle => @drag?.renumbered(handle) else handle)

  // The other guides are measured once for a whole drag.
  live others = @picked.map(index => @bench.panel.without(index))
  live dragged = if @drag is some(drag) and drag.stroke != drag.start { drag.stroke } else { none }

  // This is the panel that letting go would give.
  pub live shown_panel = if @dragged is some(stroke)
      and @picked is some(index)
      and @others is some(others) {
    others.with_guide(index, stroke.guide())
  } else {
    @bench.panel
  }

  pub live right = if @design is some(design) { score(@bench.panel, design.target) } else { 0 }
  pub live best = @saved.best
  pub live has_unreadable_save = @saved.is_unreadable

  // While there's a drag or a line, that's the thing to undo, and there's nothing to redo.
  pub live can_undo = @drag is not none or @trace is not none or @bench.can_undo()
  pub live can_redo = @drag is none and @trace is none and @bench.can_redo()

  pub fn choose_paper(chosen: Paper) {
    if @picked_stroke is some(stroke) {
      adjust(Stroke { ..stroke, paper: chosen })
    } else {
      @paper = chosen
    }
  }

  pub fn choose_fold(chosen: Fold) {
    if @picked_stroke is some(stroke) {
      adjust(Stroke { ..stroke, fold: chosen })
    } else {
      @fold = chosen
    }
  }

  pub fn single_out(index: Size?) { @singled_out = index }

  pub fn toggle(aid: Aid) {
    if @aids.has(aid) { @aids.retain(other => other != aid) } else { @aids.push(aid) }
  }

  // This begins a line, if there isn't one and there's room for it.
  pub fn pin_corner(corner: Vector) {
    if edit @trace is some(line) {
      line.pin(corner)
    } else if not @bench.is_full() {
      @trace = Trace(corner)
    }
  }

  pub fn extend_line(toward: Vector, is_straight: Bool) {
    if edit @trace is some(line) {
      if is_straight { line.pull_straight(toward) } else { line.extend(toward) }
    }
  }

  pub fn finish_line() {
    if @trace is some(line) { change(:add(line.stroke(@paper, @fold))) }
  }

  // This takes back a drag, unless the player has dropped the whole line since it began.
  pub fn restore_line(earlier: Trace?) {
    if @trace is not none { @trace = earlier }
  }

  pub fn pick(index: Size) {
    if @picked != index { put_down() }
    @picked = index
  }

  pub fn put_down() {
    drop_drag()
    @picked = none
    @mark = none
  }

  pub fn mark_next() {
    handles = handles_of(@picked_stroke else return)
    place = handles.find_where(handle => @mark == handle)
    @mark = handles.get(place.map(it => it + 1) else 0)
    @refusal = none
  }

  pub fn remove_picked() {
    if @picked is some(index) { change(:remove(index)) }
  }

  pub fn make_larger() {
    if @drag is none and @picked_stroke is some(stroke) {
      adjust(larger(stroke)) catch refusal { @refusal = refusal }
    }
  }

  pub fn make_smaller() {
    if @picked_stroke is some(stroke) { adjust(smaller(stroke)) }
  }

  fn adjust(stroke: Stroke) {
    if @drag is none and @picked is some(index) { change(:adjust(index, stroke)) }
  }

  pub fn begin_drag(grip: Grip) {
    drop_drag()
    @drag = @picked_stroke.map(stroke => Drag(stroke, grip))
  }

  pub fn pull(offset: Vector, is_sweeping: Bool) {
    if edit @drag is some(drag) {
      drag.pull(offset)
      @refusal = drag.refusal
      @is_sweeping = is_sweeping
    }
  }

  pub fn let_go() {
    @mark = @shown_mark
    ended = @drag.take() else return
    @is_sweeping = false
    adjust(ended.stroke)
    if @picked is not none { @refusal = ended.refusal }
  }

  pub fn drop_drag() {
    @drag = none
    @is_sweeping = false
    @refusal = none
  }

  pub fn cancel() {
    if @drag is not none {
      drop_drag()
    } else if @picked is not none {
      put_down()
    } else {
      @trace = none
    }
  }

  pub fn change(step: Step) {
    // With no step to take, nothing is saved either, since that would replace an unreadable save.
    if (step is :undo and not @can_undo) or (step is :redo and not @can_redo) { return }
    if step is :undo and (@drag is not none or @trace is not none) {
      if @drag is not none { drop_drag() } else { @trace = none }
      return
    }

    @singled_out = none
    @refusal = none

    // A tab that was frozen may have missed another's work. A new line can be added to that, but
    // any other step was meant for the guides that were showing.
    shown = copy @bench.strokes
    @saved.read_again()
    if @bench.strokes != shown and step is not :add(_) { return }

    match step {
      // Another tab has taken the last place, so the line waits.
      :add(_) if @bench.is_full() => return
      :add(stroke) => {
        @bench.add(stroke)
        @trace = none
      }
      :adjust(index, stroke) if stroke == shown[index] => return
      :adjust(index, stroke) => @bench.adjust(index, stroke)
      :remove(index) => @bench.remove(index)
      :clear => @bench.clear()
      :undo => @bench.undo()
      :redo => @bench.redo()
    }

    if @bench.strokes.size != shown.size { put_down() }
    if @picked is some(index) and @mark is some(mark) {
      stroke = @bench.strokes[index]
      is_renumbered = step is :undo | :redo and stroke.points.size != shown[index].points.size
      if is_renumbered or not mark.is_on(stroke) { @mark = none }
    }

    @saved.keep_strokes(@bench.strokes)
  }

  pub fn keep_best() { @saved.keep_best(@right) }

  // The history starts again, or Undo would wipe out the other tab's work.
  fn follow_other_tab() {
    if @saved.strokes == @bench.strokes { return }
    put_down()
    @bench = Bench(@saved.strokes)
  }
}
