// The work on one panel, which the workshop's views share. Its parts are in session/, and here are
// the acts that touch more than one of them.
import ../designs/project { Project }
import ../rules/adjust { larger, smaller }
import ../rules/paper { Paper }
import ../rules/score { score }
import ../rules/stroke { Fold, Stroke }
import ./session/choices { chooser }
import ./session/drag { dragger }
import ./session/guides { Step, saved_guides }
import ./session/line { unfinished_line }
import ./session/pick { picker }

pub helper session(project: Project) {
  pub live slug = project.slug()
  pub live design = project.design()
  pub live papers: List<Paper> = @design?.papers() else Paper.all

  pub live guides = saved_guides(project, on.outside_change: put_down())
  pub live choices = chooser(@papers[0], @design?.motif.fold else Fold.six)
  pub live line = unfinished_line(@guides)
  pub live pick = picker(@guides)
  pub live drag = dragger(@guides, @pick)

  // This is the guide whose button has the pointer or the focus. It stands out on the board.
  pub var singled_out: Size? = none

  pub live is_adjusting = @pick.index is not none
  pub live shown_paper = @pick.stroke?.paper else @choices.paper
  pub live shown_fold = @pick.stroke?.fold else @choices.fold

  pub live right = if @design is some(design) {
    score(@guides.bench.panel, design.target)
  } else {
    0
  }

  // While there's a drag or a line, that's the thing to undo, and there's nothing to redo.
  live has_unfinished = @drag.is_under_way or @line.trace is not none
  pub live can_undo = @has_unfinished or @guides.bench.can_undo()
  pub live can_redo = not @has_unfinished and @guides.bench.can_redo()

  pub fn single_out(index: Size?) { @singled_out = index }

  pub fn pick_guide(index: Size) {
    if @pick.index != index { put_down() }
    @pick.take_up(index)
  }

  pub fn put_down() {
    @drag.drop()
    @pick.put_down()
  }

  pub fn cancel() {
    if @drag.is_under_way {
      @drag.drop()
    } else if @is_adjusting {
      put_down()
    } else {
      @line.drop()
    }
  }

  pub fn choose_paper(paper: Paper) {
    if @pick.stroke is some(stroke) {
      adjust(Stroke { ..stroke, paper })
    } else {
      @choices.set_paper(paper)
    }
  }

  pub fn choose_fold(fold: Fold) {
    if @pick.stroke is some(stroke) {
      adjust(Stroke { ..stroke, fold })
    } else {
      @choices.set_fold(fold)
    }
  }

  pub fn make_larger() {
    if not @drag.is_under_way and @pick.stroke is some(stroke) {
      adjust(larger(stroke)) catch refusal { @pick.set_refusal(refusal) }
    }
  }

  pub fn make_smaller() {
    if @pick.stroke is some(stroke) { adjust(smaller(stroke)) }
  }

  fn adjust(stroke: Stroke) {
    if not @drag.is_under_way and @pick.index is some(index) { change(:adjust(index, stroke)) }
  }

  // If the handle was held back, the reason stays up to be read.
  pub fn let_go() {
    if @drag.finish() is some(stroke) and @pick.index is some(index) {
      change(:adjust(index, stroke), keeps_refusal: true)
    }
  }

  // If another tab has taken the last place, the line goes on waiting.
  pub fn finish_line() {
    if @line.trace is some(trace) { change(:add(trace.stroke(@choices.paper, @choices.fold))) }
  }

  pub fn remove_picked() {
    if @pick.index is some(index) { change(:remove(index)) }
  }

  pub fn clear() { change(:clear) }

  pub fn undo() {
    if @drag.is_under_way {
      @drag.drop()
    } else if @line.trace is not none {
      @line.drop()
    } else if @can_undo {
      change(:undo)
    }
  }

  pub fn redo() {
    if @can_redo { change(:redo) }
  }

  // Every step goes through here, so that the line and the pick can follow it.
  fn change(step: Step, keeps_refusal: Bool = false) {
    @singled_out = none
    if not keeps_refusal { @pick.set_refusal(none) }
    before = copy @guides.bench.strokes
    if not @guides.take_step(step) { return }
    if step is :add(_) { @line.drop() }
    if @guides.bench.strokes.size != before.size { put_down() }
    @pick.mend_mark(step, before)
  }

  pub fn keep_best() { @guides.keep_best(@right) }
}
