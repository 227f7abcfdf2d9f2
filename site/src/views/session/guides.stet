// The open panel's guides, kept the same as those that the browser has saved.
import ../../designs/project { Project }
import ../../rules/bench { Bench }
import ../../rules/score { Score }
import ../../rules/stroke { Stroke }
import ../saved { saved_work }

// The guides change only by a step, or by another tab. Each step that's taken is saved, and nothing
// else is.
pub type Step = add(Stroke) | adjust(Size, Stroke) | remove(Size) | clear | undo | redo

// `on.outside_change` comes just before another tab's guides replace these.
pub helper saved_guides(project: Project, on.outside_change) {
  live saved = saved_work(project, on.outside_change: follow_other_tab())
  pub var bench = Bench(@saved.strokes)
  pub live best = @saved.best
  pub live has_unreadable_save = @saved.is_unreadable

  // Returns false if the step is dropped.
  pub fn take_step(step: Step) -> Bool {
    // A new line can be added to another tab's work, but any other step was meant for the guides
    // that were showing.
    is_stale = catch_up() and step is not :add(_)
    if is_stale or not would_change(@bench, step) { return false }

    match step {
      :add(stroke) => @bench.add(stroke)
      :adjust(index, stroke) => @bench.adjust(index, stroke)
      :remove(index) => @bench.remove(index)
      :clear => @bench.clear()
      :undo => @bench.undo()
      :redo => @bench.redo()
    }

    @saved.keep_strokes(@bench.strokes)
    true
  }

  pub fn keep_best(paraded: Score) { @saved.keep_best(paraded) }

  // A tab that was frozen may have missed another's work. Returns true if it had.
  fn catch_up() -> Bool {
    shown = copy @bench.strokes
    @saved.read_again()
    @bench.strokes != shown
  }

  // The history starts again, or Undo would wipe out the other tab's work.
  fn follow_other_tab() {
    if @saved.strokes == @bench.strokes { return }
    on.outside_change()
    @bench = Bench(@saved.strokes)
  }
}

// A step that changes nothing mustn't be saved, since that would replace an unreadable save.
fn would_change(bench: Bench, step: Step) -> Bool {
  match step {
    :add(_) => not bench.is_full()
    :adjust(index, stroke) => stroke != bench.strokes[index]
    :remove(_) | :clear => not bench.strokes.is_empty()
    :undo => bench.can_undo()
    :redo => bench.can_redo()
  }
}
