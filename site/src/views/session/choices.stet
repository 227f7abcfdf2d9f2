// What the player has chosen to draw with, and to see over the panel.
import ../../rules/paper { Paper }
import ../../rules/stroke { Fold }

// The helps that can be drawn over the panel.
pub table Aid | label: Str | tip: Str {
  outline     | "Outline"  | "Trace the design's borders"
  misses      | "Misses"   | "Dot each wrong cell with the color that it should be"
  hint        | "Hint"     | "Show the designer's own guide for this paper"
}

pub helper chooser(first_paper: Paper, first_fold: Fold) {
  // These two are for drawing, and are kept while a guide is picked.
  pub var paper = first_paper
  pub var fold = first_fold
  pub var aids: List<Aid> = [:outline]

  pub fn set_paper(chosen: Paper) { @paper = chosen }
  pub fn set_fold(chosen: Fold) { @fold = chosen }

  pub fn toggle(aid: Aid) {
    if @aids.has(aid) { @aids.retain(other => other != aid) } else { @aids.push(aid) }
  }
}
