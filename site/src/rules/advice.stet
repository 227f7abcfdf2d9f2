// What to tell the player next, which teaches the game a sentence at a time.
import ./adjust { Handle, Refusal }
import ./bench { Bench }
import ./geometry { cell_count }
import ./panel { Panel }
import ./paper { Paper }
import ./score { Target, is_right }
import ./stroke { most_points }
import ./trace { Trace, cord_length }

const full_advice =
  "That's all of your guides. Press one's picture to adjust it, or join the parade."

pub fn free_advice(bench: Bench) -> Text {
  if bench.is_full() { return full_advice }
  if bench.strokes.size > 1 {
    return "Draw some more, or press a guide's small picture to move it, bend it or change its paper."
  }

  "There's no design here, and no judges. Try a few curves in different papers, and see where they meet."
}

pub fn advice(bench: Bench, target: Target) -> Text {
  if bench.strokes.is_empty() {
    return "Pick a paper, and draw a line down the middle of a shape of that color. A tap makes a dot."
  }

  (paper, count) =
    most_missed(bench.panel, target) else return "Not a cell out of place. Take it to the parade!"
  if bench.is_full() { return full_advice }

  if bench.strokes.all(stroke => stroke.paper == bench.strokes[0].paper) {
    return "Rows spread until they meet another color. Pick one, and draw on the other side of a border."
  }

  "{paper.label} is missing from {count.with_noun("cell", "cells")}. Colors meet halfway between their guides. Press one's picture to adjust it."
}

// An unfinished line needs advice only if something is in its way.
pub fn line_advice(bench: Bench, line: Trace) -> Text? {
  if bench.is_full() {
    return "The panel is full. Remove a guide to make room for your line."
  }

  if line.is_out_of_cord() { return "That's the end of the cord, so let go to lay it." }
  none
}

// `mark` is the handle that the arrows would move.
pub fn adjusting_advice(mark: Handle?) -> Text {
  match mark {
    none =>
      "Drag a handle to bend this guide, or anywhere else to move it. Or use the arrows and Space."
    some(:corner(index)) => "The arrows move corner {index + 1}. Space steps on."
    some(:midway(index)) => "The arrows make a new corner after corner {index + 1}. Space steps on."
  }
}

pub fn reason_for(refusal: Refusal) -> Text {
  match refusal {
    :too_many_corners =>
      "A guide can have only {most_points} corners, so there's no room for another."
    :too_long => "A guide can be only {cord_length.to_fixed(0)} cells long, so this one can't stretch that far."
    :off_panel => "This guide can't be any larger, or a corner would leave the panel."
  }
}

// The paper that's wanted in the most wrong cells, and how many those are.
fn most_missed(panel: Panel, target: Target) -> (Paper, Int)? {
  var misses = Map<Paper, Int>()
  for cell in 0..cell_count {
    if not is_right(panel, target, cell) { misses.get_or_insert(target[cell], 0) += 1 }
  }

  misses.map((paper, count) => (paper, count)).max_by(((_, count)) => count)
}
