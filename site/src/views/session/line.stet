// The line that's being drawn, if there is one. It waits through any other work, and isn't saved.
import ../../rules/trace { Trace }
import ../../rules/vector { Vector }
import ./guides { saved_guides }

pub helper unfinished_line(guides: saved_guides) {
  pub var trace: Trace? = none

  // This begins a line, if there isn't one and there's room for it.
  pub fn pin_corner(corner: Vector) {
    if edit @trace is some(line) {
      line.pin(corner)
    } else if not guides.bench.is_full() {
      @trace = Trace(corner)
    }
  }

  pub fn extend(toward: Vector, is_straight: Bool) {
    if edit @trace is some(line) {
      if is_straight { line.pull_straight(toward) } else { line.extend(toward) }
    }
  }

  // This takes back a drag, unless the player has dropped the whole line since it began.
  pub fn restore(earlier: Trace?) {
    if @trace is not none { @trace = earlier }
  }

  pub fn drop() { @trace = none }
}
