// The state of the work on one panel, which the workshop's views share.
import ../designs/design { Design }
import ../rules/bench { Bench }
import ../rules/paper { Paper }
import ../rules/score { score }
import ../rules/trace { Trace }
import ../rules/vector { Vector }

pub helper session(given: Design) {
  pub live design = given
  pub var bench = Bench([])
  pub var paper = given.papers()[0]
  pub var fold = given.motif.fold

  // This is the line that's being drawn, if there is one.
  pub var trace: Trace? = none

  pub live right = score(@bench.panel, given.target)

  pub fn choose_paper(chosen: Paper) { @paper = chosen }

  pub fn begin_line(start: Vector) {
    if not @bench.is_full() { @trace = Trace(start) }
  }

  pub fn extend_line(toward: Vector, is_straight: Bool) {
    if edit @trace is some(line) {
      if is_straight { line.pull_straight(toward) } else { line.extend(toward) }
    }
  }

  pub fn finish_line() {
    if @trace.take() is some(line) { @bench.add(line.stroke(@paper, @fold)) }
  }

  pub fn cancel_line() { @trace = none }
}
