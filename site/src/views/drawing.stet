// Turns the pointer and the keys on the panel into a new line.
import ../rules/trace { Trace }
import ../rules/vector { Vector, center }
import ./input { arrow_move, pointed_at }
import ./pointer { PointerAct }
import ./session { session }

// It does nothing while a guide is picked.
pub helper drawer(work: session) {
  // Only the pointer that began a line may go on with it, so a resting palm does nothing.
  var pointer: Int? = none

  // This is the line that was waiting when the pointer came down, if one was.
  var waiting: Trace? = none

  // This is where the mouse or the arrows have come to, which is where a corner would be pinned.
  pub var tip: Vector? = none
  var has_focus = false

  // A waiting line is shown as going on to the tip.
  pub live loose_end = if @pointer is none { @tip } else { none }

  // A line that a pointer was drawing waits like any other, and the keys go on from its end.
  task stand_by {
    run while work.is_adjusting

    @pointer = none
    @tip = none
  }

  pub fn follow(act: PointerAct) {
    if work.is_adjusting { return }
    match act.phase {
      :down => press(act.event)
      :move => move(act.event)
      :up => lift(act.event)
      :cancel => interrupt(act.event)
    }
  }

  fn press(event: PointerEvent) {
    if event.button != 0 or (@pointer else event.id) != event.id { return }
    @pointer = event.id
    @waiting = work.line.trace
    work.line.pin_corner(pointed_at(event))
  }

  fn move(event: PointerEvent) {
    @tip = if event.touch { none } else { pointed_at(event) }
    if @pointer == event.id { work.line.extend(pointed_at(event), event.shift) }
  }

  fn lift(event: PointerEvent) {
    if @pointer != event.id { return }
    @pointer = none
    work.finish_line()
  }

  fn interrupt(event: PointerEvent) {
    if @pointer != event.id { return }
    @pointer = none
    work.line.restore(@waiting)
  }

  pub fn lose_pointer() { @tip = none }

  // The keys draw in straight runs, from one pinned corner to the next.
  pub fn press_key(event: KeyEvent) {
    if work.is_adjusting or @pointer is not none { return }
    if event.ctrl or event.meta or event.alt { return }
    spot = @tip else work.line.trace?.end() else center
    if arrow_move(event) is some(way) {
      @tip = (spot + way).kept_on_panel()
    } else if event.key is " " | "Enter" and not event.repeat {
      @tip = spot
      work.line.pin_corner(spot)
      if event.key == "Enter" { work.finish_line() }
    } else {
      return
    }

    event.prevent_default()
  }

  // The keys go on from a waiting line's last corner, even if the mouse is resting on the panel.
  pub fn gain_focus() {
    if not @has_focus and @pointer is none and work.line.trace is not none { @tip = none }
    @has_focus = true
  }

  pub fn lose_focus() {
    @tip = none
    @has_focus = false
  }
}
