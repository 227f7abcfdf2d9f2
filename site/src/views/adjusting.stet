// Turns the pointer and the keys on the panel into adjustments of the picked guide.
import ../rules/drag { Grip, as_drawn, grip_at }
import ../rules/vector { Vector, panel_size }
import ./input { arrow_move, pointed_at }
import ./pointer { PointerAct }
import ./session { session }

// In pixels, how far from a handle a press can take it, and how far a tap can wander.
table Pointer | reach: F64 | slack: F64 {
  mouse       | 14.0       | 3.0
  finger      | 22.0       | 6.0
}

// A pointer that's down on the picked guide. `spot` is where it came down, and `slack` is in cells.
data Grab { id: Int, spot: Vector, slack: F64 }

// `offset` is how far the arrow has asked to go since it went down.
data Hold { key: Text, offset: Vector = Vector {} }

// It does nothing until a guide is picked.
pub helper adjuster(work: session) {
  // Only the pointer that began a drag may go on with it.
  var grab: Grab? = none
  var held: Hold? = none

  // A pointer is followed until it lifts, even if its guide has been put down by then.
  pub fn follow(act: PointerAct) {
    match act.phase {
      :down => press(act.event)
      :move => move(act.event)
      :up => lift(act.event)
      :cancel => interrupt(act.event)
    }
  }

  fn press(event: PointerEvent) {
    if event.button != 0 or (@grab?.id else event.id) != event.id { return }
    end_hold()
    stroke = work.pick.stroke else return
    pointer = if event.touch or event.pen { Pointer.finger } else { Pointer.mouse }
    (spot, pixel) = (pointed_at(event), panel_size / event.width)
    @grab = Grab { id: event.id, spot, slack: pointer.slack * pixel }
    work.drag.begin(grip_at(stroke, spot, pointer.reach * pixel))
  }

  fn move(event: PointerEvent) {
    if @grab is some(grab) and grab.id == event.id {
      offset = pointed_at(event) - grab.spot
      if work.drag.is_sweeping or offset.length() >= grab.slack {
        work.drag.pull(offset, is_sweeping: true)
      }
    }
  }

  fn lift(event: PointerEvent) {
    if @grab?.id != event.id { return }
    @grab = none
    work.let_go()
  }

  fn interrupt(event: PointerEvent) {
    if @grab?.id != event.id { return }
    @grab = none
    work.drag.drop()
  }

  // An arrow is a drag that lasts until it's let go, so a held one is one step.
  pub fn press_key(event: KeyEvent) {
    if not work.is_adjusting { return }
    if event.ctrl or event.meta or event.alt or event.key is "Shift" | "Escape" { return }
    if event.key == " " or arrow_move(event) is not none { event.prevent_default() }
    if @grab is not none { return }
    if not event.repeat { begin_key(event) }
    if edit @held is some(held) and held.key == event.key and arrow_move(event) is some(way) {
      held.offset += way
      work.drag.pull(held.offset, is_sweeping: event.repeat)
    }
  }

  // A quick typist presses the next key before the arrow is up.
  fn begin_key(event: KeyEvent) {
    end_hold()
    if event.key == " " { work.pick.mark_next() }
    if arrow_move(event) is not none {
      @held = Hold { key: event.key }
      work.drag.begin(work.pick.mark.map(handle => Grip.handle(handle)) else as_drawn)
    }
  }

  pub fn lift_key(event: KeyEvent) {
    if @held?.key == event.key { end_hold() }
  }

  pub fn end_hold() {
    if @held.take() is not none { work.let_go() }
  }
}
