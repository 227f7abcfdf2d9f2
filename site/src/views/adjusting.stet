// Turns the pointer and the keys on the panel into adjustments of the picked guide.
import ../rules/drag { Grip, as_drawn, grip_at }
import ../rules/vector { Vector, panel_size }
import ./input { arrow_move, position_of }
import ./session { session }

// In pixels, how far from a handle a press can take it, and how far a tap can wander.
table Pointer | reach: F64 | slack: F64 {
  mouse       | 14.0       | 3.0
  finger      | 22.0       | 6.0
}

// `slack` is in cells.
data Press { id: Int, spot: Vector, slack: F64 }

// `offset` is how far the arrow has asked to go since it went down.
data Hold { key: Text, offset: Vector = Vector {} }

pub helper adjuster(work: session) {
  // Only the pointer that began a drag may go on with it.
  var pressed: Press? = none
  var held: Hold? = none

  pub fn press(event: PointerEvent) {
    if event.button != 0 or (@pressed?.id else event.id) != event.id { return }
    end_hold()
    stroke = work.picked_stroke else return
    pointer = if event.touch or event.pen { Pointer.finger } else { Pointer.mouse }
    (spot, pixel) = (position_of(event), panel_size / event.width)
    @pressed = Press { id: event.id, spot, slack: pointer.slack * pixel }
    work.begin_drag(grip_at(stroke, spot, pointer.reach * pixel))
  }

  pub fn move(event: PointerEvent) {
    if @pressed is some(pressed) and pressed.id == event.id {
      offset = position_of(event) - pressed.spot
      if work.is_sweeping or offset.length() >= pressed.slack {
        work.pull(offset, is_sweeping: true)
      }
    }
  }

  pub fn lift(event: PointerEvent) {
    if @pressed?.id != event.id { return }
    @pressed = none
    work.let_go()
  }

  pub fn interrupt(event: PointerEvent) {
    if @pressed?.id != event.id { return }
    @pressed = none
    work.drop_drag()
  }

  // An arrow is a drag that lasts until it's let go, so a held one is one step.
  pub fn press_key(event: KeyEvent) {
    if event.ctrl or event.meta or event.alt or event.key is "Shift" | "Escape" { return }
    if event.key == " " or arrow_move(event) is not none { event.prevent_default() }
    if @pressed is not none { return }
    if not event.repeat { begin_key(event) }
    if edit @held is some(held) and held.key == event.key and arrow_move(event) is some(way) {
      held.offset += way
      work.pull(held.offset, is_sweeping: event.repeat)
    }
  }

  // A quick typist presses the next key before the arrow is up.
  fn begin_key(event: KeyEvent) {
    end_hold()
    if event.key == " " { work.mark_next() }
    if arrow_move(event) is not none {
      @held = Hold { key: event.key }
      work.begin_drag(work.mark.map(handle => Grip.handle(handle)) else as_drawn)
    }
  }

  pub fn lift_key(event: KeyEvent) {
    if @held?.key == event.key { end_hold() }
  }

  pub fn end_hold() {
    if @held.take() is not none { work.let_go() }
  }
}
