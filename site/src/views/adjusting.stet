// Turns the pointer and the keys on the panel into adjustments of the picked guide.
import ../rules/drag { grip_at }
import ../rules/vector { Vector, panel_size, xy }
import ./session { session }

// In pixels, how far from a handle a press can take it, and how far a tap can wander.
table Pointer | reach: F64 | slack: F64 {
  mouse       | 14.0       | 3.0
  finger      | 22.0       | 6.0
}

// `slack` is in cells.
data Press { id: Int, spot: Vector, slack: F64 }

pub fn position_of(event: PointerEvent) -> Vector {
  xy(event.x, event.y) * (panel_size / event.width)
}

pub helper adjuster(work: session) {
  // Only the pointer that began a drag may go on with it.
  var pressed: Press? = none

  pub fn press(event: PointerEvent) {
    if event.button != 0 or (@pressed?.id else event.id) != event.id { return }
    stroke = work.picked_stroke else return
    pointer = if event.touch or event.pen { Pointer.finger } else { Pointer.mouse }
    (spot, pixel) = (position_of(event), panel_size / event.width)
    @pressed = Press { id: event.id, spot, slack: pointer.slack * pixel }
    work.begin_drag(grip_at(stroke, spot, pointer.reach * pixel))
  }

  pub fn move(event: PointerEvent) {
    if @pressed is some(pressed) and pressed.id == event.id {
      offset = position_of(event) - pressed.spot
      if work.is_sweeping or offset.length() >= pressed.slack {
        work.pull(offset, is_sweeping: true)
      }
    }
  }

  pub fn lift(event: PointerEvent) {
    if @pressed?.id != event.id { return }
    @pressed = none
    work.let_go()
  }

  pub fn interrupt(event: PointerEvent) {
    if @pressed?.id != event.id { return }
    @pressed = none
    work.drop_drag()
  }
}
