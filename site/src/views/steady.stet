// A step of Undo or Redo can change the height of the score or the advice, or take away the picked
// guide's buttons. This moves the page to make up for it, so that a run of presses all land.
import browser
import ../rules/vector { Vector, xy }
import ./session { session }

pub type Direction = undo | redo

// The page stays moved until `release`, since moving it back could also be under a finger.
pub helper steadier(work: session) {
  // A phone on its side has another layout for adjusting, which no scrolling could make up for.
  pub var keeps_layout = false

  // In pixels, the room that's added to the left of the workshop and above it.
  pub var margin = Vector {}

  // The page can be scrolled at least this far, however short it has become.
  pub var reach = 0.0

  pub action step(direction: Direction) {
    queue if running

    before = buttons_spot()
    was_adjusting = work.is_adjusting
    if direction == :undo { work.undo() } else { work.redo() }
    if was_adjusting and not work.is_adjusting { @keeps_layout = true }
    await next_draw()

    // If it would have to scroll up past its top, a margin makes up the rest.
    scroll = window.scroll_y - @margin.y + (buttons_spot() - before).y
    @margin.y = max(-scroll, 0.0)
    @reach = max(scroll, 0.0)
    await next_draw()
    window.scroll_to(top: @reach, behavior: :instant)

    // A scroll bar may have come or gone. The workshop is centered, so it moves half of its margin.
    @margin.x += 2.0 * (before - buttons_spot()).x
  }

  pub fn release() { (@keeps_layout, @margin, @reach) = (false, Vector {}, 0.0) }

  // A phone's height also changes as it scrolls, so only a new width means a new layout.
  task follow_window {
    loop {
      width = Window.size().0
      await Window.wait_for(["resize"])
      if Window.size().0 != width { release() }
    }
  }
}

fn buttons_spot() -> Vector {
  box = document.element("section.guides").get_bounding_client_rect()
  xy(box.right, box.top)
}
