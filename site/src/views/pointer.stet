// Hands the panel its pointer events as a page that kept up would get them: every move, each after
// any tap that came before it, and none of the rest of a double press.
import browser
import ./press as presses { Press }

pub type Phase = down | move | up | cancel
pub data Act { phase: Phase, event: PointerEvent }

pub helper pointer_queue(on.act: Act) {
  // Each has the press that was the latest when it was heard.
  var waiting = Deque<(Act, Press)>()

  // This is the mouse's event, if that was the last pointer to come down.
  var mouse: PointerEvent? = none

  pub fn hear(phase: Phase, event: PointerEvent) {
    if phase == :down {
      @mouse = if event.touch { none } else { event }
    }

    for part in if phase == :move { moves_in(event) } else { [event] } {
      @waiting.push_back((Act { phase, event: part }, presses.latest))
    }

    catch_up()
  }

  // A slow second click is known for one only now, just after its pointer has come down.
  pub fn hear_button(event: PointerEvent) {
    if presses.repeats_counted(presses.latest, clicks: event.click_count) and @mouse is some(down) {
      hear(:cancel, down)
    }
  }

  task follow_taps {
    restart on presses.unheard

    catch_up()
  }

  fn catch_up() {
    while @waiting.first() is some((_, press))
        and presses.unheard.all(tap => tap.number > press.number) {
      (act, _) = @waiting.pop_front() else return
      if act.phase == :down and presses.repeats_counted(press) { continue }
      on.act(Act { ..act, event: on_panel(act.event) })
    }
  }
}

// A busy page gets one event for many moves. This gives them all, oldest first, if the browser can.
fn moves_in(event: PointerEvent) -> List<PointerEvent> {
  own = browser.event_of(event.handle)?.as<browser.PointerEvent>() else return [event]
  merged = if own.supports("getCoalescedEvents") { own.get_coalesced_events() } else { [] }
  if merged.is_empty() { return [event] }
  merged.map(move => PointerEvent {
    ..event,
    client_x: move.client_x,
    client_y: move.client_y,
    shift: move.shift_key,
  })
}

// A tap that came first may have moved the panel since the event was heard.
fn on_panel(event: PointerEvent) -> PointerEvent {
  box = document.element("svg#panel").get_bounding_client_rect()
  PointerEvent { ..event, x: event.client_x - box.x, y: event.client_y - box.y, width: box.width }
}
