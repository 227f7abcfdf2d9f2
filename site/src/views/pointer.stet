// Hands the panel its pointer events as a page that kept up would get them: every move, each after
// any tap that came before it, and none of the rest of a double press.
import browser
import ./double_press
import ./late_taps { Heard, Phase, tap_queue }
import ./press as presses

pub data PointerAct { phase: Phase, event: PointerEvent }

pub helper panel_pointer(on.act: PointerAct) {
  live queue = tap_queue(on.turn: hand_on(value))

  // This is the mouse's event, if that was the last pointer to come down.
  var mouse: PointerEvent? = none

  pub fn hear(phase: Phase, event: PointerEvent) {
    if phase == :down {
      @mouse = if event.touch { none } else { event }
    }

    @queue.add(phase, if phase == :move { moves_in(event) } else { [event] })
  }

  // A slow second click is known for one only now, just after its pointer has come down.
  pub fn hear_button(event: PointerEvent) {
    if double_press.is_rest(presses.latest, clicks: event.click_count) and @mouse is some(down) {
      hear(:cancel, down)
    }
  }

  fn hand_on(heard: Heard) {
    if heard.phase == :down and double_press.is_rest(heard.press) { return }
    on.act(PointerAct { phase: heard.phase, event: on_panel(heard.event) })
  }
}

// A busy page gets one event for many moves. This gives them all, oldest first, if the browser can.
fn moves_in(event: PointerEvent) -> List<PointerEvent> {
  own = browser.event_of(event.handle)?.as<browser.PointerEvent>() else return [event]
  merged = if own.supports("getCoalescedEvents") { own.get_coalesced_events() } else { [] }
  if merged.is_empty() { return [event] }
  merged.map(move => PointerEvent {
    ..event,
    client_x: move.client_x,
    client_y: move.client_y,
    shift: move.shift_key,
  })
}

// A tap that came first may have moved the panel since the event was heard.
fn on_panel(event: PointerEvent) -> PointerEvent {
  box = document.element("svg#panel").get_bounding_client_rect()
  PointerEvent { ..event, x: event.client_x - box.x, y: event.client_y - box.y, width: box.width }
}
