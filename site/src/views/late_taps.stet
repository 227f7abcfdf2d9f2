// A busy page hears a tap's click only after all of the later touches. So whatever the panel hears
// has to wait for the clicks of the taps that came before it.
import browser
import ./press as presses { Press, target_of }

// These are the taps whose clicks are still to come.
var unheard: List<Press> = []

// The panel takes a tap from its pointer events, so it has no click to wait for.
pub fn expect_click(lift: browser.PointerEvent) {
  if lift.pointer_type != "mouse" and target_of(lift)?.closest("[data-takes-taps-itself]") is none {
    @unheard.push(presses.latest)
    give_up()
  }
}

// No click comes after a long press, or from a button that's disabled.
action give_up() {
  restart if running

  await sleep(300ms)
  @unheard.clear()
}

// Clicks come in order, so once this one has begun, none will come for an earlier tap.
pub fn begin_click(press: Press) { @unheard.retain(tap => tap.number >= press.number) }

pub fn finish_click(press: Press) { @unheard.retain(tap => tap.number > press.number) }

pub type Phase = down | move | up | cancel

// `press` is the one that was the latest when the event was heard.
pub data Heard { phase: Phase, event: PointerEvent, press: Press }

// Hands events on in order, each as soon as no earlier tap is unheard.
pub helper tap_queue(on.turn: Heard) {
  var waiting = Deque<Heard>()

  pub fn add(phase: Phase, events: [PointerEvent]) {
    for event in events {
      @waiting.push_back(Heard { phase, event, press: presses.latest })
    }

    catch_up()
  }

  task follow_taps {
    restart on @unheard

    catch_up()
  }

  fn catch_up() {
    while @waiting.first() is some(next) and @unheard.all(tap => tap.number > next.press.number) {
      heard = @waiting.pop_front() else return
      on.turn(heard)
    }
  }
}
