// The top layer of the board, which hears the pointer and the keys, and shows the line being drawn.
import browser
import ../rules/vector { panel_size }
import ./adjusting { adjuster }
import ./cord { Cord }
import ./double_press { asks_for }
import ./drawing { drawer }
import ./paths { stroke_path, svg_path }
import ./picked { PickedGuide }
import ./pointer { PointerAct, panel_pointer }
import ./session { session }

pub view DrawingLayer(work: session) {
  // Both hear every act and key, and whether a guide is picked says which of them is at work.
  // Drawing hears first, or it would take a key by which adjusting had just put the guide down.
  live drawing = drawer(work)
  live adjusting = adjuster(work)
  live pointer = panel_pointer(on.act: follow(value))

  fn follow(act: PointerAct) {
    @drawing.follow(act)
    @adjusting.follow(act)
  }

  fn press_key(event: KeyEvent) {
    @drawing.press_key(event)
    @adjusting.press_key(event)
  }

  fn blur() {
    // A blur also comes when the player looks at another window, and the tip stays put for that.
    if document.active_element?.matches(".drawing") != true { @drawing.lose_focus() }
    @adjusting.end_hold()
  }

  <svg
    id="panel"
    class="drawing"
    class.full={work.guides.bench.is_full()}
    viewBox="0 0 {panel_size} {panel_size}"
    role="application"
    tabindex="0"
    aria-label="Your panel"
    data-double-press={asks_for([:shield])}
    data-takes-taps-itself
    on.pointerdown={@pointer.hear(:down, event)}
    on.mousedown={@pointer.hear_button(event)}
    on.pointermove={@pointer.hear(:move, event)}
    on.pointerup={@pointer.hear(:up, event)}
    on.pointercancel={@pointer.hear(:cancel, event)}
    on.pointerleave={@drawing.lose_pointer()}
    on.keydown={press_key(event)}
    on.keyup={@adjusting.lift_key(event)}
    on.focus={@drawing.gain_focus()}
    on.blur={blur()}
  >
    if work.choices.aids.has(:hint) and work.design?.stroke_in(work.shown_paper) is some(stroke) {
      <g class="hint"><Cord path={stroke_path(stroke)} color={stroke.paper.color}/></g>
    }
    if work.singled_out is some(index)
        and work.pick.index != index
        and work.guides.bench.strokes.get(index) is some(stroke) {
      <Cord path={stroke_path(stroke)} color={stroke.paper.color}/>
    }
    if work.line.trace is some(trace) {
      loose_end = if @drawing.loose_end is some(tip) { [tip].list() } else { [] }
      <Cord
        path={svg_path(trace.path + loose_end, work.choices.fold)}
        color={work.choices.paper.color}
      />
    } else if @drawing.tip is some(tip) and not work.guides.bench.is_full() {
      <Cord path={svg_path([tip], work.choices.fold)} color={work.choices.paper.color}/>
    }
    if work.drag.shown_stroke is some(stroke) {
      <PickedGuide stroke={stroke} mark={work.drag.shown_mark}/>
    }
  </svg>
}
