// The top layer of the board, which hears the pointer and the keys, and shows the line being drawn.
import browser
import ../rules/trace { Trace }
import ../rules/vector { Vector, center, panel_size }
import ./adjusting { adjuster }
import ./cord { Cord }
import ./double_press { asks_for }
import ./input { arrow_move, position_of }
import ./paths { stroke_path, svg_path }
import ./picked { PickedGuide }
import ./pointer { Act, panel_pointer }
import ./session { session }

pub view DrawingLayer(work: session) {
  // Only the pointer that began a line may go on with it, so a resting palm does nothing.
  var drawer: Int? = none
  var tip: Vector? = none
  var has_focus = false

  // This is the line that was waiting when the pointer came down, if one was.
  var waiting: Trace? = none

  live is_adjusting = work.picked is not none
  live hand = adjuster(work)
  live pointer = panel_pointer(on.act: follow(value))

  // A line that a pointer was drawing waits like any other, and the keys go on from its end.
  task stand_by {
    run while @is_adjusting

    @drawer = none
    @tip = none
  }

  fn follow(act: Act) {
    event = act.event
    match act.phase {
      :down => if @is_adjusting { @hand.press(event) } else { press(event) }
      :move => if @is_adjusting { @hand.move(event) } else { move(event) }
      :up => {
        lift(event)
        @hand.lift(event)
      }
      :cancel => if @drawer == event.id { interrupt() } else { @hand.interrupt(event) }
    }
  }

  fn press(event: PointerEvent) {
    if event.button != 0 or (@drawer else event.id) != event.id { return }
    @drawer = event.id
    @waiting = work.trace
    work.pin_corner(position_of(event))
  }

  fn move(event: PointerEvent) {
    @tip = if event.touch { none } else { position_of(event) }
    if @drawer == event.id { work.extend_line(position_of(event), event.shift) }
  }

  fn lift(event: PointerEvent) {
    if @drawer != event.id { return }
    @drawer = none
    work.finish_line()
  }

  // The keys draw in straight runs, from one pinned corner to the next.
  fn press_key(event: KeyEvent) {
    if @drawer is not none or event.ctrl or event.meta or event.alt { return }
    spot = @tip else work.trace?.end() else center
    if arrow_move(event) is some(way) {
      @tip = (spot + way).kept_on_panel()
    } else if event.key is " " | "Enter" and not event.repeat {
      @tip = spot
      work.pin_corner(spot)
      if event.key == "Enter" { work.finish_line() }
    } else {
      return
    }

    event.prevent_default()
  }

  // The keys go on from a waiting line's last corner, even if the mouse is resting on the panel.
  fn arrive() {
    if not @has_focus and @drawer is none and work.trace is not none { @tip = none }
    @has_focus = true
  }

  fn leave() {
    // A blur also comes when the player looks at another window, and the tip stays put for that.
    if document.active_element?.matches(".drawing") == true { return }
    @tip = none
    @has_focus = false
  }

  fn interrupt() {
    @drawer = none
    work.restore_line(@waiting)
  }

  <svg
    id="panel"
    class="drawing"
    class.full={work.bench.is_full()}
    viewBox="0 0 {panel_size} {panel_size}"
    role="application"
    tabindex="0"
    aria-label="Your panel"
    data-double-press={asks_for([:shield])}
    data-takes-taps-itself
    on.pointerdown={@pointer.hear(:down, event)}
    on.mousedown={@pointer.hear_button(event)}
    on.pointermove={@pointer.hear(:move, event)}
    on.pointerup={@pointer.hear(:up, event)}
    on.pointercancel={@pointer.hear(:cancel, event)}
    on.pointerleave={@tip = none}
    on.keydown={if @is_adjusting { @hand.press_key(event) } else { press_key(event) }}
    on.keyup={@hand.lift_key(event)}
    on.focus={arrive()}
    on.blur={
      leave()
      @hand.end_hold()
    }
  >
    if work.aids.has(:hint) and work.design?.stroke_in(work.shown_paper) is some(stroke) {
      <g class="hint"><Cord path={stroke_path(stroke)} color={stroke.paper.color}/></g>
    }
    if work.singled_out is some(index)
        and work.picked != index
        and work.bench.strokes.get(index) is some(stroke) {
      <Cord path={stroke_path(stroke)} color={stroke.paper.color}/>
    }
    if work.trace is some(trace) {
      loose_end = if @drawer is none and @tip is some(tip) { [tip].list() } else { [] }
      <Cord path={svg_path(trace.path + loose_end, work.fold)} color={work.paper.color}/>
    } else if @tip is some(tip) and not work.bench.is_full() {
      <Cord path={svg_path([tip], work.fold)} color={work.paper.color}/>
    }
    if work.picked_stroke is some(stroke) {
      <PickedGuide stroke={work.drag?.stroke else stroke} mark={work.shown_mark}/>
    }
  </svg>
}
