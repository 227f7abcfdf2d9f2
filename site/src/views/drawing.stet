// The top layer of the board, which hears the pointer and shows the line that it's drawing.
import ../rules/vector { Vector, panel_size, xy }
import ./paths { stroke_path, svg_path }
import ./session { session }

pub view DrawingLayer(work: session) {
  // Only the pointer that began a line may go on with it, so a resting palm does nothing.
  var drawer: Int? = none
  var tip: Vector? = none

  fn press(event: PointerEvent) {
    if event.button != 0 or work.trace is not none { return }
    @drawer = event.id
    work.begin_line(position_of(event))
  }

  fn move(event: PointerEvent) {
    @tip = if event.touch { none } else { position_of(event) }
    if @drawer == event.id { work.extend_line(position_of(event), event.shift) }
  }

  fn lift(event: PointerEvent) {
    if @drawer != event.id { return }
    @drawer = none
    work.finish_line()
  }

  fn interrupt() {
    @drawer = none
    work.cancel_line()
  }

  <svg
    class="drawing"
    class.full={work.bench.is_full()}
    viewBox="0 0 {panel_size} {panel_size}"
    role="img"
    aria-label="Your panel"
    on.pointerdown={press(event)}
    on.pointermove={move(event)}
    on.pointerup={lift(event)}
    on.pointercancel={if @drawer == event.id { interrupt() }}
    on.pointerleave={@tip = none}
  >
    if work.aids.has(:hint) and work.design?.stroke_in(work.paper) is some(stroke) {
      <g class="hint"><Cord path={stroke_path(stroke)} color={stroke.paper.color}/></g>
    }
    if work.singled_out is some(index) and work.bench.strokes.get(index) is some(stroke) {
      <Cord path={stroke_path(stroke)} color={stroke.paper.color}/>
    }
    if work.trace is some(trace) {
      <Cord path={svg_path(trace.path, work.fold)} color={work.paper.color}/>
    } else if @tip is some(tip) and not work.bench.is_full() {
      <g class="tip"><Cord path={svg_path([tip], work.fold)} color={work.paper.color}/></g>
    }
  </svg>
}

fn position_of(event: PointerEvent) -> Vector { xy(event.x, event.y) * (panel_size / event.width) }

view Cord(path: Str, color: Literal) {
  <path class="cord-shadow" d={path}/>
  <path class="cord-edge" d={path}/>
  <path class="cord" d={path} stroke={color}/>
}
