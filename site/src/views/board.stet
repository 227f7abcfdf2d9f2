// The panel that the player draws on. From the bottom up, its layers are the design on cardboard,
// the fringe, the marks that compare the two, and the line that's being drawn.
import browser
import ../art/fringe { Fringe, fringe_of }
import ../art/growth { growth_between }
import ../art/paint { Pose, paint_fringe }
import ../art/sketch { paint_chalk_outline, paint_flat, paint_misses }
import ../rules/score { Target }
import ../rules/vector { panel_size }
import ./canvas { Canvas, Surface, prefers_stillness }
import ./design_picture { DesignPicture }
import ./drawing_layer { DrawingLayer }
import ./session { session }

pub view Board(work: session) {
  <div class="board">
    if work.design is some(design) {
      <DesignPicture design={design} class="underdrawing" aria-hidden="true"/>
    }
    <FringeLayer work={work}/>
    if work.design is some(design) { <MarksLayer work={work} target={design.target}/> }
    <DrawingLayer work={work}/>
  </div>
}

view FringeLayer(work: session) {
  var surface: Surface? = none
  var latest = fringe_of(work.drag.shown_panel)

  task paint {
    restart on @surface?.width, work.drag.shown_panel.guides, work.drag.is_sweeping

    canvas = @surface else return
    if work.drag.is_sweeping {
      paint_flat(canvas.wiped(), work.drag.shown_panel)
      return
    }

    // An adjustment shows at once. Growing would first bring back the borders from before it.
    before = replace(edit @latest, fringe_of(work.drag.shown_panel))
    if not work.is_adjusting and not prefers_stillness() { await grow(canvas, before, @latest) }
    paint_fringe(canvas.wiped(), @latest)
  }

  <Canvas surface={edit @surface} class="fringe" aria-hidden="true"/>
}

fn grow(surface: Surface, before: Fringe, after: Fringe) {
  growth = growth_between(before, after) else return
  paint_fringe(surface.wiped(), before)
  backdrop = surface.snapshot()
  start = await Window.next_frame()
  var now = start
  while growth.front_after((now - start) / 1000.0) is some(front) {
    pen = surface.wiped()
    pen.draw_image(backdrop, 0, 0, panel_size, panel_size)
    paint_fringe(pen, growth.fresh, pose: Pose { front })
    now = await Window.next_frame()
  }
}

view MarksLayer(work: session, target: Target) {
  var surface: Surface? = none

  // Only the misses have to follow a drag.
  live judged = if work.choices.aids.has(:misses) { work.drag.shown_panel.guides } else { [] }

  task paint {
    restart on @surface?.width, work.guides.bench.strokes.is_empty(), @judged, work.choices.aids

    pen = (@surface else return).wiped()

    // While the panel is bare, the design itself shows through.
    if work.guides.bench.strokes.is_empty() { return }
    if work.choices.aids.has(:misses) { paint_misses(pen, work.drag.shown_panel, target) }
    if work.choices.aids.has(:outline) { paint_chalk_outline(pen, target) }
  }

  <Canvas surface={edit @surface} class="marks" aria-hidden="true"/>
}
