// The panel that the player draws on. From the bottom up, its layers are the design on cardboard,
// the fringe, the marks that compare the two, and the line that's being drawn.
import ../art/fringe { fringe_of }
import ../art/paint { paint_fringe }
import ../art/sketch { paint_chalk_outline }
import ../rules/panel { Panel }
import ./canvas { Canvas, Surface }
import ./design_picture { DesignPicture }
import ./drawing { DrawingLayer }
import ./session { session }

pub view Board(work: session) {
  <div class="board">
    <DesignPicture design={work.design} class="underdrawing" aria-hidden="true"/>
    <FringeLayer panel={work.bench.panel}/>
    <MarksLayer work={work}/>
    <DrawingLayer work={work}/>
  </div>
}

view FringeLayer(panel: Panel) {
  var surface: Surface? = none

  task paint {
    restart on @surface?.width, panel.guides

    if @surface is some(surface) { paint_fringe(surface.wiped(), fringe_of(panel)) }
  }

  <Canvas surface={edit @surface} class="fringe" aria-hidden="true"/>
}

view MarksLayer(work: session) {
  var surface: Surface? = none

  task paint {
    restart on @surface?.width, work.bench.strokes

    pen = (@surface else return).wiped()
    if not work.bench.strokes.is_empty() { paint_chalk_outline(pen, work.design.target) }
  }

  <Canvas surface={edit @surface} class="marks" aria-hidden="true"/>
}
