import ./art/fringe { fringe_of }
import ./art/paint { paint_fringe }
import ./designs/design
import ./rules/panel { Panel }
import ./views/canvas { Canvas, Surface }

view Page() {
  var surface: Surface? = none

  task paint {
    restart on @surface?.width

    pen = (@surface else return).wiped()
    var panel = Panel()
    panel.set_guides(design.numbered(5).strokes.map(stroke => stroke.guide()))
    paint_fringe(pen, fringe_of(panel))
  }

  <main>
    <Canvas
      surface={edit @surface}
      role="img"
      aria-label="A fringed panel"
      style.width="760px"
      style.height="760px"
    />
  </main>
}
