// The street, with a panel dancing in it and some words alongside.
import browser
import ../art/costume { paint_costume }
import ../art/fringe { fringe_of }
import ../art/street { paint_street }
import ../rules/panel { Panel }
import ./canvas { Canvas, Surface, prefers_stillness }

// A still picture shows this moment, by which the longest rows have grown.
const still_seconds = 20.0

pub view Scene(panel: Panel, label: Str, children: view()) {
  <main class="scene" tabindex="-1" autofocus>
    <Street/>
    <Dancer panel={panel} label={label}/>
    <div class="billing">children()</div>
  </main>
}

view Street() {
  var surface: Surface? = none

  task paint {
    restart on @surface?.width, @surface?.height

    canvas = @surface else return
    pen = canvas.wiped()
    pen.scale(canvas.height / canvas.width, canvas.height / canvas.width)
    paint_street(pen, 100.0 * canvas.width / canvas.height)
  }

  <Canvas surface={edit @surface} class="street" aria-hidden="true"/>
}

view Dancer(panel: Panel, label: Str) {
  var surface: Surface? = none
  live fringe = fringe_of(panel)

  task dance {
    restart on panel.guides

    start = await Window.next_frame()
    var seconds = 0.0
    while not prefers_stillness() {
      if @surface is some(canvas) { paint_costume(canvas.wiped(), @fringe, seconds) }
      seconds = (await Window.next_frame() - start) / 1000.0
    }

    loop {
      width = @surface?.width
      if @surface is some(canvas) { paint_costume(canvas.wiped(), @fringe, still_seconds) }
      await until @surface?.width != width
    }
  }

  <Canvas surface={edit @surface} class="dancer" role="img" aria-label={label}/>
}
