// The first screen, where finished panels dance past while the player picks one to make.
import icons { Icon }
import ../designs/design { Number, numbered }
import ../rules/bench { Bench }
import ./canvas { prefers_stillness }
import ./gallery { Gallery }
import ./scene { Scene }

const showpieces: List<Number> = [6, 7, 5, 3, 9]

// `latest` is the panel that was open last, if any has been.
pub view Welcome(latest: Number?) {
  var turn = 0
  live showpiece = numbered(showpieces[@turn])

  task take_turns {
    while not prefers_stillness() {
      await sleep(9s)
      @turn = (@turn + 1) % showpieces.size
    }
  }

  <Scene
    panel={Bench(@showpiece.strokes).panel}
    label="A dancer carries a fringed {@showpiece.motif.label} panel"
  >
    <p class="kicker">"A tribute to Junkanoo"</p>
    <h1 class="title">"Rows of Paper Fringe"</h1>
    <p>
      "In the Bahamas, parade costumes are covered with row upon row of fringed paper. "
      "Draw a few colored guides, and rows spread from each until they meet. "
      "Can you make them meet where the design says?"
    </p>
    <a class="button primary join" href="?panel={latest else 1}">
      if latest is some(number) { "Carry on with No. {number}" } else { "Start fringing" }
      <Icon name={icons.arrow_right}/>
    </a>
    <Gallery around={latest else 1}/>
  </Scene>
}
