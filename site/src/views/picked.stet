// How the picked guide is shown on the board, and the buttons that go with it.
import icons { Icon }
import ../rules/adjust { Handle, handles_of }
import ../rules/stroke { Stroke }
import ./cord { Cord }
import ./paths { stroke_path }
import ./session { session }

pub view PickedGuide(stroke: Stroke, mark: Handle?) {
  <g class="repeats"><Cord path={stroke_path(stroke)} color={stroke.paper.color}/></g>
  <g class="picked">
    <Cord path={stroke_path(Stroke { ..stroke, fold: :single })} color={stroke.paper.color}/>
    for index, handle in handles_of(stroke) key index {
      position = handle.position_on(stroke)
      <circle class="reach" cx={position.x} cy={position.y} r="1.7"/>
      <circle
        class="handle"
        cx={position.x}
        cy={position.y}
        r={if handle is :corner(_) { 1.4 } else { 0.95 }}
      />
    }
    if mark is some(handle) and handle.is_on(stroke) {
      position = handle.position_on(stroke)
      <circle class="mark-shadow" cx={position.x} cy={position.y} r="2.6"/>
      <circle class="mark" cx={position.x} cy={position.y} r="2.6"/>
    }
  </g>
}

pub view PickedButtons(work: session) {
  <div class="picked-buttons">
    <button on.click={work.make_larger()}><Icon name={icons.maximize_2}/>"Larger"</button>
    <button on.click={work.make_smaller()}><Icon name={icons.minimize_2}/>"Smaller"</button>
    <button on.click={work.remove_picked()}><Icon name={icons.x}/>"Remove"</button>
    <button on.click={work.put_down()}><Icon name={icons.check}/>"Done"</button>
  </div>
}
