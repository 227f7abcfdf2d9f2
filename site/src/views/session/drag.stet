// The drag or held arrow that's adjusting the picked guide. The guides and the save know nothing of
// it until it's let go.
import ../../rules/drag { Drag, Grip }
import ../../rules/stroke { Stroke }
import ../../rules/vector { Vector }
import ./guides { saved_guides }
import ./pick { picker }

pub helper dragger(guides: saved_guides, pick: picker) {
  var drag: Drag? = none
  pub live is_under_way = @drag is not none

  // This is true while the moves come too fast for the fringe to be painted at each.
  pub var is_sweeping = false

  // These three are what letting go would give.
  pub live shown_stroke = @drag?.stroke else pick.stroke
  pub live shown_mark = pick.mark.map(handle => @drag?.renumbered(handle) else handle)

  pub live shown_panel = if @changed is some(stroke)
      and pick.index is some(index)
      and @others is some(others) {
    others.with_guide(index, stroke.guide())
  } else {
    guides.bench.panel
  }

  // The other guides are measured once for a whole drag.
  live others = pick.index.map(index => guides.bench.panel.without(index))
  live changed = if @drag is some(drag) and drag.stroke != drag.start { drag.stroke } else { none }

  pub fn begin(grip: Grip) {
    drop()
    @drag = pick.stroke.map(stroke => Drag(stroke, grip))
  }

  pub fn pull(offset: Vector, is_sweeping: Bool) {
    if edit @drag is some(drag) {
      drag.pull(offset)
      pick.set_refusal(drag.refusal)
      @is_sweeping = is_sweeping
    }
  }

  // Ends the drag, if there is one, and returns the stroke that it has made.
  pub fn finish() -> Stroke? {
    pick.set_mark(@shown_mark)
    @is_sweeping = false
    @drag.take()?.stroke
  }

  pub fn drop() {
    @drag = none
    @is_sweeping = false
    pick.set_refusal(none)
  }
}
