// The guide that's picked for adjusting, if one is.
import ../../rules/adjust { Handle, Refusal, handles_of }
import ../../rules/stroke { Stroke }
import ./guides { Step, saved_guides }

pub helper picker(guides: saved_guides) {
  pub var index: Size? = none
  pub live stroke = @index.map(place => guides.bench.strokes[place])

  // The arrows move this handle, or else the whole guide.
  pub var mark: Handle? = none

  // This is why the latest bend or Larger was held back.
  pub var refusal: Refusal? = none

  pub fn take_up(chosen: Size) { @index = chosen }

  pub fn put_down() { (@index, @mark, @refusal) = (none, none, none) }

  pub fn set_mark(handle: Handle?) { @mark = handle }
  pub fn set_refusal(reason: Refusal?) { @refusal = reason }

  pub fn mark_next() {
    handles = handles_of(@stroke else return)
    place = handles.find_where(handle => @mark == handle)
    @mark = handles.get(place.map(it => it + 1) else 0)
    @refusal = none
  }

  // The mark goes if this step has taken its handle away, or may have given that number to another.
  pub fn mend_mark(step: Step, before: [Stroke]) {
    (some(place), some(after), some(handle)) = (@index, @stroke, @mark) else return
    is_renumbered = step is :undo | :redo and after.points.size != before[place].points.size
    if is_renumbered or not handle.is_on(after) { @mark = none }
  }
}
