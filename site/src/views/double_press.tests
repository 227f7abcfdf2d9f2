// The rest of a double press doesn't reach what the first half has brought under the hand.
import test_tabs { BoundingBox, BrowserTab, css, role, wait }
import ../helpers {
  TestClock, begin_line, board, cells_shown, first_try, first_try_on_phone, guides_counted,
  middle_of, open_laid, picked, picture, press_at, saved_strokes, scoring, scroll_to_foot,
  store_strokes, tap_about,
}
import ../rules/helpers as points { through }
import ../rules/vector { Vector, xy }
import ./press { PressClock }

with test_tabs, PressClock = TestClock {}

table Door     | from: Str         | link: Str             | heading: Str     | guides: Int {
  carry_on     | "All panels"      | "Carry on with No. 1" | "No. 1 Starfish" | 4
  gallery      | "All panels"      | "No. 1, Starfish"     | "No. 1 Starfish" | 4
  keep_working | "Join the parade" | "Keep working"        | "No. 1 Starfish" | 4
  next_panel   | "Join the parade" | "Next panel"          | "No. 2 Sunrise"  | 0
}

test "a double tap that opens a panel doesn't draw on it, but a tap a second later does" {
  set_time_limit(180s)
  door = Door.all[each(0..Door.all.size)]
  tab = first_try_on_phone()
  tab.tap(door.from)
  wait(1s)
  scroll_to_foot(tab)
  tap_about(tab, door.link, [0, 0], 120ms)
  expect tab.texts(css("h1")) == [door.heading] and guides_counted(tab) == door.guides
  expect saved_strokes(tab) == first_try()
  wait(1s)
  tab.tap(board())
  expect guides_counted(tab) == door.guides + 1
}

test "three quick taps on the arrow go three panels on" {
  set_time_limit(120s)
  tab = first_try_on_phone()
  tap_about(tab, "Next panel", [0, 0, 0], 250ms)
  expect tab.address() == "/?panel=4"
}

test "a double click that closes the help leaves a waiting line as it was" {
  set_time_limit(120s)
  tab = open_laid(first_try())
  tab.resize(1366, 768)
  begin_line(tab)
  tab.click("How to play")
  wait(1s)
  tab.hover("Back to the panel")
  spot = if each(true, false) { middle_of(tab, "Back to the panel") } else { xy(200, 300) }
  for _ in 0..2 { press_at(tab, :mouse, spot) }
  expect not tab.is_visible(role(:dialog)) and cells_shown(tab) == scoring(7290)
  tab.press_in(board(), "enter")
  expect saved_strokes(tab) == first_try() + [through([(50, 50), (50, 30)], fold: :five)]
  expect cells_shown(tab) == scoring(6521)
}

test "a double tap on a picture doesn't move the guide, even if it slides" {
  set_time_limit(120s)
  tab = first_try_on_phone()
  scroll_to_foot(tab)
  spot = middle_of(tab, picture(2))
  press_at(tab, :finger, spot)
  wait(200ms)
  press_at(tab, :finger, spot, slide: 8)
  expect picked(tab) == "2, Gold" and cells_shown(tab) == scoring(7290)
  expect saved_strokes(tab) == first_try()
}

table Stage | address: Str {
  welcome   | "/"
  parade    | "/?panel=1&parade"
  drawing   | "/?panel=1"
  adjusting | "/?panel=1"
}

// There's a guide to undo in the workshop, so that Undo puts a picked one down.
fn set_stage(tab: BrowserTab, stage: Stage) {
  if tab.is_visible(role(:dialog)) { tab.press("escape") }
  if tab.address() != stage.address { tab.back() }
  store_strokes(tab, first_try()[..2])
  if stage is :drawing | :adjusting { tab.press_in(board(), "enter") }
  if stage == :adjusting { tab.press_in(picture(2), "enter") }
}

fn nearest_in(box: BoundingBox, spot: Vector) -> Vector {
  xy(
    spot.x.clamp(box.x + 3.0, box.x + box.width - 3.0),
    spot.y.clamp(box.y + 3.0, box.y + box.height - 3.0),
  )
}

fn view_of(tab: BrowserTab) -> (Text, Bool, Bool) {
  (tab.address(), tab.is_visible(role(:dialog)), tab.is_visible(css(".picked-buttons")))
}

test "no double press on any button or link reaches the panel, or what it has just brought up" {
  set_time_limit(600s)
  (width, height) = each((390, 664), (667, 375))
  stage = Stage.all[each(0..Stage.all.size)]
  tab = first_try_on_phone(width: width, height: height)
  controls = css("a, .workshop button:enabled")
  runs = css("[aria-label=Undo], h1 + [aria-label='Next panel']")
  tab.visit(stage.address)
  set_stage(tab, stage)
  for index in 0..tab.count(controls) {
    set_stage(tab, stage)

    // The control goes halfway down the window, which is where a panel would come.
    tab.scroll_by(css("main"), 0, tab.bounding_boxes(controls)[index].y - F64(height / 2))
    box = tab.bounding_boxes(controls)[index]
    has_panel = tab.is_visible(board())
    counts_each = has_panel and tab.bounding_boxes(runs).has(box)
    spot = nearest_in(box, middle_of(tab, if has_panel { board() } else { css("main") }))
    before = view_of(tab)
    press_at(tab, :mouse, spot)

    // The hand strays onto the panel if that's in reach.
    onto = if tab.is_visible(board()) { nearest_in(tab.bounding_box(board()), spot) } else { spot }
    is_in_reach = tab.is_visible(board()) and (onto - spot).length() < 29.0 and onto.y > 0.0
    if not is_in_reach and (counts_each or view_of(tab) == before) { continue }
    once = (tab.screen(), saved_strokes(tab))
    press_at(
      tab,
      :mouse,
      if is_in_reach { onto } else { spot },
      slide: if is_in_reach { 8 } else { 0 },
    )
    expect (index, tab.screen(), saved_strokes(tab)) == (index, once.0, once.1)
  }
}

test "a line isn't left waiting for the click of a tap on a disabled button" {
  set_time_limit(120s)
  tab = first_try_on_phone(height: 1200)
  press_at(tab, :finger, middle_of(tab, "Redo"))
  press_at(tab, :finger, middle_of(tab, board()), slide: 40)
  wait(400ms)
  expect guides_counted(tab) == 5 and saved_strokes(tab)[4].points.size == 2
}
