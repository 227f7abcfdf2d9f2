// Every test of a double press, or of a longer run of presses, is here. That Undo and Redo
// stay put meanwhile is in steady.tests, and test/double-clicks.py chooses the browser's click
// counts.
import test_tabs { BoundingBox, BrowserTab, css, role, wait }
import ../helpers {
  Hand, TestClock, begin_line, board, cells_shown, choices, corners_shown, first_try,
  first_try_on_laptop, first_try_on_phone, guides_counted, hold_and_let_go, middle_of,
  open_four_dots, open_laid, open_phone, open_picked, open_workshop, papers_laid, picked, picture,
  press_at, remove, saved_strokes, scoring, scroll_to_foot, store_strokes, tap_about,
}
import ../rules/adjust { larger }
import ../rules/helpers as points { at, through }
import ../rules/paper { Paper }
import ../rules/stroke { Stroke }
import ../rules/vector { Vector, xy }

with test_tabs, PressClock = TestClock {}

test "a click that the browser calls the second is one, however slow, but a later one isn't" {
  first = Press { number: 1 }
  expect repeats(Press { number: 2, time: 900 }, first, 2)
  expect not repeats(Press { number: 2, time: 900 }, first, 1)
  for clicks in [2, 3] {
    expect not repeats(Press { number: 3, time: 900 }, first, clicks)
  }
}

test "a double press reaches just 0.6 seconds and 30 pixels" {
  first = Press { number: 1 }
  farthest = Press { number: 3, time: 600, spot: xy(18, -24) }
  expect repeats(farthest, first, 1) and not repeats(first, first, 1)
  expect not repeats(Press { ..farthest, time: 601 }, first, 1)
  expect not repeats(Press { ..farthest, spot: xy(19, -24) }, first, 1)
}

// However a hand presses a guide's picture, Remove or Done, that's all that it presses.

fn row_of_dots(papers: [Paper]) -> List<Stroke> {
  List.filled_by(papers.size, index => Stroke {
    paper: papers[index],
    fold: :single,
    points: [at(20 * index, 100)],
  })
}

type Way =
  | click
  | double_click
  | tap
  | slow_double_tap
  | triple_tap
  | straying_double_tap
  | enter_twice
  | space_twice
  | enter_held

fn press_by(tab: BrowserTab, way: Way, target: Str) {
  match way {
    :click => tab.click(target)
    :double_click => tab.double_click(target)
    :tap => tab.tap(target)
    :slow_double_tap => tap_about(tab, target, [0, 0], 500ms)
    :triple_tap => tap_about(tab, target, [0, 3, -3], 250ms)
    :straying_double_tap => tap_about(tab, target, [-10, -30], 200ms)
    :enter_twice | :space_twice => {
      tab.focus(target)
      for _ in 0..2 {
        tab.press(if way == :enter_twice { "enter" } else { "space" })
      }
    }
    :enter_held => {
      tab.focus(target)
      tab.key_down("enter")
      wait(1s)
      tab.key_repeat("enter")
      tab.key_up("enter")
    }
  }
}

test "one press of any kind picks any guide, and one on Remove removes just that, as one step" {
  set_time_limit(300s)
  tab = open_laid(row_of_dots(Paper.all[..8]))
  all = papers_laid(tab)
  for way in Way.all {
    for index in [0, 3, 7] {
      press_by(tab, way, picture(index + 1))
      expect (way, picked(tab)) == (way, "{index + 1}, {all[index]}")

      // The test's browser holds back a tap on a new spot, so that one may be a press of its own.
      expect tab.is_focused(board()) or way == :straying_double_tap
      press_by(tab, way, "Remove")
      expect (way, papers_laid(tab)) == (way, all[..index] + all[index + 1..])
      expect picked(tab) is none
      tab.click("Undo")
      expect papers_laid(tab) == all and tab.is_disabled("Undo")
    }
  }
}

test "on a phone, the rest of a double tap does nothing to whatever comes under the finger" {
  set_time_limit(300s)
  tab = open_laid(row_of_dots(List.filled(7, Paper.red) + [Paper.gold]))
  for (width, height) in [(320, 900), (375, 600), (667, 375)] {
    tab.resize(width, height)
    for button in ["Done", "Remove"] {
      tap_about(tab, picture(8), [0, 0, 0, 0], 100ms)
      expect (width, picked(tab)) == (width, "8, Gold") and tab.is_disabled("Undo")
      wait(1s)
      tap_about(tab, button, [0, 0, 0, 0], 100ms)
      expect picked(tab) is none and choices(tab) == ["Red", "Five turns"]
      wait(1s)
    }

    expect papers_laid(tab).join(" ") == "Red Red Red Red Red Red Red"
    tab.click("Undo")
  }
}

test "the rest of a double tap on a picture doesn't press Larger, but the taps after a pause do" {
  set_time_limit(120s)
  tab = open_laid(row_of_dots(Paper.all[..2]))
  tab.resize(375, 600)
  tab.click(picture(2))
  larger = tab.bounding_box("Larger")
  tab.click("Done")
  tab.scroll_by(board(), 0, tab.bounding_box(picture(2)).y - larger.y)
  wait(1s)
  pressed = tab.bounding_box(picture(2))
  tap_about(tab, picture(2), [-10, -10], 100ms)
  expect (tab.bounding_box("Larger").y - pressed.y).abs() < 10.0
  expect corners_shown(tab) == "10,50"
  wait(1s)
  tap_about(tab, "Larger", [0, 0], 100ms)
  expect corners_shown(tab) == "6,50"
}

test "presses of any kind that are a second apart each remove a guide" {
  set_time_limit(120s)
  tab = open_laid(row_of_dots(Paper.all[..5]))
  for way in [Way.tap, :tap, :enter_twice, :enter_twice] {
    for target in [picture(2), "Remove"] { press_by(tab, way, target) }
    wait(1s)
  }

  expect papers_laid(tab) == ["Gold"]
}

test "presses on different controls all count, however fast" {
  set_time_limit(120s)
  tab = open_laid(row_of_dots(Paper.all[..5]))
  way = each(Way.click, Way.tap, Way.enter_twice)
  for target in [picture(3), "Remove", picture(2), "Remove"] { press_by(tab, way, target) }
  expect papers_laid(tab) == ["Gold", "Pink", "Purple"]
}

test "a double click or a double tap on Remove removes just the picked guide, as one step" {
  set_time_limit(120s)
  tab = open_four_dots()
  tab.click(picture(2))
  if each(true, false) {
    tab.double_click("Remove")
  } else {
    tap_about(tab, "Remove", [0, 0], 200ms)
  }

  expect papers_laid(tab) == ["Red", "Aqua", "Blue"] and cells_shown(tab) == scoring(4124)
  tab.click("Undo")
  expect cells_shown(tab) == scoring(4536)
}

// Some buttons count every press of a run, once any double press is over.

test "presses a second apart remove two guides, and Undo and Redo take every press" {
  set_time_limit(120s)
  tab = open_four_dots()
  remove(tab, 2)
  wait(1s)
  remove(tab, 2)
  expect papers_laid(tab) == ["Red", "Blue"] and cells_shown(tab) == scoring(2111)
  tab.double_click("Undo")
  expect cells_shown(tab) == scoring(4536)
  tab.double_click("Redo")
  expect cells_shown(tab) == scoring(2111)
}

test "a double click counts twice, and a held Enter once" {
  set_time_limit(120s)
  tab = open_picked(:gold)
  tab.double_click("Larger")
  expect cells_shown(tab) == scoring(7259)
  tab.focus("Smaller")
  hold_and_let_go(tab, "enter", repeats: 4)
  expect cells_shown(tab) == scoring(7302)
  tab.press("enter")
  expect cells_shown(tab) == scoring(7290)
}

test "on a phone, three quick taps in one spot are three steps" {
  set_time_limit(120s)
  tab = first_try_on_phone()
  tab.tap(picture(3))
  wait(1s)
  tap_about(tab, "Smaller", [0, 0, 0], 50ms)
  expect corners_shown(tab) == "56.5,8 89,32.5" and cells_shown(tab) == scoring(8279)
  for right in [8065, 7741] {
    tab.tap("Undo")
    expect cells_shown(tab) == scoring(right)
  }

  for _ in 0..2 { tab.tap("Redo") }
  tab.reload()
  expect cells_shown(tab) == scoring(8279)
}

test "three quick taps on the arrow go three panels on" {
  set_time_limit(120s)
  tab = first_try_on_phone()
  tap_about(tab, "Next panel", [0, 0, 0], 250ms)
  expect tab.address() == "/?panel=4"
}

test "three quick taps on the other arrow go three panels back" {
  set_time_limit(120s)
  tab = open_phone("/?panel=4")
  tab.resize(390, 664)
  tap_about(tab, "Previous panel", [0, 0, 0], 250ms)
  expect tab.address() == "/?panel=1"
}

// Larger will come up where Gold's picture is.
fn open_over_larger() -> BrowserTab {
  tab = first_try_on_phone()
  scroll_to_foot(tab, short_by: 65)
  tab
}

test "of four taps on Larger that follow a pick, only the first is dropped" {
  set_time_limit(120s)
  tab = open_over_larger()
  spot = middle_of(tab, picture(2))
  for _ in 0..5 {
    press_at(tab, :finger, spot)
    wait(400ms)
  }

  expect corners_shown(tab) == "53,37.5 54,6" and cells_shown(tab) == scoring(7200)
}

test "of four clicks on Larger just below the picture, only the first is dropped" {
  set_time_limit(120s)
  tab = open_workshop(address: "/?panel=free")
  tab.set_reduced_motion(true)
  tab.resize(1366, 700)
  store_strokes(tab, first_try(), panel: "free")
  low = middle_of(tab, picture(2)) + xy(0, 12)
  press_at(tab, :mouse, low)
  for pause in [400ms, 400ms, 300ms, 300ms] {
    wait(pause)
    press_at(tab, :mouse, low + xy(0, 25))
  }

  expect corners_shown(tab) == "53,37.5 54,6"
}

// In milliseconds, the pauses before each press that follows the pick.
const rhythms: List<List<Int>> = [
  [100, 100, 100, 350, 50],
  [250, 250, 250, 250, 250],
  [550, 100, 550, 100],
  [650, 50, 50],
]

test "in any rhythm, just the presses within 0.6 seconds of a pick are dropped" {
  set_time_limit(300s)
  tab = open_over_larger()
  hand = each(Hand.finger, Hand.mouse)
  pauses = rhythms[each(0..rhythms.size)]
  spot = middle_of(tab, picture(2))
  press_at(tab, hand, spot)
  var elapsed = 0, gold = first_try()[1]
  for pause in pauses {
    wait(Duration.from_ms(pause))
    press_at(tab, hand, spot)
    elapsed += pause
    if elapsed > 600 { gold = larger(gold) }
    expect (elapsed, saved_strokes(tab)[1]) == (elapsed, gold)
  }
}

// The rest of a double press doesn't reach what the first half has brought under the hand.

table Door     | from: Str         | link: Str             | heading: Str     | guides: Int {
  carry_on     | "All panels"      | "Carry on with No. 1" | "No. 1 Starfish" | 4
  gallery      | "All panels"      | "No. 1, Starfish"     | "No. 1 Starfish" | 4
  keep_working | "Join the parade" | "Keep working"        | "No. 1 Starfish" | 4
  next_panel   | "Join the parade" | "Next panel"          | "No. 2 Sunrise"  | 0
}

test "a double tap that opens a panel doesn't draw on it, but a tap a second later does" {
  set_time_limit(180s)
  door = Door.all[each(0..Door.all.size)]
  tab = first_try_on_phone()
  tab.tap(door.from)
  wait(1s)
  scroll_to_foot(tab)
  tap_about(tab, door.link, [0, 0], 120ms)
  expect tab.texts(css("h1")) == [door.heading] and guides_counted(tab) == door.guides
  expect saved_strokes(tab) == first_try()
  wait(1s)
  tab.tap(board())
  expect guides_counted(tab) == door.guides + 1
}

test "a double click that closes the help leaves a waiting line as it was" {
  set_time_limit(120s)
  tab = open_laid(first_try())
  tab.resize(1366, 768)
  begin_line(tab)
  tab.click("How to play")
  wait(1s)
  tab.hover("Back to the panel")
  spot = if each(true, false) { middle_of(tab, "Back to the panel") } else { xy(200, 300) }
  for _ in 0..2 { press_at(tab, :mouse, spot) }
  expect not tab.is_visible(role(:dialog)) and cells_shown(tab) == scoring(7290)
  tab.press_in(board(), "enter")
  expect saved_strokes(tab) == first_try() + [through([(50, 50), (50, 30)], fold: :five)]
  expect cells_shown(tab) == scoring(6521)
}

test "a double tap on a picture doesn't move the guide, even if it slides" {
  set_time_limit(120s)
  tab = first_try_on_phone()
  scroll_to_foot(tab)
  spot = middle_of(tab, picture(2))
  press_at(tab, :finger, spot)
  wait(200ms)
  press_at(tab, :finger, spot, slide: 8)
  expect picked(tab) == "2, Gold" and cells_shown(tab) == scoring(7290)
  expect saved_strokes(tab) == first_try()
}

test "a double click that slips from Redo onto Clear doesn't clear, but a later click there does" {
  set_time_limit(120s)
  tab = first_try_on_laptop()
  tab.click("Undo")
  wait(1s)
  edge = middle_of(tab, "Redo") + xy(tab.bounding_box("Redo").width / 2.0 - 3.0, 0)
  press_at(tab, :mouse, edge)
  wait(200ms)
  press_at(tab, :mouse, edge + xy(15, 0))
  expect guides_counted(tab) == 4 and cells_shown(tab) == scoring(7290)
  wait(1s)
  press_at(tab, :mouse, edge + xy(15, 0))
  expect guides_counted(tab) == 0
  wait(1s)
  tab.click("Undo")
  expect cells_shown(tab) == scoring(7290)
}

table Stage | address: Str {
  welcome   | "/"
  parade    | "/?panel=1&parade"
  drawing   | "/?panel=1"
  adjusting | "/?panel=1"
}

// There's a guide to undo in the workshop, so that Undo puts a picked one down.
fn set_stage(tab: BrowserTab, stage: Stage) {
  if tab.is_visible(role(:dialog)) { tab.press("escape") }
  if tab.address() != stage.address { tab.back() }
  store_strokes(tab, first_try()[..2])
  if stage is :drawing | :adjusting { tab.press_in(board(), "enter") }
  if stage == :adjusting { tab.press_in(picture(2), "enter") }
}

fn nearest_in(box: BoundingBox, spot: Vector) -> Vector {
  xy(
    spot.x.clamp(box.x + 3.0, box.x + box.width - 3.0),
    spot.y.clamp(box.y + 3.0, box.y + box.height - 3.0),
  )
}

fn view_of(tab: BrowserTab) -> (Text, Bool, Bool) {
  (tab.address(), tab.is_visible(role(:dialog)), tab.is_visible(css(".picked-buttons")))
}

test "no double press on any button or link reaches the panel, or what it has just brought up" {
  set_time_limit(600s)
  (width, height) = each((390, 664), (667, 375))
  stage = Stage.all[each(0..Stage.all.size)]
  tab = first_try_on_phone(width: width, height: height)
  controls = css("a, .workshop button:enabled")
  runs = css("[aria-label=Undo], h1 + [aria-label='Next panel']")
  tab.visit(stage.address)
  set_stage(tab, stage)
  for index in 0..tab.count(controls) {
    set_stage(tab, stage)

    // The control goes halfway down the window, which is where a panel would come.
    tab.scroll_by(css("main"), 0, tab.bounding_boxes(controls)[index].y - F64(height / 2))
    box = tab.bounding_boxes(controls)[index]
    has_panel = tab.is_visible(board())
    counts_each = has_panel and tab.bounding_boxes(runs).has(box)
    spot = nearest_in(box, middle_of(tab, if has_panel { board() } else { css("main") }))
    before = view_of(tab)
    press_at(tab, :mouse, spot)

    // The hand strays onto the panel if that's in reach.
    onto = if tab.is_visible(board()) { nearest_in(tab.bounding_box(board()), spot) } else { spot }
    is_in_reach = tab.is_visible(board()) and (onto - spot).length() < 29.0 and onto.y > 0.0
    if not is_in_reach and (counts_each or view_of(tab) == before) { continue }
    once = (tab.screen(), saved_strokes(tab))
    press_at(
      tab,
      :mouse,
      if is_in_reach { onto } else { spot },
      slide: if is_in_reach { 8 } else { 0 },
    )
    expect (index, tab.screen(), saved_strokes(tab)) == (index, once.0, once.1)
  }
}
