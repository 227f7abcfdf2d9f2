// What the page tests have in common. Positions are in cells.
import json
import test_tabs { BrowserTab, TestFile, becomes_true, css, open_blank_tab, open_tab, wait }
import ./art/color { Color, color_of }
import ./designs/design { Number, numbered }
import ./rules/helpers as points { through }
import ./rules/paper { Paper }
import ./rules/stroke { Stroke }
import ./rules/vector { Vector, position_of, xy }
import ./views/press { PressClock }
import ./views/saved { Saved }

pub fn board() -> Text { css(".drawing") }

pub fn open_workshop(address: Str = "/?panel=1") -> BrowserTab {
  tab = open_tab(address)
  tab.set_frame_rate(4)
  wait(300ms)
  tab
}

pub fn open_phone(address: Str) -> BrowserTab {
  tab = open_blank_tab()
  tab.add_touch_screen()
  tab.visit(address)
  tab.set_frame_rate(4)
  tab.set_reduced_motion(true)
  tab
}

// Presses at the first position and drags through the rest, without letting go.
pub fn drag(tab: BrowserTab, path: [(F64, F64)]) {
  tab.point_at(board(), path[0].0, path[0].1)
  tab.pointer_down()
  for (x, y) in path[1..] { tab.point_at(board(), x, y) }
}

pub fn drag_and_let_go(tab: BrowserTab, path: [(F64, F64)]) {
  drag(tab, path)
  tab.pointer_up()
}

pub fn draw(tab: BrowserTab, paper: Paper, path: [(F64, F64)]) {
  tab.click(paper.label)
  drag_and_let_go(tab, path)
}

pub fn press_often(tab: BrowserTab, key: Str, times: Int) {
  for _ in 0..times { tab.press(key) }
}

// Presses a key until it has repeated so many times, without letting go.
pub fn hold(tab: BrowserTab, key: Str, repeats: Int) {
  tab.key_down(key)
  for _ in 0..repeats { tab.key_repeat(key) }
}

pub fn hold_and_let_go(tab: BrowserTab, key: Str, repeats: Int) {
  hold(tab, key, repeats)
  tab.key_up(key)
}

// Pins corners at (50, 50) and (50, 30) with the keys, and leaves the line waiting.
pub fn begin_line(tab: BrowserTab) {
  tab.press_in(board(), "space")
  press_often(tab, "up", 10)
  tab.press("space")
}

// On No. 1 these score 4,536. There's no motion, so that a test can wait at little cost.
pub fn open_four_dots() -> BrowserTab {
  tab = open_workshop()
  tab.set_reduced_motion(true)
  for (paper, y) in [(Paper.red, 50.0), (:gold, 30.0), (:aqua, 18.0), (:blue, 5.0)] {
    draw(tab, paper, [(50, y)])
  }

  tab
}

// The page takes these for another tab's work.
pub fn store_strokes(tab: BrowserTab, strokes: [Stroke], is_heard: Bool = true, panel: Str = "1") {
  tab.store(:unsent, "panel-{panel}", json.encode(Saved { strokes }), is_heard: is_heard)
}

pub fn saved_strokes(tab: BrowserTab) -> List<Stroke> {
  text = tab.stored(:unsent, "panel-1") else panic("the panel has been saved")
  (json.try_decode<Saved>(text) else panic("the save can be read")).strokes
}

// On No. 1 these score 7,290.
pub fn first_try() -> List<Stroke> {
  [
    through([(50, 50)], paper: :red, fold: :five),
    through([(53, 39), (54, 12)], paper: :gold, fold: :five),
    through([(58, 1.5), (95, 29.5)], paper: :aqua, fold: :five),
    through([(77, 15), (85, 15)], paper: :blue, fold: :five),
  ]
}

// It's laid by hand, so that each guide can be undone.
pub fn draw_first_try(tab: BrowserTab) {
  for stroke in first_try() {
    draw(tab, stroke.paper, stroke.points.map(position_of).map(corner => (corner.x, corner.y)))
  }
}

pub fn first_try_on_laptop() -> BrowserTab {
  tab = open_laid([])
  tab.resize(1366, 900)
  draw_first_try(tab)
  tab
}

// There's nothing to undo.
pub fn open_laid(strokes: [Stroke], has_motion: Bool = false) -> BrowserTab {
  tab = open_workshop()
  if not has_motion { tab.set_reduced_motion(true) }
  store_strokes(tab, strokes)
  tab
}

// Opens the first try, and picks its guide in this paper.
pub fn open_picked(paper: Paper, uses_keys: Bool = false) -> BrowserTab {
  tab = open_laid(first_try())
  index = first_try().find_where(stroke => stroke.paper == paper) else panic("a guide has it")
  if uses_keys { tab.press_in(picture(index + 1), "enter") } else { tab.click(picture(index + 1)) }
  tab
}

pub fn first_try_on_phone(width: Int = 390, height: Int = 664) -> BrowserTab {
  tab = open_phone("/?panel=1")
  tab.resize(width, height)
  store_strokes(tab, first_try())
  tab
}

// The guides' small pictures are counted from 1.
pub fn picture(number: Int) -> Text { css(".slots > :nth-child({number})") }

// The test's browser stamps taps in real time, and holds each back for half a second if it's near
// the last, or longer on a busy machine. With this clock, the pauses are the ones that a test asks
// for.
pub data TestClock {}

pub TestClock is PressClock {
  fn time_of(self, _stamp: F64) -> F64 { F64(Clock.now().ms()) }
}

// Each tap is so many pixels right of the target's middle, and lands on whatever is there by then.
pub fn tap_about(tab: BrowserTab, target: Str, strays: [F64], pause: Duration) {
  tab.hover(target)
  spot = middle_of(tab, target)
  for stray in strays {
    press_at(tab, :finger, spot + xy(stray, 0))
    wait(pause)
  }
}

// A spot is in pixels from the window's top left corner.
pub fn middle_of(tab: BrowserTab, target: Str) -> Vector {
  box = tab.bounding_box(target)
  xy(box.x + box.width / 2.0, box.y + box.height / 2.0)
}

pub type Hand = finger | mouse

// This lands on whatever is at the spot, and slides so many pixels to the right before it lifts.
pub fn press_at(tab: BrowserTab, hand: Hand, spot: Vector, slide: F64 = 0.0) {
  page = css(if tab.is_visible(css("dialog")) { "dialog" } else { "html" })
  box = tab.bounding_box(page)
  (x, y) = (spot.x - box.x, spot.y - box.y)
  if hand == :finger {
    tab.finger_down(page, x, y)
    if slide != 0.0 { tab.finger_move(page, x + slide, y) }
    tab.finger_up()
  } else {
    tab.point_at(page, x, y)
    tab.pointer_down()
    if slide != 0.0 { tab.point_at(page, x + slide, y) }
    tab.pointer_up()
  }
}

// Scrolls the page so that the window's foot is this many pixels above the page's.
pub fn scroll_to_foot(tab: BrowserTab, short_by: F64 = 0.0) {
  tab.scroll_by(css("main"), 0, 3000)
  if short_by > 0.0 { tab.scroll_by(css("main"), 0, -short_by) }
}

pub fn remove(tab: BrowserTab, number: Int) {
  tab.click(picture(number))
  tab.click("Remove")
}

pub fn picked(tab: BrowserTab) -> Text? {
  pressed = css(".slots [aria-pressed=true]")
  expect tab.is_visible("Done") == (tab.count(pressed) == 1)
  if tab.count(pressed) == 0 { none } else { tab.name_of(pressed).replace("Pick guide ", "") }
}

// The corners of the picked stroke, as the board shows them.
pub fn corners_shown(tab: BrowserTab) -> Text {
  path = tab.attribute(css(".picked .cord"), "d") else panic("a path has a shape")
  path[1..].replace("h0", "").replace(".0", "")
}

// The paper and the repeat that show as chosen.
pub fn choices(tab: BrowserTab) -> List<Text> {
  [".papers", ".folds"].map(group => tab.name_of(css("{group} [aria-pressed=true]")))
}

// How many guides the heading over their pictures says that there are.
pub fn guides_counted(tab: BrowserTab) -> Int {
  headings = tab.texts(css(".guides h2"))
  List.filled_by(9, count => count).first_where(count => headings == ["Guides {count} of 8"])
    else panic("the heading counts the guides")
}

pub fn papers_laid(tab: BrowserTab) -> List<Text> {
  List.filled_by(tab.count(css(".slots button")), index => {
    tab.name_of(picture(index + 1)).replace("Pick guide {index + 1}, ", "")
  })
}

// The browser makes the picture in real time, which passes here only while the dancer's frames are
// painted. So this allows for many of them, and stops as soon as the file comes.
pub fn download_picture(tab: BrowserTab) -> TestFile {
  tab.click("Save a picture")
  expect becomes_true(5m, () => tab.downloads().size == 1)
  tab.downloads()[0]
}

pub fn cells_shown(tab: BrowserTab) -> Text { tab.texts(css(".cells")).join("") }

pub fn scoring(right: Int) -> Text { "{right.with_commas()} of 10,000 cells" }

// What the scoreboard should say for a panel with this paper in each column and row.
pub fn cells_for(number: Number, paper_in: fn(Int, Int) -> Paper) -> Text {
  var right = 0
  for cell, wanted in numbered(number).target {
    if wanted == paper_in(cell % 100, cell / 100) { right += 1 }
  }

  scoring(right)
}

// The paper that a square canvas shows at a position, in whatever light, or none where it's clear.
pub fn paper_shown(tab: BrowserTab, canvas: Str, x: F64, y: F64) -> Paper? {
  scale = tab.bounding_box(css(canvas)).width / 100.0
  pixel = tab.color_at(css(canvas), x * scale, y * scale)
  if pixel.a < 128 { return none }
  seen = Color { red: F64(pixel.r), green: F64(pixel.g), blue: F64(pixel.b) }
  Paper.all.min_by(paper => {
    [0.6, 0.7, 0.8, 0.9, 1.0, 1.1, 1.2]
        .map(light => difference(color_of(paper).lit(light), seen))
        .min()
      else 0
  })
}

fn difference(a: Color, b: Color) -> Int {
  ((a.red - b.red).abs() + (a.green - b.green).abs() + (a.blue - b.blue).abs()).to_int_clamped(
    0,
    765,
  )
}
