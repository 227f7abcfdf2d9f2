// However a hand presses a guide's picture, Remove or Done, that's all that it presses.
import test_tabs { BrowserTab, wait }
import ../helpers {
  Hand, TestClock, board, cells_shown, choices, corners_shown, first_try, first_try_on_phone,
  middle_of, open_laid, open_workshop, papers_laid, picked, picture, press_at, saved_strokes,
  scoring, scroll_to_foot, store_strokes, tap_about,
}
import ../rules/adjust { larger }
import ../rules/helpers as points { at }
import ../rules/paper { Paper }
import ../rules/stroke { Stroke }

with test_tabs, PressClock = TestClock {}

fn row_of_dots(papers: [Paper]) -> List<Stroke> {
  List.filled_by(papers.size, index => Stroke {
    paper: papers[index],
    fold: :single,
    points: [at(20 * index, 100)],
  })
}

type Way =
  | click
  | double_click
  | tap
  | slow_double_tap
  | triple_tap
  | straying_double_tap
  | enter_twice
  | space_twice
  | enter_held

fn press_by(tab: BrowserTab, way: Way, target: Str) {
  match way {
    :click => tab.click(target)
    :double_click => tab.double_click(target)
    :tap => tab.tap(target)
    :slow_double_tap => tap_about(tab, target, [0, 0], 500ms)
    :triple_tap => tap_about(tab, target, [0, 3, -3], 250ms)
    :straying_double_tap => tap_about(tab, target, [-10, -30], 200ms)
    :enter_twice | :space_twice => {
      tab.focus(target)
      for _ in 0..2 {
        tab.press(if way == :enter_twice { "enter" } else { "space" })
      }
    }
    :enter_held => {
      tab.focus(target)
      tab.key_down("enter")
      wait(1s)
      tab.key_repeat("enter")
      tab.key_up("enter")
    }
  }
}

test "one press of any kind picks any guide, and one on Remove removes just that, as one step" {
  set_time_limit(300s)
  tab = open_laid(row_of_dots(Paper.all[..8]))
  all = papers_laid(tab)
  for way in Way.all {
    for index in [0, 3, 7] {
      press_by(tab, way, picture(index + 1))
      expect (way, picked(tab)) == (way, "{index + 1}, {all[index]}")

      // The test's browser holds back a tap on a new spot, so that one may be a press of its own.
      expect tab.is_focused(board()) or way == :straying_double_tap
      press_by(tab, way, "Remove")
      expect (way, papers_laid(tab)) == (way, all[..index] + all[index + 1..])
      expect picked(tab) is none
      tab.click("Undo")
      expect papers_laid(tab) == all and tab.is_disabled("Undo")
    }
  }
}

test "on a phone, the rest of a double tap does nothing to whatever comes under the finger" {
  set_time_limit(300s)
  tab = open_laid(row_of_dots(List.filled(7, Paper.red) + [Paper.gold]))
  for (width, height) in [(320, 900), (375, 600), (667, 375)] {
    tab.resize(width, height)
    for button in ["Done", "Remove"] {
      tap_about(tab, picture(8), [0, 0, 0, 0], 100ms)
      expect (width, picked(tab)) == (width, "8, Gold") and tab.is_disabled("Undo")
      wait(1s)
      tap_about(tab, button, [0, 0, 0, 0], 100ms)
      expect picked(tab) is none and choices(tab) == ["Red", "Five turns"]
      wait(1s)
    }

    expect papers_laid(tab).join(" ") == "Red Red Red Red Red Red Red"
    tab.click("Undo")
  }
}

test "the rest of a double tap on a picture doesn't press Larger, but the taps after a pause do" {
  set_time_limit(120s)
  tab = open_laid(row_of_dots(Paper.all[..2]))
  tab.resize(375, 600)
  tab.click(picture(2))
  larger = tab.bounding_box("Larger")
  tab.click("Done")
  tab.scroll_by(board(), 0, tab.bounding_box(picture(2)).y - larger.y)
  wait(1s)
  pressed = tab.bounding_box(picture(2))
  tap_about(tab, picture(2), [-10, -10], 100ms)
  expect (tab.bounding_box("Larger").y - pressed.y).abs() < 10.0
  expect corners_shown(tab) == "10,50"
  wait(1s)
  tap_about(tab, "Larger", [0, 0], 100ms)
  expect corners_shown(tab) == "6,50"
}

test "presses of any kind that are a second apart each remove a guide" {
  set_time_limit(120s)
  tab = open_laid(row_of_dots(Paper.all[..5]))
  for way in [Way.tap, :tap, :enter_twice, :enter_twice] {
    for target in [picture(2), "Remove"] { press_by(tab, way, target) }
    wait(1s)
  }

  expect papers_laid(tab) == ["Gold"]
}

test "a click that the browser calls the second is one, however slow, but a later one isn't" {
  first = Press { number: 1 }
  expect Press { number: 2, time: 900 }.repeats(first, 2)
  expect not Press { number: 2, time: 900 }.repeats(first, 1)
  for clicks in [2, 3] {
    expect not Press { number: 3, time: 900 }.repeats(first, clicks)
  }
}

test "a double press reaches just 0.6 seconds and 30 pixels" {
  first = Press { number: 1 }
  farthest = Press { number: 3, time: 600, spot: xy(18, -24) }
  expect farthest.repeats(first, 1) and not first.repeats(first, 1)
  expect not Press { ..farthest, time: 601 }.repeats(first, 1)
  expect not Press { ..farthest, spot: xy(19, -24) }.repeats(first, 1)
}

test "presses on different controls all count, however fast" {
  set_time_limit(120s)
  tab = open_laid(row_of_dots(Paper.all[..5]))
  way = each(Way.click, Way.tap, Way.enter_twice)
  for target in [picture(3), "Remove", picture(2), "Remove"] { press_by(tab, way, target) }
  expect papers_laid(tab) == ["Gold", "Pink", "Purple"]
}

// Larger will come up where Gold's picture is.
fn open_over_larger() -> BrowserTab {
  tab = first_try_on_phone()
  scroll_to_foot(tab, short_by: 65)
  tab
}

test "of four taps on Larger that follow a pick, only the first is dropped" {
  set_time_limit(120s)
  tab = open_over_larger()
  spot = middle_of(tab, picture(2))
  for _ in 0..5 {
    press_at(tab, :finger, spot)
    wait(400ms)
  }

  expect corners_shown(tab) == "53,37.5 54,6" and cells_shown(tab) == scoring(7200)
}

test "of four clicks on Larger just below the picture, only the first is dropped" {
  set_time_limit(120s)
  tab = open_workshop(address: "/?panel=free")
  tab.set_reduced_motion(true)
  tab.resize(1366, 700)
  store_strokes(tab, first_try(), panel: "free")
  low = middle_of(tab, picture(2)) + xy(0, 12)
  press_at(tab, :mouse, low)
  for pause in [400ms, 400ms, 300ms, 300ms] {
    wait(pause)
    press_at(tab, :mouse, low + xy(0, 25))
  }

  expect corners_shown(tab) == "53,37.5 54,6"
}

// In milliseconds, the pauses before each press that follows the pick.
const rhythms: List<List<Int>> = [
  [100, 100, 100, 350, 50],
  [250, 250, 250, 250, 250],
  [550, 100, 550, 100],
  [650, 50, 50],
]

test "in any rhythm, just the presses within 0.6 seconds of a pick are dropped" {
  set_time_limit(300s)
  tab = open_over_larger()
  hand = each(Hand.finger, Hand.mouse)
  pauses = rhythms[each(0..rhythms.size)]
  spot = middle_of(tab, picture(2))
  press_at(tab, hand, spot)
  var elapsed = 0, gold = first_try()[1]
  for pause in pauses {
    wait(Duration.from_ms(pause))
    press_at(tab, hand, spot)
    elapsed += pause
    if elapsed > 600 { gold = larger(gold) }
    expect (elapsed, saved_strokes(tab)[1]) == (elapsed, gold)
  }
}
