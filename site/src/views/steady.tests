// Undo and Redo stay under the hand through a run of presses.
import test_tabs { BrowserTab, css, wait }
import ../helpers {
  TestClock, cells_shown, draw, draw_first_try, middle_of, open_phone, papers_laid, picture,
  scoring, tap_about,
}
import ../rules/paper { Paper }
import ./press { PressClock }

with test_tabs, PressClock = TestClock {}

// Scrolls just until the guides' pictures show, at the foot of the window.
fn scroll_to_pictures(tab: BrowserTab, height: Int) {
  box = tab.bounding_box(css(".slots"))
  tab.scroll_by(css("main"), 0, box.y + box.height - F64(height))
}

fn first_try_to_undo(width: Int, height: Int) -> BrowserTab {
  tab = open_phone("/?panel=1")
  draw_first_try(tab)
  tab.resize(width, height)
  tab
}

fn enlarge_gold(tab: BrowserTab) {
  for step in [picture(2), "Larger"] {
    tab.tap(step)
    wait(1s)
  }
}

test "four taps on Undo take four steps, though the second puts a guide down" {
  set_time_limit(120s)
  tab = first_try_to_undo(412, 785)
  for (paper, along) in [(Paper.red, 40.0), (:gold, 30.0), (:aqua, 20.0), (:blue, 70.0)] {
    draw(tab, paper, [(along, along)])
  }

  expect cells_shown(tab) == scoring(6208)
  enlarge_gold(tab)
  scroll_to_pictures(tab, 785)
  tap_about(tab, "Undo", [0, 0, 0, 0], 700ms)
  expect (papers_laid(tab).size, cells_shown(tab)) == (5, scoring(6992))
  tap_about(tab, "Redo", [0, 0, 0, 0], 700ms)
  expect (papers_laid(tab).size, cells_shown(tab)) == (8, scoring(6205))
}

test "quick taps on Undo all count, on a phone either way up" {
  set_time_limit(120s)
  (width, height) = each((360, 640), (844, 390))
  tab = first_try_to_undo(width, height)
  enlarge_gold(tab)
  scroll_to_pictures(tab, height)
  tap_about(tab, "Undo", [0, 0, 0, 0], 300ms)
  expect (papers_laid(tab).size, cells_shown(tab)) == (1, scoring(158))
}

// Where the page is scrolled to, as far as it can be, before a run.
type Scroll = button_at_top | button_at_foot

// The guide is picked by a key, so that no press is part of a double.
fn press_twice_picked(tab: BrowserTab, button: Str, scroll: Scroll, height: Int) {
  tab.press_in(picture(1), "enter")
  box = tab.bounding_box(button)
  wanted = if scroll == :button_at_top { 0.0 } else { F64(height) - box.height }
  tab.scroll_by(css("main"), 0, box.y - wanted)
  tab.hover(button)
  spot = middle_of(tab, button)
  for _ in 0..2 {
    tab.pointer_down()
    tab.pointer_up()
    wait(1s)
    moved = middle_of(tab, button) - spot
    expect (button, scroll, height, moved.length().floor()) == (button, scroll, height, 0.0)
  }
}

const screens: List<(Int, Int)> = [
  (320, 480), (390, 664), (430, 932), (768, 1024), (500, 1400), (568, 320), (667, 331), (844, 390),
  (1366, 640), (1366, 768),
]

test "Undo and Redo stay put through every step, on any screen, however it's scrolled" {
  set_time_limit(600s)
  tab = first_try_to_undo(1280, 800)
  scroll = each(Scroll.button_at_top, Scroll.button_at_foot)
  for (width, height) in screens {
    tab.resize(width, height)

    // On the way, the guide's buttons go, and the goal and the advice change their length.
    for _ in 0..2 { press_twice_picked(tab, "Undo", scroll, height) }
    expect papers_laid(tab).is_empty()
    for _ in 0..2 { tab.press("ctrl+shift+z") }
    press_twice_picked(tab, "Redo", scroll, height)
    expect cells_shown(tab) == scoring(7290) and not tab.overflows_horizontally(css("html"))
  }
}

test "the page is as it was before the run once a guide is picked, or the phone is turned" {
  set_time_limit(120s)
  (width, height) = each((667, 375), (500, 1400))
  tab = first_try_to_undo(width, height)
  before = tab.bounding_box(css("html")).height
  for is_turned in [false, true] {
    tab.press_in(picture(1), "enter")
    for step in ["Undo", "Redo"] { tab.click(step) }
    expect tab.bounding_box(css("html")).height != before
    if is_turned {
      tab.resize(height, width)
      tab.resize(width, height)
    } else {
      tab.press_in(picture(1), "enter")
      tab.press("escape")
    }

    expect tab.bounding_box(css("html")).height == before
  }
}
