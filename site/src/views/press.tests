// However a hand presses a guide's picture, it takes away that guide and no other.
import json
import test_tabs { BrowserTab, css, wait }
import ../helpers { open_workshop, papers_laid, picture }
import ../rules/helpers as points { at }
import ../rules/paper { Paper }
import ../rules/stroke { Stroke }
import ./saved { Saved }

with test_tabs

fn open_with(papers: [Paper]) -> BrowserTab {
  tab = open_workshop()
  tab.set_reduced_motion(true)
  strokes = List.filled_by(papers.size, index => Stroke {
    paper: papers[index],
    fold: :single,
    points: [at(20 * index, 100)],
  })

  tab.store(:unsent, "panel-1", json.encode(Saved { strokes }))
  tab
}

// Each tap is so many pixels right of the target's middle, and lands on whatever is there by then.
fn tap_about(tab: BrowserTab, target: Str, strays: [F64], pause: Duration) {
  tab.hover(target)
  box = tab.bounding_box(target)
  for stray in strays {
    main = tab.bounding_box(css("main"))
    (x, y) = (box.x + box.width / 2.0 + stray, box.y + box.height / 2.0)
    tab.finger_down(css("main"), x - main.x, y - main.y)
    tab.finger_up()
    wait(pause)
  }
}

type Way =
  | click
  | double_click
  | tap
  | slow_double_tap
  | triple_tap
  | straying_double_tap
  | enter_twice
  | space_twice
  | enter_held

fn press_by(tab: BrowserTab, way: Way, target: Str) {
  match way {
    :click => tab.click(target)
    :double_click => tab.double_click(target)
    :tap => tab.tap(target)
    :slow_double_tap => tap_about(tab, target, [0, 0], 500ms)
    :triple_tap => tap_about(tab, target, [0, 3, -3], 400ms)
    :straying_double_tap => tap_about(tab, target, [-10, -30], 200ms)
    :enter_twice | :space_twice => {
      tab.focus(target)
      for _ in 0..2 {
        tab.press(if way == :enter_twice { "enter" } else { "space" })
      }
    }
    :enter_held => {
      tab.focus(target)
      tab.key_down("enter")
      wait(1s)
      tab.key_repeat("enter")
      tab.key_up("enter")
    }
  }
}

test "one press of any kind, on any picture, removes just that guide, as one step" {
  set_time_limit(300s)
  tab = open_with(Paper.all[..8])
  all = papers_laid(tab)
  for way in Way.all {
    for index in [0, 3, 7] {
      press_by(tab, way, picture(index + 1))
      expect (way, papers_laid(tab)) == (way, all[..index] + all[index + 1..])
      tab.click("Undo")
      expect papers_laid(tab) == all and tab.is_disabled("Undo")
    }
  }
}

test "a double tap removes one guide even if the first tap moves Clear under the finger" {
  set_time_limit(120s)
  tab = open_with(List.filled(7, Paper.red) + [Paper.gold])

  // With only Red left, the advice above the guides takes another line on this phone.
  tab.resize(320, 900)
  top = tab.bounding_box(picture(1)).y
  tap_about(tab, picture(8), [0, 0], 200ms)
  expect tab.bounding_box(picture(1)).y > top + 16.0
  expect papers_laid(tab).join(" ") == "Red Red Red Red Red Red Red"
}

test "presses of any kind that are a second apart each remove a guide" {
  set_time_limit(120s)
  tab = open_with(Paper.all[..5])
  tab.tap(picture(2))
  wait(1s)
  tab.tap(picture(2))
  wait(1s)
  tab.press_in(picture(2), "enter")
  wait(1s)
  tab.press("enter")
  expect papers_laid(tab) == ["Gold"]
}

test "a click that the browser calls a double is one, however slow" {
  first = Press(1, PointerEvent { click_count: 1 })
  expect Press(1, PointerEvent { click_count: 2, time_stamp: 900 }).repeats(first)
  expect not Press(1, PointerEvent { click_count: 1, time_stamp: 900 }).repeats(first)
}

test "presses on different pictures each remove a guide, however fast" {
  set_time_limit(120s)
  tab = open_with(Paper.all[..5])
  way = each(Way.click, Way.tap, Way.enter_twice)
  for number in [3, 2] { press_by(tab, way, picture(number)) }
  expect papers_laid(tab) == ["Gold", "Pink", "Purple"]
}
