// A line that the keys began waits while the player does other things.
import random
import test_tabs { BrowserTab, css, role }
import ../helpers {
  begin_line, board, cells_shown, drag, draw, first_try, hold_and_let_go, open_four_dots, open_laid,
  open_workshop, papers_laid, picked, picture, remove, scoring,
}

with test_tabs

const begun = "M50.0,50.0 50.0,30.0"
const full_notice = "The panel is full. Remove a guide to make room for your line."

fn begin_red_line(tab: BrowserTab) {
  tab.click("Red")
  tab.click("Five turns")
  begin_line(tab)
}

fn shows_line(tab: BrowserTab) -> Bool { tab.count(css(".drawing > .cord[d^='{begun}']")) == 1 }

fn tab_back(tab: BrowserTab) {
  while not tab.is_focused(board()) { tab.press("shift+tab") }
}

fn end_to_the_right(tab: BrowserTab) {
  for _ in 0..5 { tab.press("right") }
  tab.press("enter")
}

fn path_of_guide(tab: BrowserTab, number: Int) -> Text? {
  tab.attribute(css(".slots > :nth-child({number}) > svg path"), "d")
}

const mirrored_hook = "M50.0,50.0 50.0,30.0 60.0,30.0h0M50.0,50.0 50.0,30.0 40.0,30.0h0"

test "a line waits while a paper and a repeat are chosen, and is shown and laid with them" {
  set_time_limit(120s)
  tab = open_four_dots()
  begin_red_line(tab)
  tab.press("tab")
  expect shows_line(tab)
  for choice in ["Gold", "Mirror"] {
    tab.press_in(choice, "enter")
    expect shows_line(tab) and cells_shown(tab) == scoring(4536)
  }

  expect tab.attribute(css(".cord"), "d") == "{begun}h0{begun}h0"
  expect tab.attribute(css(".cord"), "stroke") == "#ffc61a"
  tab_back(tab)
  end_to_the_right(tab)
  expect papers_laid(tab) == ["Red", "Gold", "Aqua", "Blue", "Gold"]
  expect path_of_guide(tab, 5) == mirrored_hook and cells_shown(tab) == scoring(4250)
}

test "a line waits through a removal and the parade, which doesn't judge it" {
  set_time_limit(120s)
  tab = open_four_dots()
  begin_red_line(tab)
  for step in ["Gold", "Mirror", "Pick guide 2, Gold", "Remove", "Join the parade"] {
    tab.click(step)
  }

  expect cells_shown(tab) == scoring(4124)
  tab.click("Keep working")
  expect shows_line(tab)
  tab_back(tab)
  end_to_the_right(tab)
  expect papers_laid(tab) == ["Red", "Aqua", "Blue", "Gold"]
  expect path_of_guide(tab, 4) == mirrored_hook and cells_shown(tab) == scoring(3989)
}

test "a line waits in its own paper while a guide is picked and changed" {
  set_time_limit(120s)
  tab = open_laid(first_try())
  begin_red_line(tab)
  tab.double_click(picture(2))
  expect picked(tab) == "2, Gold" and papers_laid(tab).size == 4 and tab.is_focused(board())
  tab.press("enter")
  tab.click(board())
  tab.click("Blue")
  expect cells_shown(tab) == scoring(4939)
  expect tab.attribute(css(".drawing > .cord"), "stroke") == "#e8202e"
  tab.press("escape")
  expect picked(tab) is none and shows_line(tab)
  tab.press("enter")
  expect papers_laid(tab) == ["Red", "Blue", "Aqua", "Blue", "Red"]
  expect cells_shown(tab) == scoring(4947)
}

test "Escape drops a drag, the pick and then the line, and Undo a drag, the line and then a step" {
  set_time_limit(120s)
  (tab, key) = (open_laid(first_try()), each("escape", "ctrl+z"))
  begin_red_line(tab)
  for step in [picture(2), "Blue"] { tab.click(step) }
  drag(tab, [(48, 32), (45, 30)])
  tab.press(key)
  expect picked(tab) == "2, Blue" and shows_line(tab) and cells_shown(tab) == scoring(4939)
  tab.press(key)

  // The pointer is still down, and mustn't add to the line or end it.
  tab.point_at(board(), 20, 20)
  tab.pointer_up()
  expect (picked(tab) is none, shows_line(tab)) == (key == "escape", key == "escape")
  expect cells_shown(tab) == scoring(4939)
  tab.press(key)
  expect not shows_line(tab)
  expect cells_shown(tab) == scoring(if key == "escape" { 4939 } else { 7290 })
}

test "an Escape that's held puts the guide down, and leaves the line" {
  set_time_limit(120s)
  tab = open_laid(first_try())
  begin_red_line(tab)
  tab.click(picture(2))
  hold_and_let_go(tab, "escape", repeats: 3)
  expect picked(tab) is none and shows_line(tab)
  tab.press("escape")
  expect not shows_line(tab)
}

test "Undo drops a waiting line, and takes back nothing else" {
  set_time_limit(120s)
  tab = open_four_dots()
  begin_red_line(tab)
  tab.press("tab")
  if each(true, false) { tab.click("Undo") } else { tab.press("ctrl+z") }
  expect not shows_line(tab) and cells_shown(tab) == scoring(4536)
  tab.click("Undo")
  expect cells_shown(tab) == scoring(6002)
}

test "the Undo button drops a line on a panel that has never been drawn on" {
  tab = open_workshop()
  begin_red_line(tab)
  expect shows_line(tab)
  tab.click("Undo")
  expect not shows_line(tab) and tab.is_disabled("Undo")
}

test "a line waits for room if another tab has taken the last place" {
  set_time_limit(180s)
  (tab, other) = (open_four_dots(), open_workshop())
  other.set_reduced_motion(true)
  for x in [10.0, 20.0, 30.0] { draw(tab, :blue, [(x, 90)]) }
  begin_red_line(tab)
  draw(other, :aqua, [(90, 90)])
  eight = papers_laid(other)
  tab.press("enter")
  expect eight.size == 8 and papers_laid(tab) == eight
  expect shows_line(tab) and tab.is_visible(full_notice)
  remove(tab, 1)
  expect shows_line(tab) and not tab.is_visible(full_notice)
  tab_back(tab)
  tab.press("enter")
  expect papers_laid(tab) == eight[1..] + ["Red"]
  expect path_of_guide(tab, 8)?.starts_with("{begun}h0") == true
}

// It goes by what's on the page, so a control that's added later is tried too.
test "no button but Undo loses a line, whether it's clicked or pressed with the keys" {
  set_time_limit(300s)
  (tab, uses_keys) = (open_four_dots(), each(false, true))
  begin_red_line(tab)
  var names = List<Text>()
  loop {
    tab.press("tab")
    if tab.is_focused(board()) { break }
    if tab.count(css("button:focus")) == 1 { names.push(tab.name_of(css(":focus"))) }
  }

  // The later guides go first, so that the others keep their names. Two are left for the parade.
  spared = ["Undo", "Clear the panel", "Pick guide 1, Red", "Pick guide 2, Gold"]
  expect names.size == 22
  for name in names.reversed().filter(name => not spared.has(name)) + ["Clear the panel"] {
    for control in [name] + (if name.starts_with("Pick") { ["Remove"].list() } else { [] }) {
      if uses_keys { tab.press_in(control, "enter") } else { tab.click(control) }
    }

    if tab.count(role(:dialog)) == 1 { tab.press("escape") }
    if tab.is_visible("Keep working") { tab.click("Keep working") }
    expect (name, shows_line(tab)) == (name, true)
  }

  tab.click("Mirror")
  tab_back(tab)
  end_to_the_right(tab)
  expect papers_laid(tab).size == 1 and path_of_guide(tab, 1) == mirrored_hook
}

type Errand =
  | tab_away
  | redo
  | remove
  | clear
  | parade_and_back
  | rest_the_mouse_on_the_panel
  | interrupted_touch
  | other_tab_clears
  | end_when_full
  | end_when_full_unheard

fn store_dots(tab: BrowserTab, count: Int, is_heard: Bool) {
  dots = List.filled_by(
    count,
    x => "\{\"paper\":\"blue\",\"fold\":\"single\",\"points\":[\{\"x\":{x},\"y\":9\}]\}",
  )
  tab.store(:unsent, "panel-1", "\{\"strokes\":[{dots.join(",")}]\}", is_heard: is_heard)
}

fn run_errand(tab: BrowserTab, errand: Errand) {
  is_bare = papers_laid(tab).is_empty()
  match errand {
    :tab_away => tab.press("tab")
    :redo => tab.press("ctrl+shift+z")
    :remove => if not is_bare { remove(tab, 1) }
    :clear => if not is_bare { tab.click("Clear the panel") }
    :parade_and_back => if not is_bare {
      tab.click("Join the parade")
      tab.back()
    }
    :rest_the_mouse_on_the_panel => {
      tab.click("Gold")
      tab.point_at(board(), 90, 10)
    }
    :interrupted_touch => {
      tab.finger_down(board(), 20, 20)
      tab.finger_move(board(), 40, 40)
      tab.cancel_touch()
    }
    :other_tab_clears => store_dots(tab, 0, true)
    :end_when_full | :end_when_full_unheard => {
      store_dots(tab, 8, errand == :end_when_full)
      tab.click("Red")
      tab_back(tab)
      tab.press("enter")
      expect papers_laid(tab).size == 8 and tab.is_visible(full_notice)
      remove(tab, 8)
    }
  }
}

test "after any errands, the keys go on from the line's last corner" {
  set_time_limit(300s)
  tab = open_four_dots()
  var rng = random.new(1)
  for last in Errand.all {
    store_dots(tab, 3, true)
    tab.click("Red")
    tab.focus(board())
    tab.point_at(board(), 50, 50)
    begin_line(tab)
    errands = List.filled_by(2, _ => Errand.all[rng.below(Errand.all.size)]) + [last]
    for errand in errands {
      run_errand(tab, errand)
      expect (errand, shows_line(tab)) == (errand, true)
    }

    tab.press_in("Mirror", "enter")
    tab_back(tab)
    end_to_the_right(tab)
    expect (errands, path_of_guide(tab, papers_laid(tab).size)) == (errands, mirrored_hook)
  }
}

test "a drag with Shift adds a straight run to a waiting line" {
  tab = open_workshop()
  begin_red_line(tab)
  tab.click("No repeat")
  tab.key_down("shift")
  drag(tab, [(70, 30), (90, 10), (70, 60)])
  tab.pointer_up()
  expect path_of_guide(tab, 1) == "{begun} 70.0,30.0 70.0,60.0h0"
}

test "Escape drops a waiting line wherever the focus is, and so does leaving or a reload" {
  set_time_limit(180s)
  tab = open_workshop()
  tab.set_reduced_motion(true)
  begin_red_line(tab)
  tab.press("tab")
  tab.focus("Mirror")
  expect shows_line(tab)
  match each("Escape", "Escape after the help", "Reload", "Next panel", "All panels") {
    "Escape" => {
      expect tab.is_visible(role(:tooltip))
      tab.press("escape")
      expect not tab.is_visible(role(:tooltip))
    }
    "Escape after the help" => {
      tab.click("How to play")
      tab.press("escape")
      expect shows_line(tab) and tab.count(role(:dialog)) == 0
      tab.press("escape")
    }
    "Reload" => tab.reload()
    link => {
      tab.click(link)
      expect not shows_line(tab)
      tab.back()
    }
  }

  expect not shows_line(tab) and tab.is_disabled("Undo") and papers_laid(tab) == []
}
