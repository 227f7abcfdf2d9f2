import random
import test_tabs { BrowserTab, css }
import ../designs/design { numbered }
import ../helpers {
  board, cells_for, cells_shown, choices, corners_shown, drag, drag_and_let_go, draw, first_try,
  open_laid, open_picked, open_workshop, paper_shown, papers_laid, picked, picture, saved_strokes,
  scoring, store_strokes,
}
import ../rules/bench { Bench }
import ../rules/helpers as points { spiral, through }
import ../rules/paper { Paper }
import ../rules/score { score }

with test_tabs

test "a move and two bends make the first try perfect, a step each" {
  set_time_limit(120s)
  tab = open_picked(:gold)
  drag(tab, [(48, 32), (20, 70), (45, 30)])
  expect cells_shown(tab) == scoring(7358) and saved_strokes(tab) == first_try()
  tab.pointer_up()
  expect cells_shown(tab) == scoring(7358)
  tab.click(picture(3))
  drag_and_let_go(tab, [(76.5, 15.5), (65, 30)])
  expect cells_shown(tab) == scoring(9821)
  tab.click(picture(4))
  drag_and_let_go(tab, [(85, 15), (89.5, 5)])
  expect cells_shown(tab) == scoring(10_000)
  for right in [9821, 7358, 7290] {
    tab.click("Undo")
    expect cells_shown(tab) == scoring(right) and picked(tab) == "4, Blue"
  }

  for _ in 0..3 { tab.click("Redo") }
  tab.reload()
  expect cells_shown(tab) == scoring(10_000) and picked(tab) is none
  expect papers_laid(tab) == ["Red", "Gold", "Aqua", "Blue"]
}

test "a dropped drag leaves no trace, a turned repeat follows the pointer, and a tap keeps Redo" {
  set_time_limit(120s)
  tab = open_picked(:gold)
  drag(tab, [(48, 32), (52, 2)])
  expect corners_shown(tab) == "57,27 58,0" and cells_shown(tab) == scoring(6132)
  tab.press(each("escape", "ctrl+z"))
  tab.point_at(board(), 30, 30)
  tab.pointer_up()
  expect cells_shown(tab) == scoring(7290) and picked(tab) == "2, Gold"
  expect saved_strokes(tab) == first_try() and tab.is_disabled("Undo")
  drag_and_let_go(tab, [(75, 46), (84.5, 43)])
  expect corners_shown(tab) == "53,29 54,2" and cells_shown(tab) == scoring(6750)
  for step in ["Undo", board(), "Gold", "Redo"] { tab.click(step) }
  expect cells_shown(tab) == scoring(6750)
}

test "a mirror image follows the pointer" {
  set_time_limit(120s)
  tab = open_picked(:gold)
  tab.click("Mirror")
  drag_and_let_go(tab, [(40, 32), (35, 34)])
  expect corners_shown(tab) == "58,41 59,14" and cells_shown(tab) == scoring(6698)
  tab.click("Blue")
  expect cells_shown(tab) == scoring(5659) and picked(tab) == "2, Blue"
  tab.click("Done")
  expect choices(tab) == ["Red", "Five turns"]
}

test "a moved guide keeps its place in ties, and one that has no cells can still be moved" {
  set_time_limit(120s)
  tab = open_laid([])
  tab.click("No repeat")
  draw(tab, :red, [(30.5, 50)])
  draw(tab, :gold, [(60.5, 50)])
  tab.click(picture(1))
  drag_and_let_go(tab, [(30.5, 50), (40.5, 50)])
  expect cells_shown(tab) == scoring(1262)
  expect cells_shown(tab) == cells_for(1, (column, _) => if column < 51 { :red } else { :gold })
  drag_and_let_go(tab, [(10, 10), (30, 10)])
  expect cells_shown(tab) == scoring(158)
  tab.click(picture(2))
  drag_and_let_go(tab, [(60.5, 50), (80.5, 50)])
  expect cells_shown(tab) == cells_for(1, (column, _) => if column < 71 { :red } else { :gold })
}

test "the borders and the misses follow a drag, and go back when it's interrupted" {
  set_time_limit(120s)
  tab = open_laid([through([(10, 50)], paper: :red), through([(70, 50)], paper: :blue)])
  for step in ["Misses", picture(1)] { tab.click(step) }
  tab.finger_down(board(), 10, 10)
  tab.finger_move(board(), 50, 10)
  expect [59.5, 60.5].filter_map(x => paper_shown(tab, ".fringe", x, 80)) == [Paper.red, :blue]
  expect paper_shown(tab, ".marks", 50.5, 50.5) is none
  tab.cancel_touch()
  expect [38.0, 42.0].filter_map(x => paper_shown(tab, ".fringe", x, 80)) == [Paper.red, :blue]
  expect paper_shown(tab, ".marks", 50.5, 50.5) == Paper.red
  expect corners_shown(tab) == "10,50" and tab.is_disabled("Undo")
}

test "a tap that trembles changes nothing, even on a midway handle, but half a cell's drag does" {
  set_time_limit(120s)
  tab = open_picked(:gold)
  for (x, y) in [(20.0, 20.0), (53.5, 25.5), (54.0, 12.0)] {
    drag_and_let_go(tab, [(x, y), (x + 0.3, y)])
    tab.finger_down(board(), x, y)
    tab.finger_move(board(), x + 0.7, y)
    tab.finger_up()
    expect tab.is_disabled("Undo")
  }

  drag_and_let_go(tab, [(48, 32), (48.5, 32)])
  expect corners_shown(tab) == "53.5,39 54.5,12"
}

test "a second finger, a paper's key and Redo do nothing to a drag" {
  set_time_limit(120s)
  tab = open_picked(:gold)
  for step in ["Mirror", "Undo"] { tab.click(step) }
  tab.finger_down(board(), 48, 32)
  tab.finger_move(board(), 45, 30)
  tab.finger_down(board(), 80, 80, finger: 2)
  tab.finger_move(board(), 60, 80, finger: 2)
  tab.finger_up(finger: 2)
  for key in ["4", "ctrl+shift+z"] { tab.press(key) }
  expect saved_strokes(tab) == first_try()
  tab.finger_up()
  expect cells_shown(tab) == scoring(7358)
}

test "a finger whose guide was put down under it doesn't stop the next one from adjusting" {
  set_time_limit(120s)
  tab = open_picked(:gold)
  tab.finger_down(board(), 48, 32)
  for _ in 0..2 { tab.press("escape") }
  if each(true, false) { tab.finger_up() } else { tab.cancel_touch() }
  expect picked(tab) is none and saved_strokes(tab) == first_try()
  tab.press_in(picture(2), "enter")
  drag_and_let_go(tab, [(48, 32), (45, 30)])
  expect cells_shown(tab) == scoring(7358)
}

test "on a full panel, a handle stays where it last fitted, and the page says why" {
  set_time_limit(120s)
  crowded = through([(50.0, 50.0)] + List.filled_by(119, step => (10.0, 50.0 - F64(step) / 4.0)))
  tab = open_laid(List.filled(7, spiral()) + [crowded])
  tab.click(picture(1))
  drag_and_let_go(tab, [(90, 30), (90, 20), (90, 50)])
  expect corners_shown(tab).ends_with("90,10 90,20") and tab.has_text(css(".advice"), "500 cells")
  tab.click(picture(8))
  expect not tab.has_text(css(".advice"), "500 cells")
  drag_and_let_go(tab, [(30, 50), (30, 70)])
  expect saved_strokes(tab)[7] == crowded and tab.has_text(css(".advice"), "120 corners")
}

test "another tab's removal drops a drag" {
  set_time_limit(120s)
  (tab, other) = (open_picked(:gold), open_workshop())
  drag(tab, [(48, 32), (45, 30)])
  other.click(picture(1))
  other.double_click("Remove")
  tab.point_at(board(), 40, 30)
  tab.pointer_up()
  for either in [tab, other] {
    expect papers_laid(either) == ["Gold", "Aqua", "Blue"] and picked(either) is none
    expect cells_shown(either) == scoring(7168) and saved_strokes(either) == first_try()[1..]
  }
}

test "a drag is dropped by a change that this tab only learns of as it's let go" {
  tab = open_picked(:gold)
  drag(tab, [(48, 32), (45, 30)])
  store_strokes(tab, first_try()[1..], is_heard: false)
  tab.pointer_up()
  expect picked(tab) is none and cells_shown(tab) == scoring(7168)
  expect saved_strokes(tab) == first_try()[1..]
}

type Act = pick | move | bend | dropped_drag | mark | arrow | resize | paper | repeat | undo | redo

fn perform(tab: BrowserTab, act: Act, edit rng: random.Rng) {
  from = (1.0 + 98.0 * rng.float(), 60.0)
  to = (105.0 * rng.float(), 100.0 * rng.float())
  choice = rng.below(4)
  match act {
    :pick => tab.click(picture(choice + 1))
    :move => drag_and_let_go(tab, [from, to])
    :bend => {
      corner = saved_strokes(tab)[picked_index(tab)].points[0]
      spot = (F64(corner.x.clamp(2, 198)) / 2.0, F64(corner.y.clamp(2, 198)) / 2.0)
      drag_and_let_go(tab, [spot, from, to])
    }
    :dropped_drag => {
      drag(tab, [from, to])
      tab.press("escape")
      tab.pointer_up()
    }
    :mark => for _ in 0..=choice { tab.press_in(board(), "space") }
    :arrow => tab.press_in(board(), ["left", "up", "shift+right", "shift+down"][choice])
    :resize => if choice < 2 {
      tab.click(["Larger", "Smaller"][choice])
    } else {
      tab.press(["+", "-"][choice - 2])
    }
    :paper => tab.press("{choice + 1}")
    :repeat => tab.click(["Mirror", "Mirror both ways", "Five turns", "Eight turns"][choice])
    :undo => tab.press("ctrl+z")
    :redo => tab.press("ctrl+shift+z")
  }
}

fn picked_index(tab: BrowserTab) -> Int {
  label = picked(tab) else panic("a guide is picked")
  (label[..1].to_int() else panic("it has a number")) - 1
}

test "any mix of adjustments agrees with a plain list of versions, each laid afresh" {
  set_time_limit(300s)
  (tab, target) = (open_picked(:gold), numbered(1).target)
  var rng = random.new(1), versions = [first_try()].list(), now = 0
  for _ in 0..120 {
    act = Act.all[rng.below(Act.all.size)]
    perform(tab, act, edit rng)
    (strokes, index) = (saved_strokes(tab), picked_index(tab))
    match act {
      :pick | :dropped_drag | :mark => {}
      :undo => now = max(now - 1, 0)
      :redo => now = min(now + 1, versions.size - 1)
      else => if strokes[index] != versions[now][index] {
        next = versions[now][..index] + [strokes[index]] + versions[now][index + 1..]
        now += 1
        versions = versions[..now] + [next]
      }
    }

    expect (act, strokes) == (act, versions[now])
    expect cells_shown(tab) == scoring(score(Bench(strokes).panel, target))
    expect (tab.is_enabled("Undo"), tab.is_enabled("Redo")) == (now > 0, now < versions.size - 1)
  }

  expect now > 20
}
