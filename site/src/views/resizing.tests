// Making the picked guide larger or smaller.
import test_tabs { BrowserTab, css }
import ../helpers {
  begin_line, cells_for, cells_shown, corners_shown, drag, drag_and_let_go, draw, first_try,
  first_try_on_laptop, guides_counted, hold_and_let_go, open_laid, open_picked, open_workshop,
  papers_laid, picked, picture, saved_strokes, scoring, store_strokes,
}
import ../rules/helpers as points { through }

with test_tabs

fn shown(tab: BrowserTab) -> (Text, Text) { (corners_shown(tab), cells_shown(tab)) }

test "Larger and Smaller change just the picked guide, a step for each press" {
  set_time_limit(120s)
  tab = open_picked(:gold)
  tab.click("Larger")
  expect shown(tab) == ("53,38.5 54,10", scoring(7302))
  tab.click("Larger")
  expect shown(tab) == ("53,38 54,8", scoring(7259))
  grown = through([(53, 38), (54, 8)], paper: :gold, fold: :five)
  expect saved_strokes(tab) == first_try()[..1] + [grown] + first_try()[2..]
  tab.click("Smaller")
  expect cells_shown(tab) == scoring(7302)
  tab.click("Smaller")
  expect cells_shown(tab) == scoring(7290) and saved_strokes(tab) == first_try()
  tab.click("Undo")
  expect cells_shown(tab) == scoring(7302) and picked(tab) == "2, Gold"
}

test "the keys need a pick, count once when they're held, and leave a handle marked" {
  set_time_limit(120s)
  tab = open_laid(first_try())
  for key in ["+", "-", "="] {
    tab.press(key)
    expect saved_strokes(tab) == first_try() and tab.is_disabled("Undo")
  }

  tab.press_in(picture(4), "enter")
  for _ in 0..2 { tab.press("space") }
  hold_and_let_go(tab, each("+", "="), repeats: 4)
  expect shown(tab) == ("78.5,13 87,13", scoring(7344))
  tab.press("up")
  expect shown(tab) == ("78.5,13 87,11", scoring(7321))
  hold_and_let_go(tab, "-", repeats: 4)
  expect corners_shown(tab) == "77,15 85,13"
}

test "with Ctrl or Command, the keys change nothing" {
  tab = open_picked(:gold)
  for key in ["ctrl++", "ctrl+=", "ctrl+-", "meta++", "meta+=", "meta+-"] {
    tab.press(key)
    expect (key, tab.is_disabled("Undo")) == (key, true)
  }
}

test "a dot in the middle stays there, which is no step and keeps Redo" {
  set_time_limit(120s)
  tab = open_picked(:gold)
  for step in ["Larger", "Undo", picture(1), "Larger", "Smaller"] { tab.click(step) }
  expect corners_shown(tab) == "50,50" and tab.is_disabled("Undo")
  tab.click("Redo")
  expect cells_shown(tab) == scoring(7302)
}

test "Larger needn't restore what Smaller changed, but Undo does" {
  set_time_limit(120s)
  tab = first_try_on_laptop()
  draw(tab, :gold, [(65.5, 50)])
  expect cells_shown(tab) == scoring(7289)
  for step in [picture(5), "Smaller"] { tab.click(step) }
  expect shown(tab) == ("65,50", scoring(7289))
  tab.click("Larger")
  expect shown(tab) == ("66,50", scoring(7287))
  for _ in 0..2 { tab.click("Undo") }
  expect corners_shown(tab) == "65.5,50"
}

test "a line near the middle keeps its size, with no message and no step" {
  set_time_limit(120s)
  tab = first_try_on_laptop()
  draw(tab, :red, [(45.5, 45.5), (54.5, 54.5)])
  tab.click(picture(5))
  advice = tab.texts(css(".advice"))
  for step in ["Larger", "Smaller"] {
    tab.click(step)
    expect shown(tab) == ("45.5,45.5 54.5,54.5", scoring(7136))
    expect tab.texts(css(".advice")) == advice
  }

  tab.click("Undo")
  expect guides_counted(tab) == 4 and cells_shown(tab) == scoring(7290)
}

test "the keys do nothing during a drag, and a waiting line waits through them" {
  set_time_limit(120s)
  tab = open_laid(first_try())
  begin_line(tab)
  tab.click(picture(2))
  drag(tab, [(48, 32), (45, 30)])
  for key in ["-", "+"] {
    tab.press(key)
    expect cells_shown(tab) == scoring(7358) and saved_strokes(tab) == first_try()
  }

  tab.press("escape")
  tab.pointer_up()
  tab.press("=")
  expect cells_shown(tab) == scoring(7302)
  for key in ["escape", "enter"] { tab.press(key) }
  expect saved_strokes(tab)[4..] == [through([(50, 50), (50, 30)], fold: :five)]
  expect cells_shown(tab) == scoring(6525)
}

test "a key ends a held arrow first, so each is a step" {
  set_time_limit(120s)
  tab = open_picked(:gold)
  tab.key_down("down")
  tab.press("+")
  tab.key_up("down")
  expect corners_shown(tab) == "53,40.5 54,12"
  tab.click("Undo")
  expect corners_shown(tab) == "53,41 54,14"
}

test "on the free panel, a line whose ends all land halfway grows and comes back" {
  set_time_limit(120s)
  tab = open_workshop(address: "/?panel=free")
  tab.set_reduced_motion(true)
  tab.click("Mirror")
  drag_and_let_go(tab, [(45, 35), (55, 65)])
  for step in [picture(1), "Larger"] { tab.click(step) }
  expect corners_shown(tab) == "44.5,34 55.5,66"
  tab.click("Smaller")
  expect corners_shown(tab) == "45,35 55,65"
}

test "a resized guide keeps its place in ties" {
  set_time_limit(120s)
  tab = open_laid([])
  tab.click("No repeat")
  draw(tab, :red, [(30, 50)])
  draw(tab, :gold, [(29, 50)])
  expect cells_shown(tab) == scoring(504)
  for step in [picture(1), "Larger"] { tab.click(step) }
  expect shown(tab) == ("29,50", scoring(158)) and papers_laid(tab) == ["Red", "Gold"]
  expect cells_shown(tab) == cells_for(1, (_, _) => :red)
}

test "at the edge, Larger says why it does nothing, and keeps Redo" {
  set_time_limit(120s)
  tab = open_picked(:aqua)
  for step in ["Smaller", "Undo", "Larger"] { tab.click(step) }
  expect tab.has_text(css(".advice"), "a corner would leave the panel")
  expect saved_strokes(tab) == first_try() and picked(tab) == "3, Aqua" and tab.is_disabled("Undo")
  tab.click("Redo")
  expect cells_shown(tab) == scoring(7741) and not tab.has_text(css(".advice"), "leave the panel")
}

test "Larger says so when the cord won't stretch, and corners that came together reopen" {
  set_time_limit(120s)
  corners =
    [(55.0, 50.0), (55.5, 50.0)] + List.filled_by(6, turn => (7.0 + 86.0 * F64(turn % 2), 20.0))
  tab = open_laid([through(corners)])
  for step in [picture(1), "Larger"] { tab.click(step) }
  expect tab.has_text(css(".advice"), "only 500 cells long") and tab.is_disabled("Undo")
  tab.click("Smaller")
  tab.reload()
  tab.click(picture(1))
  expect corners_shown(tab).starts_with("55,50 55,50 9,21.5 91,21.5")
}

test "a press that was meant for guides which another tab has changed is dropped" {
  set_time_limit(120s)
  tab = open_picked(:gold)
  theirs = first_try().reversed()
  store_strokes(tab, theirs, is_heard: each(true, false))
  tab.press(each("+", "-"))
  expect picked(tab) is none and saved_strokes(tab) == theirs
}
