// These compare what's painted with the cells, over the whole panel.
import json
import test_tabs { BrowserTab, TestColor, becomes_true, css, wait }
import ../art/helpers as pictures { Picture, expect_fringe, read_png }
import ../helpers { open_workshop }
import ../rules/bench { Bench }
import ../rules/helpers as points { at }
import ../rules/paper { Paper }
import ../rules/stroke { Stroke }
import ./saved { Saved }

with test_tabs

// It has bends, a crossing, dots and repeats, and looks different if it's flipped or turned.
fn sampler(papers: [Paper]) -> List<Stroke> {
  [
    Stroke { paper: papers[0], fold: :single, points: [at(14, 30), at(90, 52), at(60, 120)] },
    Stroke { paper: papers[1], fold: :single, points: [at(50, 8), at(38, 84)] },
    Stroke { paper: papers[2], fold: :three, points: [at(112, 70)] },
    Stroke { paper: papers[3], fold: :mirror, points: [at(0, 150), at(45, 171), at(70, 200)] },
    Stroke { paper: papers[4], fold: :single, points: [at(150, 20), at(181, 45), at(160, 100)] },
  ]
}

fn open_with(strokes: [Stroke]) -> BrowserTab {
  tab = open_workshop()
  tab.store(:local, "panel-1", json.encode(Saved { strokes }))
  tab
}

fn saved_picture(tab: BrowserTab) -> Picture {
  tab.click("Join the parade")
  tab.click("Save a picture")
  expect becomes_true(10s, () => tab.downloads().size == 1)
  read_png(tab.downloads()[0].body)
}

test "the saved picture is the player's own panel, in every cell and every paper" {
  set_time_limit(180s)
  strokes = sampler(Paper.all[each(0, 5)..])
  picture = saved_picture(open_with(strokes))
  expect_fringe(Bench(strokes).panel, (x, y) => picture.color_at(x, y))
  expect picture.is_opaque()
}
