import test_tabs { css, wait }
import ../helpers { cells_for, cells_shown, draw, open_workshop, paper_shown }
import ../rules/paper { Paper }

with test_tabs

test "each panel keeps its own guides, through a reload too" {
  tab = open_workshop()
  draw(tab, :blue, [(20, 20), (30, 40)])
  tab.click("Next panel")
  expect tab.texts(css("h1")) == ["No. 2 Sunrise"] and tab.is_disabled("Undo")
  expect cells_shown(tab) == "0 of 10,000 cells"
  draw(tab, :orange, [(50, 50)])
  tab.reload()
  expect cells_shown(tab) == cells_for(2, (_, _) => :orange)
  tab.click("Previous panel")
  wait(300ms)
  expect cells_shown(tab) == cells_for(1, (_, _) => :blue)
  expect paper_shown(tab, ".fringe", 90, 90) == Paper.blue
}

test "two tabs on one panel add to each other's work" {
  (first, second) = (open_workshop(), open_workshop())
  draw(first, :red, [(50, 50)])
  draw(second, :gold, [(50, 30)])
  expect first.is_visible("Remove guide 2, Gold") and first.is_disabled("Undo")
  draw(first, :aqua, [(30, 25)])
  expect second.texts(css(".guides h2")) == ["Guides 3 of 8"]
  expect cells_shown(first) == cells_shown(second)
}

test "saved work that's damaged gives a bare panel" {
  tab = open_workshop()
  draw(tab, :red, [(50, 50)])
  saved = tab.stored(:local, "panel-1") else panic("the dot was saved")
  tab.store(:local, "panel-1", saved.replace("100", "230"), is_heard: false)
  tab.reload()
  expect tab.texts(css(".guides h2")) == ["Guides 0 of 8"]
}

test "drawing goes on when the storage is full" {
  tab = open_workshop()
  tab.set_storage_full(true)
  draw(tab, :red, [(50, 50)])
  draw(tab, :gold, [(50, 30)])
  expect tab.texts(css(".guides h2")) == ["Guides 2 of 8"]
}
