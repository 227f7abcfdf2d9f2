import test_tabs { BrowserTab, TestColor, css, wait }
import ../designs/design { numbered }
import ../helpers {
  cells_for, cells_shown, download_picture, draw, open_laid, open_workshop, paper_shown,
}
import ../rules/paper { Paper }

with test_tabs

// Opens the parade of the first panel, with the designer's strokes from this one on.
fn open_parade(first_stroke: Size) -> BrowserTab {
  tab = open_laid(numbered(1).strokes[first_stroke..], has_motion: true)
  tab.click("Join the parade")
  tab
}

fn sample(tab: BrowserTab) -> List<TestColor> {
  List.filled_by(5, index => tab.color_at(css(".dancer"), 300.0 + 40.0 * F64(index), 300))
}

test "a bare panel can't parade, even by its address" {
  tab = open_workshop(address: "/?panel=1&parade")
  expect tab.is_disabled("Join the parade")

  // Nor does its first guide send it off.
  draw(tab, :red, [(50, 50)])
  expect tab.is_enabled("Join the parade")
}

test "a perfect panel wins the top ribbon, and dances in its own colors" {
  tab = open_parade(0)
  expect tab.texts(css("h1")) == ["Best on Bay Street"]
  expect tab.texts(css(".verdict p"))
    == ["100.00%", "10,000 of 10,000 cells", "Every cell is right"]
  wait(2s)
  expect paper_shown(tab, ".dancer", 33, 33) is some(:blue | :aqua)
  expect paper_shown(tab, ".dancer", 50, 42) == Paper.gold
  before = sample(tab)
  wait(300ms)
  expect sample(tab) != before
  tab.click("Next panel")
  expect tab.texts(css("h1")) == ["No. 2 Sunrise"]
}

test "a poor panel wins no ribbon, and doesn't replace the best score" {
  tab = open_parade(0)
  tab.click("Keep working")
  tab.click("Clear the panel")
  draw(tab, :blue, [(50, 50)])
  tab.click("Join the parade")
  expect tab.texts(css("h1")) == ["A good rush"] and tab.is_visible("Your best is 100.00%")
  expect cells_shown(tab) == cells_for(1, (_, _) => :blue)

  // The way back keeps what there is to undo.
  tab.back()
  tab.click("Undo")
  tab.click("Undo")
  expect cells_shown(tab) == "10,000 of 10,000 cells"
}

test "the dancer stands still for someone who prefers less motion" {
  tab = open_parade(1)
  tab.set_reduced_motion(true)
  wait(500ms)
  before = sample(tab)
  wait(300ms)
  expect sample(tab) == before
  tab.resize(1000, 600)
  wait(300ms)
  expect paper_shown(tab, ".dancer", 50, 46) == Paper.gold
}

test "the parade ends if another tab clears the panel" {
  (parade, other) = (open_parade(0), open_workshop())
  other.click("Clear the panel")
  expect parade.is_disabled("Join the parade")
}

test "the drums stay hushed for the next parade" {
  tab = open_parade(0)
  wait(500ms)
  tab.click("Hush the drums")
  tab.reload()
  tab.click("Play the drums")
  expect tab.is_visible("Hush the drums")
}

test "the panel can be saved as a large picture" {
  set_time_limit(120s)
  picture = download_picture(open_parade(0))
  expect picture.name == "paper-fringe-1.png" and picture.body[1..4] == "PNG".bytes

  // These are its width and height. A picture with no fringe in it would pack into a few KB.
  expect picture.body.be32(16) == 1600 and picture.body.be32(20) == 1600
  expect picture.body.size > 500_000
}
