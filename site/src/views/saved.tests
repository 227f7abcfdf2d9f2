import test_tabs { BrowserTab, TabStorageArea, css, role, wait }
import ../helpers {
  board, cells_for, cells_shown, drag, draw, guides_counted, open_workshop, paper_shown,
  papers_laid, remove,
}
import ../rules/paper { Paper }

with test_tabs

test "each panel keeps its own guides, through a reload too" {
  tab = open_workshop()
  draw(tab, :blue, [(20, 20), (30, 40)])
  tab.click("Next panel")
  expect tab.texts(css("h1")) == ["No. 2 Sunrise"] and tab.is_disabled("Undo")
  expect cells_shown(tab) == "0 of 10,000 cells"
  draw(tab, :orange, [(50, 50)])
  tab.reload()
  expect cells_shown(tab) == cells_for(2, (_, _) => :orange)
  tab.click("Previous panel")
  wait(300ms)
  expect cells_shown(tab) == cells_for(1, (_, _) => :blue)
  expect paper_shown(tab, ".fringe", 90, 90) == Paper.blue
}

test "two tabs on one panel add to each other's work" {
  set_time_limit(120s)
  (first, second) = (open_workshop(), open_workshop())
  draw(first, :red, [(50, 50)])
  draw(second, :gold, [(50, 30)])
  expect first.is_visible("Pick guide 2, Gold") and first.is_disabled("Undo")
  draw(first, :aqua, [(30, 25)])
  expect guides_counted(second) == 3
  expect cells_shown(first) == cells_shown(second)
}

test "saved work that's damaged gives a bare panel" {
  tab = open_workshop()
  draw(tab, :red, [(50, 50)])
  saved = tab.stored(:unsent, "panel-1") else panic("the dot was saved")
  tab.store(:unsent, "panel-1", saved.replace("100", "230"), is_heard: false)
  tab.reload()
  expect guides_counted(tab) == 0
}

const unreadable_notice = "This panel's saved guides couldn't be read."

fn red_dots(count: Int) -> Text {
  dots = List.filled(count, `{"paper":"red","fold":"single","points":[{"x":9,"y":9}]}`)
  "\{\"strokes\":[{dots.join(",")}]\}"
}

test "guides that can't be read get a notice, until the panel is changed" {
  set_time_limit(120s)
  tab = open_workshop(address: "/?panel=3")
  tab.store(:unsent, "panel-3", red_dots(9), is_heard: false)
  tab.reload()
  expect guides_counted(tab) == 0 and tab.is_visible(unreadable_notice)
  tab.click("Next panel")
  wait(1s)
  expect not tab.is_visible(unreadable_notice)
  tab.click("Previous panel")
  expect tab.is_visible(unreadable_notice)
  tab.tap(board())
  tab.reload()
  expect guides_counted(tab) == 1 and not tab.is_visible(unreadable_notice)
}

// Each has the text that's saved, and how many guides can be read from it.
fn kinds_of_save() -> List<(Text?, Int?)> {
  [
    (none, none),
    (red_dots(0), 0),
    (red_dots(2), 2),
    (red_dots(9), none),
    (red_dots(1).replace("9", "230"), none),
    (red_dots(1).replace("red", "mauve"), none),
    (red_dots(1)[..20], none),
    ("", none),
  ]
}

test "the notice shows just when the latest save can't be read, whichever version made it" {
  set_time_limit(300s)
  tab = open_workshop()
  tab.set_reduced_motion(true)
  for (earlier, earlier_count) in kinds_of_save() {
    for (latest, latest_count) in kinds_of_save()[..if earlier is none { 8 } else { 4 }] {
      tab.store(:local, "panel-1", earlier, is_heard: false)
      tab.store(:unsent, "panel-1", latest, is_heard: false)
      tab.reload()
      is_lost = (latest else earlier) is not none
        and (if latest is none { earlier_count } else { latest_count }) is none
      expect (earlier, latest, tab.is_visible(unreadable_notice)) == (earlier, latest, is_lost)
      expect papers_laid(tab).size == (latest_count else earlier_count else 0)
    }
  }
}

test "only a change to the panel ends the notice, and undoing it doesn't bring it back" {
  set_time_limit(120s)
  tab = open_workshop()
  tab.set_reduced_motion(true)
  tab.store(each(TabStorageArea.local, TabStorageArea.unsent), "panel-1", red_dots(9))
  tab.focus(board())
  for key in ["ctrl+z", "ctrl+shift+z", "2", "space", "ctrl+z"] { tab.press(key) }
  tab.visit("/?panel=1&parade")
  wait(1m)
  expect tab.is_visible(unreadable_notice) and tab.count(role(:dialog)) == 0
  draw(tab, :gold, [(50, 50)])
  tab.click("Undo")
  wait(1s)
  expect not tab.is_visible(unreadable_notice)
  tab.reload()
  expect not tab.is_visible(unreadable_notice)
}

test "a change ends the notice even when the storage is full" {
  tab = open_workshop()
  tab.store(each(TabStorageArea.local, TabStorageArea.unsent), "panel-1", red_dots(9))
  tab.set_storage_full(true)
  expect tab.is_visible(unreadable_notice)
  draw(tab, :gold, [(50, 50)])
  expect not tab.is_visible(unreadable_notice)
}

test "a best score outlasts guides that can't be read, and their text is kept" {
  set_time_limit(120s)
  tab = open_workshop()
  draw(tab, :red, [(50, 50)])
  tab.click("Join the parade")
  best = tab.texts(css(".percent"))
  damaged =
    each(`{"strokes":[{"paper":"red","fold":"single","points":[]}]}`, `{"strokes":[{"paper":"re`)
  tab.store(:unsent, "panel-1", damaged, is_heard: false)
  tab.visit("/")
  expect tab.texts(css(".best")) == best
  tab.click("Carry on with No. 1")
  draw(tab, :gold, [(50, 50)])
  expect tab.is_visible("Pick guide 1, Gold") and tab.stored(:unsent, "panel-1.unread") == damaged
}

test "drawing goes on when the storage is full" {
  tab = open_workshop()
  tab.set_storage_full(true)
  draw(tab, :red, [(50, 50)])
  draw(tab, :gold, [(50, 30)])
  expect guides_counted(tab) == 2
}

test "guides that couldn't be saved aren't swapped for older ones that were" {
  tab = open_workshop()
  draw(tab, :red, [(50, 50)])
  tab.set_storage_full(true)
  draw(tab, :gold, [(50, 30)])
  draw(tab, :aqua, [(30, 25)])
  remove(tab, 2)
  expect tab.is_visible("Pick guide 1, Red") and tab.is_visible("Pick guide 2, Aqua")
}

test "two tabs that are drawing at the same time both keep their line" {
  (first, second) = (open_workshop(), open_workshop())
  second.click("Gold")
  drag(first, [(50, 50), (50, 45)])
  drag(second, [(50, 30), (50, 10)])
  second.pointer_up()
  first.pointer_up()
  for tab in [first, second] {
    expect tab.is_visible("Pick guide 1, Gold") and tab.is_visible("Pick guide 2, Red")
  }
}

test "a best score is kept, even by a tab that missed the news of it" {
  set_time_limit(120s)
  tab = open_workshop()
  (key, saved) = each(("best-1", `{"best":9000}`), ("panel-1", `{"strokes":[],"best":9000}`))
  tab.store(:unsent, key, saved, is_heard: false)
  draw(tab, :gold, [(50, 50)])
  tab.click("Join the parade")
  tab.reload()
  expect tab.is_visible("Your best is 90.00%")
}

// The first version of the page wrote these, and gave them the score below.
const earlier_strokes: List<Text> = [
  `{"paper":"black","fold":"single","points":[{"x":103,"y":95},{"x":105,"y":90}]}`,
  `{"paper":"orange","fold":"mirror","points":[{"x":105,"y":81},{"x":114,"y":79}]}`,
  `{"paper":"red","fold":"cross","points":[{"x":107,"y":67},{"x":123,"y":68}]}`,
  `{"paper":"gold","fold":"three","points":[{"x":109,"y":53},{"x":132,"y":57}]}`,
  `{"paper":"pink","fold":"five","points":[{"x":111,"y":39},{"x":141,"y":46}]}`,
  `{"paper":"black","fold":"six","points":[{"x":113,"y":25},{"x":150,"y":35}]}`,
  `{"paper":"orange","fold":"eight","points":[{"x":115,"y":11},{"x":159,"y":24}]}`,
]

test "work that was saved earlier still gets the score that it had" {
  set_time_limit(120s)
  tab = open_workshop(address: "/?panel=23")
  tab.store(:local, "panel-23", "\{\"strokes\":[{earlier_strokes.join(",")}],\"best\":0\}")
  tab.reload()
  expect cells_shown(tab) == "864 of 10,000 cells"
}

test "earlier work keeps its guides and its best score, and stays cleared once it's cleared" {
  set_time_limit(120s)
  tab = open_workshop(address: "/")
  tab.store(:local, "panel-1", "\{\"strokes\":[{earlier_strokes[2]}],\"best\":9000\}")
  tab.reload()
  expect tab.texts(css(".best")) == ["90.00%"]
  tab.click("Start fringing")
  draw(tab, :gold, [(50, 50)])
  tab.reload()
  expect tab.is_visible("Pick guide 1, Red") and tab.is_visible("Pick guide 2, Gold")
  tab.click("Join the parade")
  expect tab.is_visible("Your best is 90.00%")
  tab.click("Keep working")
  tab.click("Clear the panel")
  tab.reload()
  expect guides_counted(tab) == 0
}

// Another tab saves a red dot while this one is frozen, and so doesn't hear of it.
fn miss_a_red_dot(tab: BrowserTab) {
  saved = `{"strokes":[{"paper":"red","fold":"single","points":[{"x":9,"y":9}]}],"best":0}`
  tab.store(:unsent, "panel-1", saved, is_heard: false)
}

test "a tab that missed another's guide adds its own to it" {
  tab = open_workshop()
  miss_a_red_dot(tab)
  draw(tab, :gold, [(50, 50)])
  expect tab.is_visible("Pick guide 1, Red") and tab.is_visible("Pick guide 2, Gold")
  tab.reload()
  expect tab.is_visible("Pick guide 1, Red") and tab.is_visible("Pick guide 2, Gold")
}

test "a tab can't take away a guide that it hasn't shown" {
  set_time_limit(120s)
  tab = open_workshop()
  draw(tab, :gold, [(50, 50)])
  miss_a_red_dot(tab)
  step = each("Remove", "Clear the panel", "Undo")
  if step == "Remove" { tab.click("Pick guide 1, Gold") }
  tab.click(step)
  expect tab.is_visible("Pick guide 1, Red")
  tab.reload()
  expect tab.is_visible("Pick guide 1, Red")
}

test "all that a player makes is kept where it outlasts a killed browser" {
  set_time_limit(120s)
  tab = open_workshop(address: "/?panel={each("1", "free")}")
  drag(tab, [(50, 50), (50, 30)])
  tab.pointer_up()
  for step in ["Clear the panel", "Undo", "Join the parade", "Hush the drums", "Keep working"] {
    tab.click(step)
  }

  // Only the area :unsent does. These two are settings, which cost nothing to lose.
  expect tab.stored_keys(:local).filter(key => key is not "latest" | "drums") == []
  expect tab.stored_keys(:session) == [] and tab.stored_keys(:unsent) != []
}

test "a guide from a tab that still runs an earlier version isn't lost at the first change" {
  set_time_limit(120s)
  tab = open_workshop()
  saved = "\{\"strokes\":[{earlier_strokes[2]}],\"best\":0\}"
  tab.store(:local, "panel-1", saved, is_heard: each(true, false))
  draw(tab, :gold, [(50, 50)])
  tab.reload()
  expect tab.is_visible("Pick guide 1, Red") and tab.is_visible("Pick guide 2, Gold")
}

// A tab that's busy reads an old copy of the storage, so any write may put back guides that are
// stale.
test "a tab writes a panel's guides only when its own player changes them" {
  set_time_limit(180s)
  tab = open_workshop()
  tab.set_reduced_motion(true)

  // The page never writes a space, so any write would show.
  steps = ["Hint", "Join the parade", "Hush the drums", "Keep working", "All panels"]
  for index, step in steps {
    saved = "\{ \"strokes\":[{earlier_strokes[..index + 1].join(",")}],\"best\":0\}"
    tab.store(:unsent, "panel-1", saved)
    tab.click(step)
    wait(500ms)
    expect tab.stored(:unsent, "panel-1") == saved
  }
}
