import test_tabs { css, wait }
import ../designs/design { numbered }
import ../helpers {
  TestClock, board, corners_shown, open_phone, open_workshop, picture, store_strokes,
}
import ../rules/helpers as points { through }
import ./press { PressClock }

with test_tabs, PressClock = TestClock {}

test "every screen fits the width of a small phone" {
  set_time_limit(120s)
  tab = open_workshop(address: "/?panel=994")
  tab.resize(320, 640)
  expect not tab.overflows_horizontally(css("html, header"))
  tab.tap(board())
  for step in ["Join the parade", "Keep working", "All panels", "Free panel"] {
    tab.click(step)
    expect not tab.overflows_horizontally(css("html, header, .billing"))
    wait(1s)
  }
}

test "the whole workshop shows at once on a small laptop" {
  tab = open_workshop()
  tab.resize(1366, 640)
  for box in [tab.bounding_box(board()), tab.bounding_box("Join the parade")] {
    expect box.y >= 0.0 and box.y + box.height <= 640.0
  }
}

test "on a phone, each screen opens at its top" {
  set_time_limit(120s)
  tab = open_workshop()
  tab.resize(360, 560)
  tab.tap(board())
  for step in ["Join the parade", "Keep working", "All panels", "Free panel"] {
    tab.click(step)
    wait(1s)
    expect tab.bounding_box(css("main")).y == 0.0
  }
}

test "on a phone either way up, picking leaves the panel and its four buttons in view together" {
  set_time_limit(300s)
  tab = open_phone("/?panel={each("994", "free")}")
  tab.tap(board())
  for (width, height) in [(320, 480), (360, 560), (390, 844), (568, 320), (667, 375), (844, 340)] {
    tab.resize(width, height)
    wait(1s)
    tab.tap(picture(1))
    wait(1s)
    for target in [board(), "Larger", "Smaller", "Remove", "Done", css(".advice")] {
      box = tab.bounding_box(target)
      expect (width, box.y >= 0.0 and box.y + box.height <= F64(height)) == (width, true)
    }

    expect (width, tab.overflows_horizontally(css("html, .picked-buttons button")))
      == (width, false)
    tab.tap("Done")
  }
}

test "a finger takes a handle from 20 pixels away, and one on the edge from outside the panel" {
  set_time_limit(120s)
  tab = open_phone("/?panel=1")
  tab.resize(332, 640)
  store_strokes(tab, [through([(50, 50), (100, 0)])])
  tab.tap(picture(1))
  expect tab.bounding_box(board()).width == 300.0 and not tab.overflows_horizontally(css("html"))
  for (x, y) in [(50.0, 56.7), (102.0, -2.0)] {
    main = tab.bounding_box(css("main"))
    box = tab.bounding_box(board())
    tab.finger_down(css("main"), box.x - main.x + 3.0 * x, box.y - main.y + 3.0 * y)
    tab.finger_move(board(), x - 10.0, y + 10.0)
    tab.finger_up()
  }

  expect corners_shown(tab) == "40,60 90,10"
}

test "the panel stays put under a finger as the score changes" {
  set_time_limit(120s)
  tab = open_phone("/?panel=1")
  tab.resize(320, 900)
  store_strokes(tab, numbered(1).strokes)
  tab.tap(picture(2))
  box = tab.bounding_box(board())
  tab.finger_down(board(), 30, 10)
  for x in [33.0, 36.0, 45.0] {
    tab.finger_move(board(), x, 10)
    expect tab.bounding_box(board()) == box and tab.texts(css(".goal")) != ["Every cell is right"]
  }
}

test "the buttons stay put as the score and the advice change, even at the foot of the page" {
  set_time_limit(300s)
  tab = open_phone("/?panel=1")
  for (width, height) in [(320, 480), (320, 900), (390, 844), (568, 320), (844, 390), (1366, 640)] {
    tab.resize(width, height)
    store_strokes(tab, numbered(1).strokes)
    tab.tap(picture(4))
    wait(1s)
    if height > 500 { tab.scroll_by("Larger", 0, 2000) }
    boxes = tab.bounding_boxes(css(".picked-buttons button"))

    // The score goes from perfect to below the best ribbon, and then the guide meets the edge.
    for step in List.filled(5, "Smaller") + List.filled(9, "Larger") {
      tab.click(step)
      expect (height, tab.bounding_boxes(css(".picked-buttons button"))) == (height, boxes)
    }

    expect tab.has_text(css(".advice"), "can't be any larger")
  }
}
