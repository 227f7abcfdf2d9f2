import test_tabs { css, wait }
import ../helpers { board, open_workshop }

with test_tabs

test "every screen fits the width of a small phone" {
  set_time_limit(120s)
  tab = open_workshop(address: "/?panel=994")
  tab.resize(320, 640)
  expect not tab.overflows_horizontally(css("html, header"))
  tab.tap(board())
  for step in ["Join the parade", "Keep working", "All panels", "Free panel"] {
    tab.click(step)
    expect not tab.overflows_horizontally(css("html, header, .billing"))
  }
}

test "the whole workshop shows at once on a small laptop" {
  tab = open_workshop()
  tab.resize(1366, 640)
  for box in [tab.bounding_box(board()), tab.bounding_box("Join the parade")] {
    expect box.y >= 0.0 and box.y + box.height <= 640.0
  }
}

test "on a phone, each screen opens at its top" {
  set_time_limit(120s)
  tab = open_workshop()
  tab.resize(360, 560)
  tab.tap(board())
  for step in ["Join the parade", "Keep working", "All panels", "Free panel"] {
    tab.click(step)
    wait(300ms)
    expect tab.bounding_box(css("main")).y == 0.0
  }
}
