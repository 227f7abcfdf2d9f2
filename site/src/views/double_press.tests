// The rest of a double press doesn't reach what the first half has brought under the hand.
import test_tabs { BrowserTab, css, role, wait }
import ../helpers {
  TestClock, board, cells_shown, first_try, first_try_on_phone, middle_of, open_laid, picked,
  picture, press_at, saved_strokes, scoring, scroll_to_foot, tap_about,
}
import ../rules/helpers as points { through }
import ../rules/vector { xy }
import ./press { PressClock }

with test_tabs, PressClock = TestClock {}

fn guides_shown(tab: BrowserTab) -> Text { tab.texts(css(".guides h2")).join("") }

table Door     | from: Str         | link: Str             | heading: Str     | guides: Int {
  carry_on     | "All panels"      | "Carry on with No. 1" | "No. 1 Starfish" | 4
  gallery      | "All panels"      | "No. 1, Starfish 1"   | "No. 1 Starfish" | 4
  keep_working | "Join the parade" | "Keep working"        | "No. 1 Starfish" | 4
  next_panel   | "Join the parade" | "Next panel"          | "No. 2 Sunrise"  | 0
}

test "a double tap that opens a panel doesn't draw on it, but a tap a second later does" {
  set_time_limit(180s)
  door = Door.all[each(0..Door.all.size)]
  tab = first_try_on_phone()
  tab.tap(door.from)
  wait(1s)
  scroll_to_foot(tab)
  tap_about(tab, door.link, [0, 0], 120ms)
  expect tab.texts(css("h1")) == [door.heading] and guides_shown(tab) == "Guides {door.guides} of 8"
  expect saved_strokes(tab) == first_try()
  wait(1s)
  tab.tap(board())
  expect guides_shown(tab) == "Guides {door.guides + 1} of 8"
}

test "three quick taps on the arrow go three panels on" {
  set_time_limit(120s)
  tab = first_try_on_phone()
  tap_about(tab, "Next panel", [0, 0, 0], 250ms)
  expect tab.address() == "/?panel=4"
}

test "a double click that closes the help leaves a waiting line as it was" {
  set_time_limit(120s)
  tab = open_laid(first_try())
  tab.resize(1366, 768)
  tab.press_in(board(), "space")
  for _ in 0..10 { tab.press("up") }
  tab.press("space")
  tab.click("How to play")
  wait(1s)
  tab.hover("Back to the panel")
  spot = if each(true, false) { middle_of(tab, "Back to the panel") } else { xy(200, 300) }
  for _ in 0..2 { press_at(tab, :mouse, spot) }
  expect not tab.is_visible(role(:dialog)) and cells_shown(tab) == scoring(7290)
  tab.press_in(board(), "enter")
  expect saved_strokes(tab) == first_try() + [through([(50, 50), (50, 30)], fold: :five)]
  expect cells_shown(tab) == scoring(6521)
}

test "a double tap on a picture doesn't move the guide, even if it slides" {
  set_time_limit(120s)
  tab = first_try_on_phone()
  scroll_to_foot(tab)
  spot = middle_of(tab, picture(2))
  press_at(tab, :finger, spot)
  wait(200ms)
  press_at(tab, :finger, spot, slide: 8)
  expect picked(tab) == "2, Gold" and cells_shown(tab) == scoring(7290)
  expect saved_strokes(tab) == first_try()
}
