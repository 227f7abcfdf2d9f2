// A page test hears each tap's click in time, so the rest of these are in test/late-taps.py.
import test_tabs { wait }
import ../helpers {
  TestClock, board, first_try_on_phone, guides_counted, middle_of, press_at, saved_strokes,
}
import ./press { PressClock }

with test_tabs, PressClock = TestClock {}

test "a line isn't left waiting for the click of a tap on a disabled button" {
  set_time_limit(120s)
  tab = first_try_on_phone(height: 1200)
  press_at(tab, :finger, middle_of(tab, "Redo"))
  press_at(tab, :finger, middle_of(tab, board()), slide: 40)
  wait(400ms)
  expect guides_counted(tab) == 5 and saved_strokes(tab)[4].points.size == 2
}
