test "a click that the browser calls the second is one, however slow, but a later one isn't" {
  first = Press { number: 1 }
  expect Press { number: 2, time: 900 }.repeats(first, 2)
  expect not Press { number: 2, time: 900 }.repeats(first, 1)
  for clicks in [2, 3] {
    expect not Press { number: 3, time: 900 }.repeats(first, clicks)
  }
}

test "a double press reaches just 0.6 seconds and 30 pixels" {
  first = Press { number: 1 }
  farthest = Press { number: 3, time: 600, spot: xy(18, -24) }
  expect farthest.repeats(first, 1) and not first.repeats(first, 1)
  expect not Press { ..farthest, time: 601 }.repeats(first, 1)
  expect not Press { ..farthest, spot: xy(19, -24) }.repeats(first, 1)
}
