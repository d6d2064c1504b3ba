const three_periods = Control { main: 1m, byoyomi: 30s, periods: 3 }

test "a control is read as it's written" {
  text = each("10m", "15m+30s", "0m+10s", "40m+3x60s", "90s+5s")
  expect Control.read(text).map(control => "{control}") == some(text)
  expect Control.read(" 1m+3x30s ") == three_periods
  expect Control.read("1h+1x1m") == Control.read("60m+60s")
}

test "a control that's unclear or gives no time is refused" {
  text = each("", "15", "15+30", "0m", "-5m+30s", "5m+", "5m+0s", "5m+0x30s", "5m+x30s", "1.5s")
  expect Control.read(text) is none
}

test "a clock shows main time, then each period, and then runs out" {
  full = three_periods.full_reserve()
  expect three_periods.face(full, 59s) == :main(1s, 3)
  expect three_periods.face(full, 60s) == :byoyomi(30s, 3)
  expect three_periods.face(full, 90s) == :byoyomi(0s, 3)
  expect three_periods.face(full, 91s) == :byoyomi(29s, 2)
  expect three_periods.face(full, 150s) == :byoyomi(0s, 1)
  expect three_periods.face(full, 150s + 1us) == :out
}

test "a move in byoyomi leaves a whole period, however long it took" {
  left = three_periods.after_move(Reserve { main: 0s, periods: 3 }, each(0s, 1s, 29s, 30s))
  expect three_periods.face(left, 0s) == :byoyomi(30s, 3)
}

test "one long move can use the main time and several periods" {
  left = three_periods.after_move(three_periods.full_reserve(), 125s)
  expect left == Reserve { main: 0s, periods: 1 }
}

test "sudden death ends with the main time" {
  control = Control { main: 10m }
  expect control.face(control.full_reserve(), 10m) == :main(0s, 0)
  expect control.face(control.full_reserve(), 10m + 1ms) == :out
}
