const far_off = 1000

test "each call takes effect after the same delay, and only once" {
  var radio = Radio.new()
  radio.call(:climb, 5, far_off)
  radio.call(:climb, 29, far_off)
  radio.call(:descend, 100, far_off)
  times = [0, 28, 29, 52, 53, 123, 124, 999]
  expect times.map(time => radio.level_at(time)) == [1, 1, 2, 2, 3, 3, 2, 2]
  expect radio.call(:descend, 200, far_off) fails :no_calls_left
}

test "a call that's refused costs nothing" {
  var radio = Radio.new()
  radio.call(:descend, 0, far_off)
  expect radio.call(:climb, 23, far_off) fails :still_answering
  expect radio.call(:descend, 24, far_off) fails :too_low
  expect radio.call(:climb, far_off - 24, far_off) fails :too_late
  expect radio.calls_left() == 2
  expect radio.call(:climb, far_off - 25, far_off) succeeds
}

test "she won't climb above the top level" {
  var radio = Radio.new()
  radio.call(:climb, 0, far_off)
  radio.call(:climb, 24, far_off)
  expect radio.call(:climb, 48, far_off) fails :too_high
}
