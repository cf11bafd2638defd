import ./fixtures/nights { clock, fan_switch, northern_night }

test "a fan runs from its first start to its first stop" {
  var history = History.new()
  for (time, is_on) in [("01:30", true), ("02:00", false), ("01:00", true), ("02:10", false)] {
    history.add(fan_switch("Hollow", clock(time), is_on))
  }

  runs = fan_runs(history, "Hollow", northern_night(), clock("03:00"))
  expect runs == [FanRun { from: clock("01:00"), until: clock("02:00") }]
  expect fan_runs(history, "Hollow", northern_night(), clock("01:59"))[0].until is none
  expect fan_runs(history, "Ridge", northern_night(), clock("03:00")).is_empty()
}

test "a start that's taken back at once is no run" {
  var history = History.new()
  history.add(fan_switch("Hollow", clock("01:00"), true))
  history.add(fan_switch("Hollow", clock("01:00"), false))
  expect fan_runs(history, "Hollow", northern_night(), clock("01:00")).is_empty()
}

test "last night's fan doesn't carry over" {
  var history = History.new()
  history.add(fan_switch("Hollow", clock("01:00") - 1440, true))
  expect fan_runs(history, "Hollow", northern_night(), clock("01:00")).is_empty()
}
