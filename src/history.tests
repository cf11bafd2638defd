import ./fixtures/nights { by_hand, clock, fan_switch, history_of, northern_night, reading }

test "each sensor has its own readings" {
  history = history_of([reading("h1", 100, 1.0), reading("h2", 100, 2.0)])
  expect history.measured("h2", 110, 15) == 2.0
  expect history.measured("b1", 110, 15) is none
}

test "a fan runs from its first start to its first stop" {
  var history = History.new()
  for (time, is_on) in [("01:30", true), ("02:00", false), ("01:00", true), ("02:10", false)] {
    history.add(fan_switch("Hollow", clock(time), is_on))
  }

  runs = history.fan_runs("Hollow", northern_night(), clock("03:00"))
  expect runs == [FanRun { from: clock("01:00"), until: clock("02:00") }]
  expect history.fan_runs("Hollow", northern_night(), clock("01:59"))[0].until is none
  expect history.fan_runs("Ridge", northern_night(), clock("03:00")).is_empty()
}

test "a start that's taken back at once is no run" {
  var history = History.new()
  history.add(fan_switch("Hollow", clock("01:00"), true))
  history.add(fan_switch("Hollow", clock("01:00"), false))
  expect history.fan_runs("Hollow", northern_night(), clock("01:00")).is_empty()
}

test "last night's fan doesn't carry over" {
  var history = History.new()
  history.add(fan_switch("Hollow", clock("01:00") - 1440, true))
  expect history.fan_runs("Hollow", northern_night(), clock("01:00")).is_empty()
}

test "a reading by hand outlasts the faults that a broken sensor keeps sending" {
  entered = by_hand("hp", 101, 2.0)
  history = history_of([reading("hp", 100, none), entered, reading("hp", 105, none)])
  expect history.measured("hp", 116, 15) == 2.0 and history.measured("hp", 117, 15) is none
  expect history.logged_readings("hp", 0, 200).map(kept => kept.minute) == [100, 105]
}
