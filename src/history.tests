import ./fixtures/nights { by_hand, clock, fan_switch, history_of, northern_night, reading }

test "each sensor has its own readings" {
  history = history_of([reading("h1", 100, 1.0), reading("h2", 100, 2.0)])
  expect history.measured("h2", 110, 15) == 2.0
  expect history.measured("b1", 110, 15) is none
}

test "a fan runs from its first start to its first stop" {
  var history = History.new()
  for (time, is_on) in [("01:30", true), ("02:00", false), ("01:00", true), ("02:10", false)] {
    history.add(fan_switch("Hollow", clock(time), is_on))
  }

  runs = history.fan_runs("Hollow", northern_night(), clock("03:00"))
  expect runs == [FanRun { from: clock("01:00"), until: clock("02:00") }]
  expect history.fan_runs("Hollow", northern_night(), clock("01:59"))[0].until is none
  expect history.fan_runs("Ridge", northern_night(), clock("03:00")).is_empty()
}

test "a start that's taken back at once is no run" {
  var history = History.new()
  history.add(fan_switch("Hollow", clock("01:00"), true))
  history.add(fan_switch("Hollow", clock("01:00"), false))
  expect history.fan_runs("Hollow", northern_night(), clock("01:00")).is_empty()
}

test "last night's fan and position don't carry over" {
  var history = History.new()
  history.add(fan_switch("Hollow", clock("01:00") - 1440, true))
  history.add(Entry { minute: clock("01:00") - 1440, event: :arrival("Ridge") })
  expect history.fan_runs("Hollow", northern_night(), clock("01:00")).is_empty()
  expect history.position(northern_night(), clock("01:00")) is none
}

test "the adviser is where they last arrived" {
  var history = History.new()
  history.add(Entry { minute: clock("01:00"), event: :arrival("Ridge") })
  history.add(Entry { minute: clock("02:00"), event: :arrival(none) })
  expect history.position(northern_night(), clock("01:30")) == "Ridge"
  expect history.position(northern_night(), clock("02:00")) is none
}

test "a reading by hand outlasts the faults that a broken sensor keeps sending" {
  entered = by_hand("hp", 101, 2.0)
  history = history_of([reading("hp", 100, none), entered, reading("hp", 105, none)])
  expect history.measured("hp", 116, 15) == 2.0 and history.measured("hp", 117, 15) is none
  expect history.logged_readings("hp", 0, 200).map(kept => kept.minute) == [100, 105]
}

test "starting a fan puts the adviser at it" {
  history = history_of([fan_switch("Ridge", clock("01:00"), true)])
  expect history.position(northern_night(), clock("01:30")) == "Ridge"
}

test "only tonight's departures since the adviser last arrived or started a fan are listed" {
  var history = History.new()
  for minute in [clock("01:00") - 1440, clock("01:00"), clock("02:00")] {
    history.add(Entry { minute, event: :departure("Ridge") })
  }

  history.add(fan_switch("Ridge", clock("01:10"), true), logger: "home.csv")
  ended = each(Event.arrival(none), Event.fan("Hollow", true))
  history.add(Entry { minute: clock("01:30"), event: ended })
  expect history.departures(northern_night(), clock("01:29"))
    == [Departure { block: "Ridge", minute: clock("01:00") }]
  expect history.departures(northern_night(), clock("01:30")).is_empty()
  expect history.departures(northern_night(), clock("02:00")).size == 1
}
