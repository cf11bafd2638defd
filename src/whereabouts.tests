import ./entry { Entry, Event }
import ./fixtures/nights { clock, fan_switch, history_of, northern_night }

test "the adviser is where they last arrived" {
  var history = History.new()
  history.add(Entry { minute: clock("01:00"), event: :arrival("Ridge") })
  history.add(Entry { minute: clock("02:00"), event: :arrival(none) })
  expect last_arrival(history, northern_night(), clock("01:30")) == "Ridge"
  expect last_arrival(history, northern_night(), clock("02:00")) is none
}

test "starting a fan puts the adviser at it" {
  history = history_of([fan_switch("Ridge", clock("01:00"), true)])
  expect last_arrival(history, northern_night(), clock("01:30")) == "Ridge"
}

test "only tonight's departures since the adviser last arrived or started a fan are listed" {
  var history = History.new()
  for minute in [clock("01:00") - 1440, clock("01:00"), clock("02:00")] {
    history.add(Entry { minute, event: :departure("Ridge") })
  }

  history.add(fan_switch("Ridge", clock("01:10"), true), logger: "home.csv")
  ended = each(Event.arrival(none), Event.fan("Hollow", true))
  history.add(Entry { minute: clock("01:30"), event: ended })
  expect departures(history, northern_night(), clock("01:29"))
    == [Departure { block: "Ridge", minute: clock("01:00") }]
  expect departures(history, northern_night(), clock("01:30")).is_empty()
  expect departures(history, northern_night(), clock("02:00")).size == 1
}

test "last night's position doesn't carry over" {
  var history = History.new()
  history.add(fan_switch("Hollow", clock("01:00") - 1440, true))
  history.add(Entry { minute: clock("01:00") - 1440, event: :arrival("Ridge") })
  expect last_arrival(history, northern_night(), clock("01:00")) is none
}
