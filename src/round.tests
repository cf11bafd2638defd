const base = Gate { orchard: none, drive_minutes: 0 }
const home = Gate { orchard: "Home", drive_minutes: 5 }
const far = Gate { orchard: "Far", drive_minutes: 20 }

fn hollow(due: Minute) -> Machine {
  Machine { block: "Hollow", gate: home, minutes_from_gate: 4, due }
}

fn ridge(due: Minute) -> Machine {
  Machine { block: "Ridge", gate: far, minutes_from_gate: 6, due }
}

fn departures(trips: [Trip]) -> List<Text> {
  trips.map(trip => "{trip.machine.block} {trip.leave_by}")
}

test "travel depends on where the adviser is" {
  expect departures(plan([ridge(100)], base, 0)) == ["Ridge 74"]
  expect departures(plan([ridge(100)], home, 0)) == ["Ridge 69"]
  expect departures(plan([ridge(100)], far, 0)) == ["Ridge 94"]
}

test "machines that are hours apart don't hurry each other" {
  expect departures(plan([ridge(400), hollow(100)], base, 0)) == ["Hollow 91", "Ridge 365"]
}

test "of two that fall due together, the first is started early" {
  expect departures(plan([hollow(100), ridge(100)], base, 0)) == ["Hollow 56", "Ridge 65"]
}

test "a round that's too late says when each machine can be reached" {
  trips = plan([hollow(100), ridge(100)], base, 90)
  expect trips.map(trip => trip.earliest) == [99, 134]
}

expect plan([], base, 0).is_empty()
