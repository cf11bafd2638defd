const base: Place? = none
const in_hollow = Place { block: "Hollow", orchard: "Home", drive_minutes: 5, minutes_from_gate: 4 }
const on_ridge = Place { block: "Ridge", orchard: "Far", drive_minutes: 20, minutes_from_gate: 6 }

fn hollow(due: Minute) -> Machine { Machine { place: in_hollow, due } }

fn ridge(due: Minute) -> Machine { Machine { place: on_ridge, due } }

fn departures(trips: [Trip]) -> List<Text> {
  trips.map(trip => "{trip.machine.place.block} {trip.leave_by}")
}

test "travel depends on where the adviser is" {
  expect departures(plan([ridge(100)], base, 0)) == ["Ridge 74"]
  expect departures(plan([ridge(100)], in_hollow, 0)) == ["Ridge 65"]
  expect departures(plan([ridge(100)], on_ridge, 0)) == ["Ridge 94"]
  expect departures(plan([ridge(100)], Place { ..on_ridge, block: "Slope" }, 0)) == ["Ridge 88"]
}

test "machines that are hours apart don't hurry each other" {
  expect departures(plan([ridge(400), hollow(100)], base, 0)) == ["Hollow 91", "Ridge 365"]
}

test "of two that fall due together, the first is started early" {
  expect departures(plan([hollow(100), ridge(100)], base, 0)) == ["Hollow 56", "Ridge 65"]
}

test "a round that's too late says when each machine can be reached" {
  trips = plan([hollow(100), ridge(100)], base, 90)
  expect trips.map(trip => trip.earliest) == [99, 134]
}

test "a round that starts at its time to leave is on time, and a minute later it isn't" {
  machines = [hollow(100), ridge(100)]
  expect plan(machines, base, 56).map(trip => trip.earliest) == [65, 100]
  expect plan(machines, base, 57).map(trip => trip.earliest) == [66, 101]
}

expect plan([], base, 0).is_empty()
