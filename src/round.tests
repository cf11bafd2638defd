import ./fixtures/sites { site_json, small_site }
import ./site { Site }

const at_base: Place? = none
const in_hollow = Place { block: "Hollow", orchard: "Home", gate: 1, minutes_from_gate: 4 }
const on_ridge = Place { block: "Ridge", orchard: "Far", gate: 2, minutes_from_gate: 6 }

fn hollow(due: Minute) -> Machine { Machine { place: in_hollow, due, limit: none } }

fn ridge(due: Minute) -> Machine { Machine { place: on_ridge, due, limit: none } }

fn planned(machines: [Machine], start: Place?, now: Minute) -> List<Stop> {
  plan(machines, small_site().drives, start, now)
}

fn departures(stops: [Stop]) -> List<Text> {
  stops.map(stop => "{stop.machine.place.block} {stop.leave_by}")
}

test "travel depends on where the adviser is" {
  expect departures(planned([ridge(100)], at_base, 0)) == ["Ridge 74"]
  expect departures(planned([ridge(100)], in_hollow, 0)) == ["Ridge 65"]
  expect departures(planned([ridge(100)], on_ridge, 0)) == ["Ridge 94"]
  expect departures(planned([ridge(100)], Place { ..on_ridge, block: "Slope" }, 0)) == ["Ridge 88"]
}

test "machines that are hours apart don't hurry each other" {
  expect departures(planned([ridge(400), hollow(100)], at_base, 0)) == ["Hollow 91", "Ridge 365"]
}

test "of two that fall due together, the first is started early" {
  expect departures(planned([hollow(100), ridge(100)], at_base, 0)) == ["Hollow 56", "Ridge 65"]
}

test "a round that's too late says when each machine can be reached" {
  stops = planned([hollow(100), ridge(100)], at_base, 90)
  expect stops.map(stop => stop.earliest) == [99, 134]
}

test "a round that starts at its time to leave is on time, and a minute later it isn't" {
  machines = [hollow(100), ridge(100)]
  expect planned(machines, at_base, 56).map(stop => stop.earliest) == [65, 100]
  expect planned(machines, at_base, 57).map(stop => stop.earliest) == [66, 101]
}

expect planned([], at_base, 0).is_empty()

test "a road shortens the way between orchards, and from the base" {
  road = `"C", "roads": [{"from": "Far", "to": "Home", "minutes": 8}]`
  site = Site.parse(site_json.replace(`"C"`, road))
  expect plan([ridge(100)], site.drives, in_hollow, 0)[0].travel == 4 + 8 + 6
  expect plan([hollow(100)], site.drives, on_ridge, 0)[0].travel == 6 + 8 + 4
  expect plan([ridge(100)], site.drives, at_base, 0)[0].travel == 5 + 8 + 6
}
