// These compare the round with a slow model of the rules for its order.
import ./drives { Link }
import ./round { Stop, plan }

// Three orchards, of which the first two have a road between them.
fn roads() -> Drives {
  ways = [(0, 1, 20), (0, 2, 20), (0, 3, 7), (1, 2, 15)]
  Drives.of(4, ways.flat_map(((a, b, minutes)) => {
    [Link { from: a, to: b, minutes }, Link { from: b, to: a, minutes }]
  }))
}

// The times are coarse, so that orders often tie.
type Orchard = Int where 1 <= it <= 3
type Fives = Int where 0 <= it <= 2
type Twenties = Int where 0 <= it <= 12
data Fan { orchard: Orchard, walk: Fives, due: Twenties, grace: Twenties? }
type FewFans = List<Fan> where it.size <= 5

fn machines_of(fans: [Fan], later: Int = 0) -> List<Machine> {
  List.filled_by(fans.size, i => {
    fan = fans[i]
    due = later + 20 * fan.due
    Machine {
      place: Place {
        block: "{i}",
        orchard: "{fan.orchard}",
        gate: fan.orchard,
        minutes_from_gate: 5 * fan.walk,
      },
      due,
      limit: fan.grace.map(grace => due + 20 * grace),
    }
  })
}

fn yard(orchard: Orchard?) -> Place? {
  Place { block: "Yard", orchard: "{try orchard}", gate: try orchard, minutes_from_gate: 3 }
}

// Returns the minutes past the limits, the minutes past due, and the first time to leave, negated.
fn judged(order: [Machine], table: Drives, start: Place?) -> (Int, Int, Int) {
  travels = List.filled_by(order.size, i => {
    travel_minutes(table, if i == 0 { start } else { order[i - 1].place }, order[i].place)
  })

  var past_limit = 0, past_due = 0, leave: Int? = none
  for i, machine in order {
    on = travels[..i + 1].sum()
    if machine.limit is some(limit) and on > limit { past_limit += on - limit }
    if on > machine.due { past_due += on - machine.due }
  }

  for i, machine in reverse order {
    leave = min(machine.due, leave else machine.due) - travels[i]
  }

  (past_limit, past_due, -(leave else 0))
}

// Tries the machines that are `left` in their order, so of orders that tie it keeps the first.
fn best_by_trial(done: [Machine], left: [Machine], table: Drives, start: Place?) -> List<Machine> {
  var kept = done + left
  for i, next in left {
    tried = best_by_trial(done + [next], left[..i] + left[i + 1..], table, start)
    if judged(tried, table, start) < judged(kept, table, start) { kept = tried }
  }

  kept
}

fn visited(machines: [Machine], start: Place?) -> List<Machine> {
  plan(machines, roads(), start, 0).map(stop => stop.machine)
}

fn expect_the_best(machines: [Machine], start: Place?) {
  by_due = machines.sorted_by(machine => machine.due)
  expect visited(machines, start) == best_by_trial([], by_due, roads(), start)
}

test "a few fans are visited in the best order" (fans: FewFans, start: Orchard?) {
  expect_the_best(machines_of(fans), yard(start))
}

test "so are eight, where neither due times nor whole orchards give it" {
  fans: List<(Orchard, Twenties)> = [
    (1, 2),
    (2, 4),
    (1, 5),
    (2, 5),
    (3, 7),
    (1, 12),
    (2, 6),
    (3, 12),
  ]
  machines = machines_of(fans.map(((orchard, due)) => Fan { orchard, walk: 1, due, grace: 1 }))
  expect_the_best(machines, none)

  by_due = machines.sorted_by(machine => machine.due)
  for simple in [by_due, an_orchard_at_a_time(by_due)] {
    expect judged(visited(machines, none), roads(), none) < judged(simple, roads(), none)
  }
}

fn an_orchard_at_a_time(by_due: [Machine]) -> List<Machine> {
  by_due.group_by(machine => machine.place.orchard).values().flat_map(group => group)
}

test "many fans do no worse than as they fall due, or an orchard at a time" (
  nine: [Fan; 9],
  more: FewFans,
  start: Orchard?,
) {
  machines = machines_of(nine[..] + more)
  order = visited(machines, yard(start))
  expect order.size == machines.size and machines.all(machine => order.has(machine))

  by_due = machines.sorted_by(machine => machine.due)
  for simple in [by_due, an_orchard_at_a_time(by_due)] {
    expect judged(order, roads(), yard(start)) <= judged(simple, roads(), yard(start))
  }
}

// Leaves for each fan just when the round says, and plans afresh once it's on.
fn expect_to_be_on_time(machines: [Machine], start: Place?, until_left: Size) {
  var left = copy machines, at = copy start, now = 0
  while left.size > until_left {
    stops = plan(left, roads(), at, now)
    expect stops.all(stop => stop.earliest <= stop.machine.due)
    left.retain(machine => machine != stops[0].machine)
    (at, now) = (stops[0].machine.place, stops[0].leave_by + stops[0].travel)
  }
}

test "following a long round that's on time never makes a fan late" (
  fans: [Fan; 13],
  start: Orchard?,
) {
  // There's time for any order. From eight down, the best is known to be found.
  expect_to_be_on_time(machines_of(fans, later: 1000), yard(start), until_left: 8)
}

test "nor does it when the next fan to fall due is in another orchard" {
  fans = List.filled_by(12, i => Fan { orchard: 1 + i % 2, walk: 1, due: 0, grace: none })
  var machines = machines_of(fans)
  for i, edit machine in machines { machine.due = 240 + 2 * i }
  expect_to_be_on_time(machines, none, until_left: 0)
}
