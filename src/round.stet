// Plans one person's round of the machines that need starting.
import ./units { Minute, Minutes }

// An orchard's gate, or the base if `orchard` is none.
pub data Gate { orchard: Text?, drive_minutes: Minutes }

pub data Machine { block: Text, gate: Gate, minutes_from_gate: Minutes, due: Minute }

// `travel` and `leave_by` are from the machine before, or for the first, from where the round
// starts. `earliest` is when the fan would be running if the round started now and never paused.
pub data Trip { machine: Machine, travel: Int, leave_by: Minute, earliest: Minute }

// Only the drives from the base are known, and no road between two orchards is longer than the one
// through it.
fn drive(from: Gate, to: Gate) -> Int {
  if from.orchard == to.orchard { 0 } else { from.drive_minutes + to.drive_minutes }
}

fn travel_to(machines: [Machine], position: Size, start: Gate) -> Int {
  machine = machines[position]
  if position == 0 {
    return drive(start, machine.gate) + machine.minutes_from_gate
  }

  previous = machines[position - 1]
  previous.minutes_from_gate + drive(previous.gate, machine.gate) + machine.minutes_from_gate
}

// Visits the machines in the order that they fall due. It works back from the last, so that a
// machine is started early if the next one would otherwise be missed.
pub fn plan(machines: [Machine], start: Gate, now: Minute) -> List<Trip> {
  claim result.size == machines.size
  claim every machine in machines {
    any trip in result { trip.machine == machine }
  }

  // Each machine is reached by the time that it's due, and before it's time to leave for the next.
  claim every trip in result { trip.leave_by + trip.travel <= trip.machine.due }
  claim every i in 1..result.size {
    result[i - 1].leave_by + result[i - 1].travel <= result[i].leave_by
  }

  // Nobody is sent out sooner than that takes.
  claim every i in 0..result.size {
    arrival = result[i].leave_by + result[i].travel
    arrival == result[i].machine.due or (i + 1 < result.size and arrival == result[i + 1].leave_by)
  }

  ordered = machines.sorted_by(machine => machine.due)
  var trips = List<Trip>(), earliest = now
  for i, machine in ordered {
    invariant trips.size == i and every j in 0..i { trips[j].machine == ordered[j] }

    travel = travel_to(ordered, i, start)
    earliest += travel
    trips.push(Trip { machine, travel, leave_by: machine.due, earliest })
  }

  for i in reverse 0..trips.size {
    invariant trips.size == ordered.size
      and every j in 0..trips.size { trips[j].machine == ordered[j] }
    invariant every j in i..trips.size {
      trips[j].leave_by + trips[j].travel == latest_arrival(trips, j)
    }

    trips[i].leave_by = latest_arrival(trips, i) - trips[i].travel
  }

  trips
}

fn latest_arrival(trips: [Trip], position: Size) -> Minute {
  due = trips[position].machine.due
  if trips.get(position + 1) is some(next) { min(due, next.leave_by) } else { due }
}
