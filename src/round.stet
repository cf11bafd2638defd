// Plans one person's round of the machines that need starting.
import ./units { Minute, Minutes }

// Where a block is. `drive_minutes` is from the base to its orchard's gate.
pub data Place { block: Text, orchard: Text, drive_minutes: Minutes, minutes_from_gate: Minutes }

pub data Machine { place: Place, due: Minute }

// `travel` and `leave_by` are from the machine before, or for the first, from where the round
// starts. `earliest` is when the fan would be running if the round started now and never paused.
pub data Trip { machine: Machine, travel: Int, leave_by: Minute, earliest: Minute }

// `from` is none at the base. Only the drives from there are known, and no road between two
// orchards is longer than the one through it.
fn travel_minutes(from: Place?, to: Place) -> Int {
  start = from else return to.drive_minutes + to.minutes_from_gate
  if start.block == to.block { return to.minutes_from_gate }
  drive = if start.orchard == to.orchard { 0 } else { start.drive_minutes + to.drive_minutes }
  start.minutes_from_gate + drive + to.minutes_from_gate
}

// Visits the machines in the order that they fall due. It works back from the last, so that a
// machine is started early if the next one would otherwise be missed.
pub fn plan(machines: [Machine], start: Place?, now: Minute) -> List<Trip> {
  claim result.size == machines.size
  claim every machine in machines {
    any trip in result { trip.machine == machine }
  }

  // Each machine is reached by the time that it's due, and before it's time to leave for the next.
  claim every trip in result { trip.leave_by + trip.travel <= trip.machine.due }
  claim every i in 1..result.size {
    result[i - 1].leave_by + result[i - 1].travel <= result[i].leave_by
  }

  // Nobody is sent out sooner than that takes.
  claim every i in 0..result.size {
    arrival = result[i].leave_by + result[i].travel
    arrival == result[i].machine.due or (i + 1 < result.size and arrival == result[i + 1].leave_by)
  }

  ordered = machines.sorted_by(machine => machine.due)
  var trips = List<Trip>(), earliest = now
  for i, machine in ordered {
    invariant trips.size == i and every j in 0..i { trips[j].machine == ordered[j] }

    travel = travel_minutes(if i == 0 { start } else { ordered[i - 1].place }, machine.place)
    earliest += travel
    trips.push(Trip { machine, travel, leave_by: machine.due, earliest })
  }

  for i in reverse 0..trips.size {
    invariant every j in i..trips.size {
      trips[j].leave_by + trips[j].travel == latest_arrival(trips, j)
    }

    trips[i].leave_by = latest_arrival(trips, i) - trips[i].travel
  }

  trips
}

fn latest_arrival(trips: [Trip], position: Size) -> Minute {
  due = trips[position].machine.due
  if trips.get(position + 1) is some(next) { min(due, next.leave_by) } else { due }
}
