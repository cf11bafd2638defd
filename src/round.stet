// Plans one person's round of the machines that need starting.
part proofs/round

import ./drives { Drives, Gate, base }
import ./ordering
import ./units { Minute, Minutes }

// Where a block is.
pub data Place { block: Text, orchard: Text, gate: Gate, minutes_from_gate: Minutes }

// `limit` is when its block will be down to what the buds tolerate, if that's foreseen.
pub data Machine { place: Place, due: Minute, limit: Minute? }

fn Machine.is_due_by_its_limit(self) -> Bool { @due <= (@limit else @due) }

// `travel` and `leave_by` are from the machine before, or for the first, from where the round
// starts. `earliest` is when the fan would be running if the round started now and never paused.
pub data Stop { machine: Machine, travel: Int, leave_by: Minute, earliest: Minute }

// The time to leave, unless the adviser can't leave that soon.
pub fn Stop.leaving_time(self) -> Minute {
  // Leaving then has the fan on in time if it can be, and otherwise as soon as it can be.
  claim result + @travel >= @earliest
  claim if @leave_by + @travel <= @machine.due {
    max(result + @travel - @machine.due, 0) == @minutes_late()
  }

  max(@leave_by, @earliest - @travel)
}

pub fn Stop.minutes_late(self) -> Int { max(@earliest - @machine.due, 0) }

// `from` is none at the base.
pub fn travel_minutes(drives: Drives, from: Place?, to: Place) -> Int {
  claim result == legs(drives, from, to)

  start = from else return drives.between(base, to.gate) + to.minutes_from_gate
  if start.block == to.block { return to.minutes_from_gate }
  start.minutes_from_gate + drives.between(start.gate, to.gate) + to.minutes_from_gate
}

// The way out to the gate, the drive, and the way in to the fan.
pub spec fn legs(drives: Drives, from: Place?, to: Place) -> Int {
  is_same_block = from?.block == to.block
  out_to_gate = if is_same_block { 0 } else { from?.minutes_from_gate else 0 }
  drive = if is_same_block { 0 } else { drives.listed(from?.gate else base, to.gate) }
  out_to_gate + drive + to.minutes_from_gate
}

// Visits the machines in the best order that it finds. It works back from the last, so that a
// machine is started early if the next one would otherwise be missed.
pub fn plan(machines: [Machine], drives: Drives, start: Place?, now: Minute) -> List<Stop> {
  require machines.all(machine => machine.is_due_by_its_limit())
  claim result.size == machines.size
  claim every machine in machines {
    any stop in result { stop.machine == machine }
  }

  claim is_permutation(result.map(stop => stop.machine), machines)
  claim result.map(stop => stop.machine) == ordering.best(machines, drives, start, now)
  claim is_well_ordered(result, drives, start, now)
  claim is_timed_from(result, drives, start, now)
  claim is_just_in_time(result)

  // A fan will be late just when the time to leave has passed, so "leave by" never hides one.
  claim result.any(stop => stop.earliest > stop.machine.due)
    == (result.size > 0 and result[0].leave_by < now)

  ordered = ordering.best(machines, drives, start, now)
  var stops = List<Stop>(), earliest = now
  for i, machine in ordered {
    invariant stops.size == i and every j in 0..i { stops[j].machine == ordered[j] }
    invariant earliest == if i == 0 { now } else { stops[i - 1].earliest }

    travel =
      travel_minutes(drives, if i == 0 { start } else { ordered[i - 1].place }, machine.place)
    earliest += travel
    stops.push(Stop { machine, travel, leave_by: machine.due, earliest })
  }

  for i in reverse 0..stops.size {
    invariant every j in i..stops.size {
      stops[j].leave_by + stops[j].travel == latest_arrival(stops, j)
    }

    stops[i].leave_by = latest_arrival(stops, i) - stops[i].travel
  }

  proof late_only_if_past(stops, drives, start, now)
  prove stops.map(stop => stop.machine) == ordered
  proof best_is_well_ordered(stops, drives, start, now)
  stops
}

// With up to eight stops, no order is better, and a fan is only late if one is in every order.
pub spec fn is_well_ordered(stops: [Stop], drives: Drives, start: Place?, now: Minute) -> Bool {
  opaque
  order = stops.map(stop => stop.machine)
  stops.size > 8
    or (ordering.is_best(order, drives, start, now)
      and if stops.any(stop => stop.earliest > stop.machine.due) {
        every other: List<Machine> {
          if is_permutation(other, order) { not is_on_time(other, drives, start, now) }
        }
      })
}

spec fn is_on_time(order: [Machine], drives: Drives, from: Place?, now: Int) -> Bool {
  first = order.first() else return true
  on = now + legs(drives, from, first.place)
  on <= first.due and is_on_time(order[1..], drives, first.place, on)
}

// Each stop is timed from the one before, and the first from `start`, at `now`.
pub spec fn is_timed_from(stops: [Stop], drives: Drives, start: Place?, now: Minute) -> Bool {
  every i, stop in stops {
    from: Place? = if i == 0 { start } else { stops[i - 1].machine.place }
    setting_out = if i == 0 { now } else { stops[i - 1].earliest }
    stop.travel == legs(drives, from, stop.machine.place)
      and stop.earliest == setting_out + stop.travel
  }
}

// Each machine is reached by the time that it's due, and before it's time to leave for the next.
// Nobody is sent out sooner than that takes.
pub spec fn is_just_in_time(stops: [Stop]) -> Bool {
  every i, stop in stops {
    arrival = stop.leave_by + stop.travel
    has_next = i + 1 < stops.size
    arrival <= stop.machine.due
      and (not has_next or arrival <= stops[i + 1].leave_by)
      and (arrival == stop.machine.due or (has_next and arrival == stops[i + 1].leave_by))
  }
}

pub proof fn late_only_if_past(stops: [Stop], drives: Drives, start: Place?, now: Minute) {
  require is_timed_from(stops, drives, start, now), is_just_in_time(stops)
  claim stops.any(stop => stop.earliest > stop.machine.due)
    == (stops.size > 0 and stops[0].leave_by < now)
  decreases stops.size

  if stops.size > 0 {
    late_only_if_past(stops[1..], drives, stops[0].machine.place, stops[0].earliest)
  }
}

fn latest_arrival(stops: [Stop], position: Size) -> Minute {
  due = stops[position].machine.due
  if stops.get(position + 1) is some(next) { min(due, next.leave_by) } else { due }
}
