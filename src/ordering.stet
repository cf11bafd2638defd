// Chooses the order in which to visit the machines.
import ./drives { Drives }
import ./round { Machine, Place, travel_minutes }
import ./units { Minute }

// Up to this many machines, every order is tried. Eight have 40,320.
const max_searched = 8

// Positions among the machines as they fall due. Of two orders that cost the same, the one that
// compares as less has the earlier machine at the first stop where they differ.
type Order = List<Size>

// Machines that fall due together are taken to do so in the order that they're given.
pub fn best(machines: [Machine], drives: Drives, start: Place?, now: Minute) -> List<Machine> {
  by_due = machines.sorted_by(machine => machine.due)
  orders = if by_due.size <= max_searched {
    every_order(by_due.size)
  } else {
    likely_orders(by_due, start)
  }

  chosen = orders.min_by(order => (cost(order, by_due, drives, start, now), order[..]))
    else panic("there's always an order")
  chosen.map(position => by_due[position])
}

fn every_order(count: Size) -> List<Order> {
  if count == 0 { return [[]] }
  every_order(count - 1).flat_map(order => {
    List.filled_by(count, at => order[..at] + [count - 1] + order[at..])
  })
}

// As they fall due, an orchard at a time, and the same with the adviser's own orchard first. What's
// left of any of these after its first stop is again one of them, so following a round that's on
// time never leads to one that's late.
fn likely_orders(by_due: [Machine], start: Place?) -> List<Order> {
  as_due: Order = List.filled_by(by_due.size, position => position)
  by_orchard = as_due.sorted_by(position => orchard_rank(by_due, by_due[position]))
  own_first = by_orchard.sorted_by(position => by_due[position].place.gate != start?.gate)
  [as_due, by_orchard, own_first]
}

// Returns the position of the first machine in the same orchard.
fn orchard_rank(by_due: [Machine], machine: Machine) -> Size {
  by_due.find_where(other => other.place.gate == machine.place.gate)
    else panic("a machine is in its own orchard")
}

// Drives an order without a pause. Returns the minutes that its blocks are past their limits, the
// minutes that its fans are past due, and how long ago its first time to leave was, which is as
// long as its latest fan is late. That's negative if there's time to spare.
fn cost(
  order: [Size],
  by_due: [Machine],
  drives: Drives,
  start: Place?,
  now: Minute,
) -> (Int, Int, Int) {
  var on = now, past_limit = 0, past_due = 0, latest = 0
  for i, position in order {
    machine = by_due[position]
    on += if i == 0 {
      travel_minutes(drives, start, machine.place)
    } else {
      travel_minutes(drives, by_due[order[i - 1]].place, machine.place)
    }

    if machine.limit is some(limit) { past_limit += max(on - limit, 0) }
    past_due += max(on - machine.due, 0)
    latest = if i == 0 { on - machine.due } else { max(latest, on - machine.due) }
  }

  (past_limit, past_due, latest)
}
