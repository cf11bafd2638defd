// Chooses the order in which to visit the machines.
part proofs/ordering

import ./drives { Drives }
import ./round { Machine, Place, legs, travel_minutes }
import ./units { Minute }

// Up to this many machines, every order is tried. Eight have 40,320.
const max_searched = 8

// Positions among the machines as they fall due. Of two orders that cost the same, the one that
// compares as less has the earlier machine at the first stop where they differ.
type Order = List<Int>

pub fn best(machines: [Machine], drives: Drives, start: Place?, now: Minute) -> List<Machine> {
  claim is_permutation(result, machines)
  claim if machines.size <= 8 { is_best(result, drives, start, now) }

  // However many there are, it's no worse than as they fall due.
  spec as_due = as_they_fall_due(machines)
  claim score(result, drives, start, now).is_no_worse_than(score(as_due, drives, start, now))

  by_due = as_they_fall_due(machines)
  orders = if by_due.size <= max_searched {
    every_order(by_due.size)
  } else {
    likely_orders(by_due, start)
  }

  chosen = orders.min_by(order => (cost(order, by_due, drives, start, now), order[..]))
    else panic("there's always an order")

  proof arranging_permutes(by_due, chosen)
  proof best_of_every_order(by_due, orders, chosen, drives, start, now)
  prove arranged(by_due, range_list(0, by_due.size)) == by_due
  prove orders.has(range_list(0, by_due.size))
  ordered = chosen.map(position => by_due[position])
  prove ordered == arranged(by_due, chosen)
  ordered
}

// Machines that fall due together stay in the order that they're given.
fn as_they_fall_due(machines: [Machine]) -> List<Machine> {
  claim is_permutation(result, machines)
  claim every i in 1..result.size { result[i - 1].due <= result[i].due }

  machines.sorted_by(machine => machine.due)
}

// What an order comes to if it's driven without a pause: the minutes from each block's limit until
// its fan is on, the minutes that fans are past due, and the first time to leave.
pub spec data Score { past_limit: Int, past_due: Int, leave_by: Int }

pub spec fn score(order: [Machine], drives: Drives, from: Place?, now: Int) -> Score {
  first = order.first() else return Score { past_limit: 0, past_due: 0, leave_by: now }
  travel = legs(drives, from, first.place)
  on = now + travel
  rest = score(order[1..], drives, first.place, on)
  Score {
    past_limit: (if first.limit is some(limit) and on > limit { on - limit } else { 0 })
      + rest.past_limit,
    past_due: (if on > first.due { on - first.due } else { 0 }) + rest.past_due,
    leave_by: (if order.size > 1 and rest.leave_by < first.due { rest.leave_by } else { first.due })
      - travel,
  }
}

pub spec fn Score.is_no_worse_than(self, other: Score) -> Bool {
  if @past_limit != other.past_limit { return @past_limit < other.past_limit }
  if @past_due != other.past_due { return @past_due < other.past_due }
  @leave_by >= other.leave_by
}

pub spec fn is_best(order: [Machine], drives: Drives, start: Place?, now: Minute) -> Bool {
  opaque
  every other: List<Machine> {
    if is_permutation(other, order) {
      score(order, drives, start, now).is_no_worse_than(score(other, drives, start, now))
    }
  }
}

fn every_order(count: Size) -> List<Order> {
  claim every order in result { is_order(order, count) }
  claim has_every_order(result, count)

  if count == 0 {
    proof only_order_of_none()
    return [[]]
  }

  shorter = every_order(count - 1)
  orders = shorter.flat_map(order => with_last_anywhere(order))
  proof orders_grow(shorter, orders, count)
  orders
}

// Returns each way to add the next position to an order.
fn with_last_anywhere(order: [Int]) -> List<Order> {
  claim result.size == order.size + 1
  claim every at in 0..=order.size { result[at] == inserted(order, at, order.size) }

  List.filled_by(order.size + 1, at => order[..at] + [order.size] + order[at..])
}

// As they fall due, an orchard at a time, and the same with the adviser's own orchard first. What's
// left of any of these after its first stop is again one of them, so following a round that's on
// time never leads to one that's late.
fn likely_orders(by_due: [Machine], start: Place?) -> List<Order> {
  claim every order in result { is_order(order, by_due.size) }
  claim result.has(range_list(0, by_due.size))

  as_due: Order = List.filled_by(by_due.size, position => position)
  by_orchard = as_due.sorted_by(position => orchard_rank(by_due, by_due[position]))
  own_first = by_orchard.sorted_by(position => by_due[position].place.gate != start?.gate)
  prove as_due == range_list(0, by_due.size)
  [as_due, by_orchard, own_first]
}

// Returns the position of the first machine in the same orchard.
fn orchard_rank(by_due: [Machine], machine: Machine) -> Size {
  by_due.find_where(other => other.place.gate == machine.place.gate)
    else panic("a machine is in its own orchard")
}

// Drives an order without a pause. Returns the minutes that its blocks are past their limits, the
// minutes that its fans are past due, and how long ago its first time to leave was, which is as
// long as its latest fan is late. That's negative if there's time to spare.
fn cost(
  order: [Int],
  by_due: [Machine],
  drives: Drives,
  start: Place?,
  now: Minute,
) -> (Int, Int, Int) {
  spec machines = arranged(by_due, order)
  spec whole = score(machines, drives, start, now)
  claim result.0 == whole.past_limit and result.1 == whole.past_due
  claim result.2 == now - whole.leave_by

  var on = now, past_limit = 0, past_due = 0, latest = 0
  for i, position in order {
    invariant is_part_way(machines, drives, start, now, i, on, past_limit, past_due, latest)

    machine = by_due[position]
    on += if i == 0 {
      travel_minutes(drives, start, machine.place)
    } else {
      travel_minutes(drives, by_due[order[i - 1]].place, machine.place)
    }

    if machine.limit is some(limit) { past_limit += max(on - limit, 0) }
    past_due += max(on - machine.due, 0)
    latest = if i == 0 { on - machine.due } else { max(latest, on - machine.due) }
  }

  (past_limit, past_due, latest)
}
