// Why trying each order of positions finds the best order of the machines.
part of ordering

spec fn is_order(order: [Int], count: Int) -> Bool { is_permutation(order, range_list(0, count)) }

spec fn has_every_order(orders: [Order], count: Int) -> Bool {
  opaque
  every order: Order {
    if is_order(order, count) { orders.has(order) }
  }
}

// Positions are always in range, but a claim needs an answer for any.
spec fn arranged(machines: [Machine], order: [Int]) -> [Machine] {
  if machines.is_empty() { return [] }
  order.map(position => machines[if 0 <= position < machines.size { position } else { 0 }])
}

spec fn inserted<T: Exact>(items: [T], at: Int, item: T) -> [T] {
  if 0 <= at <= items.size { items[..at] + [item] + items[at..] } else { items }
}

// Whether the totals of the first `done` stops, and the score of the rest, make up the whole score.
spec fn is_part_way(
  order: [Machine],
  drives: Drives,
  start: Place?,
  now: Int,
  done: Int,
  on: Int,
  past_limit: Int,
  past_due: Int,
  latest: Int,
) -> Bool {
  if done <= 0 {
    return on == now and past_limit == 0 and past_due == 0 and latest == 0
  }

  if done > order.size { return true }
  whole = score(order, drives, start, now)
  rest = score(order[done..], drives, order[done - 1].place, on)
  whole.past_limit == past_limit + rest.past_limit
    and whole.past_due == past_due + rest.past_due
    and now - whole.leave_by
      == if done == order.size { latest } else { max(latest, on - rest.leave_by) }
}

spec fn position_of<T: Exact>(items: [T], item: T) -> Int {
  items.find_where(other => identical(other, item)) else 0
}

proof fn removing_permutes<T: Exact>(a: [T], b: [T]) {
  require is_permutation(a, b), b.size > 0

  spec last = b[b.size - 1]
  spec at = position_of(a, last)
  claim 0 <= at < a.size and identical(a, inserted(a.without(at), at, last))
  claim is_permutation(a.without(at), b[..b.size - 1])
}

proof fn only_order_of_none() { claim has_every_order([[]], 0) }

proof fn orders_grow(shorter: [Order], orders: [Order], count: Size) {
  require count > 0, has_every_order(shorter, count - 1)
  require every order in shorter { is_order(order, count - 1) }
  require every order in shorter {
    every at in 0..count { orders.has(inserted(order, at, count - 1)) }
  }

  require every order in orders {
    any given in shorter {
      any at in 0..count { order == inserted(given, at, count - 1) }
    }
  }

  claim every order in orders { is_order(order, count) }
  claim has_every_order(orders, count)

  prove every order: Order {
    if is_order(order, count) { orders.has(order) }
  } by {
    removing_permutes(order, range_list(0, count))
  }
}

proof fn arranging_permutes(machines: [Machine], order: [Int]) {
  require is_order(order, machines.size)
  claim is_permutation(arranged(machines, order), machines)

  if not machines.is_empty() {
    prove arranged(machines, range_list(0, machines.size)) == machines
  }
}

// Returns the order of positions that makes `other` of `machines`.
spec fn positions(other: [Machine], machines: [Machine]) -> [Int] {
  decreases machines.size

  last = machines.last() else return []
  at = position_of(other, last)
  if at >= other.size { return [] }
  inserted(positions(other.without(at), machines[..machines.size - 1]), at, machines.size - 1)
}

proof fn positions_arrange(other: [Machine], machines: [Machine]) {
  require is_permutation(other, machines)

  spec order = positions(other, machines)
  claim is_order(order, machines.size) and order.size == machines.size
  claim every i, position in order {
    0 <= position < machines.size and machines[position] == other[i]
  }

  decreases machines.size

  if machines.last() is some(last) {
    spec (at, count) = (position_of(other, last), machines.size - 1)
    removing_permutes(other, machines)
    positions_arrange(other.without(at), machines[..count])
  }
}

proof fn best_of_every_order(
  machines: [Machine],
  orders: [Order],
  chosen: [Int],
  drives: Drives,
  start: Place?,
  now: Minute,
) {
  spec picked = arranged(machines, chosen)

  require is_permutation(picked, machines)
  require every order in orders {
    score(picked, drives, start, now)
      .is_no_worse_than(score(arranged(machines, order), drives, start, now))
  }

  claim if has_every_order(orders, machines.size) { is_best(picked, drives, start, now) }

  if has_every_order(orders, machines.size) {
    prove every other: List<Machine> {
      if is_permutation(other, picked) {
        score(picked, drives, start, now).is_no_worse_than(score(other, drives, start, now))
      }
    } by {
      positions_arrange(other, machines)
      prove arranged(machines, positions(other, machines)) == other
      prove orders.has(positions(other, machines))
    }
  }
}
