// Why the best order has no late fan, if any order has none.
part of round

proof fn on_time_costs_nothing(order: [Machine], drives: Drives, from: Place?, now: Int) {
  require every machine in order { machine.is_due_by_its_limit() }

  spec score = ordering.score(order, drives, from, now)
  claim score.past_limit >= 0 and score.past_due >= 0
  claim is_on_time(order, drives, from, now) == (score.past_limit == 0 and score.past_due == 0)

  decreases order.size

  if order.first() is some(first) {
    on_time_costs_nothing(order[1..], drives, first.place, now + legs(drives, from, first.place))
  }
}

proof fn late_as_timed(stops: [Stop], drives: Drives, start: Place?, now: Minute) {
  require is_timed_from(stops, drives, start, now)
  claim is_on_time(stops.map(stop => stop.machine), drives, start, now)
    == not stops.any(stop => stop.earliest > stop.machine.due)
  decreases stops.size

  if stops.size > 0 {
    late_as_timed(stops[1..], drives, stops[0].machine.place, stops[0].earliest)
  }
}

proof fn best_is_well_ordered(stops: [Stop], drives: Drives, start: Place?, now: Minute) {
  spec order = stops.map(stop => stop.machine)

  require is_timed_from(stops, drives, start, now)
  require every machine in order { machine.is_due_by_its_limit() }
  require stops.size > 8 or ordering.is_best(order, drives, start, now)

  claim is_well_ordered(stops, drives, start, now)

  late_as_timed(stops, drives, start, now)
  on_time_costs_nothing(order, drives, start, now)
  if stops.size <= 8 and not is_on_time(order, drives, start, now) {
    prove every other: List<Machine> {
      if is_permutation(other, order) { not is_on_time(other, drives, start, now) }
    } by {
      on_time_costs_nothing(other, drives, start, now)
    }
  }
}
