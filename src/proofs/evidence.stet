// What ties a testimony to the history that it's taken from.
part of evidence

// At `now`, it has the sensor's current readings, and it's discredited and wrong just if the
// sensor's lines say so.
pub spec fn Testimony.is_of(
  self,
  history: History,
  sensor: Str,
  night: Night,
  now: Minute,
  rules: Rules,
) -> Bool {
  is_so = is_held_or_ahead(history, sensor, night, now, rules)
  @is_current(history, sensor, now, rules)
    and @is_discredited(now) == is_so
    and @is_wrong(now) == is_so
}

pub spec fn Testimony.is_current(
  self,
  history: History,
  sensor: Str,
  now: Minute,
  rules: Rules,
) -> Bool {
  @through == now
    and @dead_after == rules.dead_after
    and @logged.at(now, @dead_after) == history.logged.get(sensor)?.at(now, @dead_after)
    and @by_hand.at(now, @dead_after) == history.by_hand.get(sensor)?.at(now, @dead_after)
}

pub spec fn is_held_or_ahead(
  history: History,
  sensor: Str,
  night: Night,
  now: Minute,
  rules: Rules,
) -> Bool {
  stuck.has_held_one_number(history, sensor, night.sunset, now, rules.stuck_after)
    or (history.logged.get(sensor) is some(series)
      and any reading in series.readings { 5 < reading.minute - now <= 24 * 60 })
}

// Whether a part of a sensor's series shows at `through` just what all of it does.
spec fn ends_alike(
  part: Series,
  sensors: Map<Text, Series>,
  sensor: Str,
  from: Minute,
  through: Minute,
) -> Bool {
  every dead_after in 0..=min(through - from, 1440) {
    part.at(through, dead_after) == sensors.get(sensor)?.at(through, dead_after)
  }
}
