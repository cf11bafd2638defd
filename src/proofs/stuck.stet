// Why a search from further back finds any spell that's still going on.
part of stuck

pub proof fn is_held_from_earlier(
  history: History,
  sensor: Str,
  earlier: Minute,
  since: Minute,
  now: Minute,
  minutes: Int,
) {
  require earlier <= since
  claim if has_held_one_number(history, sensor, since, now, minutes) {
    has_held_one_number(history, sensor, earlier, now, minutes)
  }

  if history.logged.get(sensor) is some(series) {
    spec before = numbers_in(series.readings, earlier, min(since - 1, now))
    spec after = numbers_in(series.readings, since, now)
    numbers_split(series.readings, earlier, since, now)
    prove history.logged_readings(sensor, since, now)
        .filter(reading => reading.temperature is not none)
      == after
    prove history.logged_readings(sensor, earlier, now)
        .filter(reading => reading.temperature is not none)
      == before + after
    ends_the_same(before, after, minutes)
  }
}

spec fn ends_held(numbers: [Reading], minutes: Int) -> Bool {
  any first in 0..numbers.size { is_held_from(numbers, first, minutes) }
}

spec fn is_held_from(numbers: [Reading], first: Int, minutes: Int) -> Bool {
  0 <= first < numbers.size
    and numbers[numbers.size - 1].minute - numbers[first].minute >= minutes
    and every i in first..numbers.size { numbers[i].temperature == numbers[first].temperature }
}

proof fn ends_the_same(before: [Reading], after: [Reading], minutes: Int) {
  claim if ends_held(after, minutes) { ends_held(before + after, minutes) }

  prove every first in 0..after.size {
    if is_held_from(after, first, minutes) {
      is_held_from(before + after, before.size + first, minutes)
    }
  }
}

spec fn numbers_in(readings: [Reading], from: Int, through: Int) -> [Reading] {
  readings
    .filter(reading => from <= reading.minute <= through)
    .filter(reading => reading.temperature is not none)
}

proof fn numbers_split(readings: [Reading], earlier: Int, since: Int, now: Int) {
  require earlier <= since
  require every i in 0..readings.size {
    every j in 0..i { readings[j].minute < readings[i].minute }
  }

  claim numbers_in(readings, earlier, now)
    == numbers_in(readings, earlier, min(since - 1, now)) + numbers_in(readings, since, now)
  decreases readings.size

  if readings.size > 0 {
    numbers_split(readings[..readings.size - 1], earlier, since, now)
  }
}
