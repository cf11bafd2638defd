// Why a search from further back finds any spell that's still going on.
part of stuck

pub proof fn is_held_from_earlier(
  history: History,
  sensor: Str,
  earlier: Minute,
  since: Minute,
  now: Minute,
  minutes: Int,
) {
  require earlier <= since
  claim if has_held_one_number(history, sensor, since, now, minutes) {
    has_held_one_number(history, sensor, earlier, now, minutes)
  }

  if history.logged.get(sensor) is some(series) {
    numbers_split(series.readings, earlier, since, now)
  }
}

spec fn numbers_in(readings: [Reading], from: Int, through: Int) -> [Reading] {
  readings
    .filter(reading => from <= reading.minute <= through)
    .filter(reading => reading.temperature is not none)
}

proof fn numbers_split(readings: [Reading], earlier: Int, since: Int, now: Int) {
  require earlier <= since
  require every i in 0..readings.size {
    every j in 0..i { readings[j].minute < readings[i].minute }
  }

  claim numbers_in(readings, earlier, now)
    == numbers_in(readings, earlier, min(since - 1, now)) + numbers_in(readings, since, now)
  decreases readings.size

  if readings.size > 0 {
    numbers_split(readings[..readings.size - 1], earlier, since, now)
  }
}
