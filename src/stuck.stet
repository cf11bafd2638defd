// Finds when a sensor, at bud height or on a pole, has logged one number for too long.
import ./history { History }
import ./night { Night }
import ./units { Minute }

// A fault doesn't start the count again, and no fan excuses a sensor.
pub fn is_stuck(history: History, sensor: Str, night: Night, now: Minute, minutes: Int) -> Bool {
  claim result == has_held_one_number(history, sensor, night, now, minutes)

  numbers = history.logged_readings(sensor, night.sunset, now)
    .filter(reading => reading.temperature is not none)
  latest = numbers.last() else return false
  changed = numbers.find_last_where(reading => reading.temperature != latest.temperature) else -1
  latest.minute - numbers[changed + 1].minute >= minutes
}

// Whether a sensor's numbers since sunset end in one that it has logged for `minutes` or more.
pub spec fn has_held_one_number(
  history: History,
  sensor: Str,
  night: Night,
  now: Minute,
  minutes: Int,
) -> Bool {
  numbers = history.logged_readings(sensor, night.sunset, now)
    .filter(reading => reading.temperature is not none)
  any first in 0..numbers.size {
    numbers[numbers.size - 1].minute - numbers[first].minute >= minutes
      and every i in first..numbers.size { numbers[i].temperature == numbers[first].temperature }
  }
}
