// Finds when a sensor, at bud height or on a pole, has logged one number for too long.
part proofs/stuck

import ./history { History }
import ./night { Night }
import ./series { Reading }
import ./units { Minute }

// From the first reading of a number that was held too long, until the sensor logged another.
// `until` is none while it's still stuck.
pub data Spell { from: Minute, until: Minute? }

// Whether it began by `now`, and if it has ended, did so with a reading by then.
pub spec fn Spell.is_by(self, now: Minute, history: History, sensor: Str) -> Bool {
  @from <= now
    and if @until is some(until) {
      until <= now
        and history.logged.get(sensor) is some(series)
        and series.readings.any(reading => reading.minute == until)
    }
}

// Returns the times from `since` up to `now` that a sensor has held one number for `minutes` or
// more. A fault doesn't start the count again, and no fan excuses a sensor.
pub fn spells(
  history: History,
  sensor: Str,
  since: Minute,
  now: Minute,
  minutes: Int,
) -> List<Spell> {
  claim (result.last() is some(spell) and spell.until is none)
    == has_held_one_number(history, sensor, since, now, minutes)
  claim every spell in result { spell.is_by(now, history, sensor) }

  numbers = history.logged_numbers(sensor, since, now)
  latest = numbers.last() else return []
  var found = List<Spell>(), first = 0
  for at, reading in numbers {
    invariant first == 0
      or (first < at and numbers[first - 1].temperature != numbers[first].temperature)
    invariant every i in first..at { numbers[i].temperature == numbers[first].temperature }
    invariant every spell in found {
      spell.until is not none and spell.is_by(now, history, sensor)
    }

    if reading.temperature == numbers[first].temperature { continue }
    if numbers[at - 1].minute - numbers[first].minute >= minutes {
      found.push(Spell { from: numbers[first].minute, until: reading.minute })
    }

    first = at
  }

  if latest.minute - numbers[first].minute >= minutes {
    found.push(Spell { from: numbers[first].minute, until: none })
  }

  found
}

// If a sensor is stuck on a number now, returns when it had first held it for `minutes` since
// sunset.
pub fn found_at(history: History, sensor: Str, night: Night, now: Minute, minutes: Int) -> Minute? {
  claim (result is not none) == has_held_one_number(history, sensor, night.sunset, now, minutes)
  claim if result is some(found) { found <= now }

  spell = try spells(history, sensor, night.sunset, now, minutes).last()
  if spell.until is not none { return none }
  history.logged_readings(sensor, spell.from + minutes, now)
      .first_where(reading => reading.temperature is not none)?.minute
    else panic("a spell lasts that long")
}

// Whether a sensor's numbers from `since` on end in one that it has logged for `minutes` or more.
pub spec fn has_held_one_number(
  history: History,
  sensor: Str,
  since: Minute,
  now: Minute,
  minutes: Int,
) -> Bool {
  numbers =
    history.logged_readings(sensor, since, now).filter(reading => reading.temperature is not none)
  any first in 0..numbers.size {
    numbers[numbers.size - 1].minute - numbers[first].minute >= minutes
      and every i in first..numbers.size { numbers[i].temperature == numbers[first].temperature }
  }
}
