// The test that finds a stuck bud sensor by the cooling that it fails to show.
import ./history { History }
import ./series { Reading }
import ./units { Degrees, Unit }
import ./weather { Weather }

// A sensor that shows none of this much cooling is stuck. It allows for one that reads whole
// degrees.
pub table stuck_fall(unit: Unit) -> Degrees {
  :celsius    => 2.0
  :fahrenheit => 3.6
}

// A bud sensor that repeats one number may be found out sooner by the cooling. This returns how far
// the night has cooled since that number last changed. While a fan may be what's holding it steady,
// only the cooling from before the fan counts. That excuse ends with the cooling, since the fan is
// then to be stopped on this sensor's word, and one that works will soon show the sun.
pub fn missed_fall(history: History, weather: Weather, sensor: Str) -> Degrees? {
  claim every fall: Degrees {
    (result is some(missed) and missed >= fall) == is_steady_through(history, weather, sensor, fall)
  }

  numbers = history.logged_numbers(sensor, weather.night.sunset, weather.now)
  shown = (try numbers.last()).temperature
  changed = numbers.find_last_where(reading => reading.temperature != shown) else -1
  may_be_held =
    weather.now < weather.night.coldest() and weather.stirring.covers(sensor, weather.now)
  last = try numbers.find_last_where(reading => {
    not (may_be_held and weather.stirring.covers(sensor, reading.minute))
  })

  if last <= changed { return none }
  (try weather.cooling.overall).fall(numbers[changed + 1].minute, numbers[last].minute)
}

// Whether the night's fit has fallen this far while the sensor has shown the number that it shows
// now. If its air is stirred now, and the cooling isn't over, the span ends at its last reading in
// still air.
spec fn is_steady_through(history: History, weather: Weather, sensor: Str, fall: Degrees) -> Bool {
  overall = weather.cooling.overall else return false
  numbers = history.logged_readings(sensor, weather.night.sunset, weather.now)
    .filter(reading => reading.temperature is not none)
  any first in 0..numbers.size {
    any last in first..numbers.size {
      starts_last_repeat(numbers, first)
        and not is_excused(weather, sensor, numbers[last])
        and every later in last + 1..numbers.size { is_excused(weather, sensor, numbers[later]) }
        and overall.fall(numbers[first].minute, numbers[last].minute) >= fall
    }
  }
}

// The same, but through to its last reading, with no excuse for a fan.
pub spec fn has_ignored_cooling(
  history: History,
  weather: Weather,
  sensor: Str,
  fall: Degrees,
) -> Bool {
  overall = weather.cooling.overall else return false
  numbers = history.logged_readings(sensor, weather.night.sunset, weather.now)
    .filter(reading => reading.temperature is not none)
  any first in 0..numbers.size {
    starts_last_repeat(numbers, first)
      and overall.fall(numbers[first].minute, numbers[numbers.size - 1].minute) >= fall
  }
}

spec fn starts_last_repeat(numbers: [Reading], first: Int) -> Bool {
  0 <= first < numbers.size
    and (first == 0 or numbers[first - 1].temperature != numbers[first].temperature)
    and every i in first..numbers.size { numbers[i].temperature == numbers[first].temperature }
}

spec fn is_excused(weather: Weather, sensor: Str, reading: Reading) -> Bool {
  weather.now < weather.night.coldest()
    and weather.stirring.covers(sensor, weather.now)
    and weather.stirring.covers(sensor, reading.minute)
}
