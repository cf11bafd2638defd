// Decides which sensors are believed.
import ./ahead
import ./cooling { Cooling }
import ./evidence { Evidence, Testimony }
import ./history { History }
import ./missed_cooling { missed_fall, stuck_fall }
import ./night { Night }
import ./site { Site }
import ./stirring { Stirring }
import ./stuck
import ./units { Degrees, Minute, Temperature }
import ./weather { Weather }

// Returns the weather as it was at any minute that the `evidence` covers.
pub fn fit_weather(
  site: Site,
  history: History,
  evidence: Evidence,
  stirring: Stirring,
  night: Night,
  now: Minute,
) -> Weather {
  claim result.now == now and result.night == night
  claim if result.cooling.overall is some(curve) { curve.night == night }

  cooling = Cooling.fit(evidence, stirring, night, now)
  var weather = Weather { now, night, stirring, cooling }

  // Without the sensors that are found out, the fit may be steeper, and so find out more.
  loop {
    found = evidence.keys().filter(sensor => {
      not weather.distrusted.has(sensor)
        and is_found_out(site, history, evidence[sensor], weather, sensor)
    })

    if found.is_empty() { return weather }
    weather.distrusted.extend(found)
    weather.cooling.check_against(Cooling.fit(evidence, stirring, night, now, weather.distrusted))
  }
}

// From an earlier minute every later line looks ahead, so it's the testimony that says if one is.
fn is_found_out(
  site: Site,
  history: History,
  testimony: Testimony,
  weather: Weather,
  sensor: Str,
) -> Bool {
  if testimony.is_ahead { return true }
  is_repeating =
    testimony.repeating_since(weather.now) is not none and not testimony.is_blanked(weather.now)
  is_repeating and is_bud_sensor_stuck(site, history, weather, sensor)
}

// Whether a sensor of either kind is dead although it still reports.
fn is_distrusted(site: Site, history: History, weather: Weather, sensor: Str) -> Bool {
  claim result == is_discredited(site, history, weather, sensor)

  stuck.is_stuck(history, sensor, weather.night, weather.now, site.rules.stuck_after)
    or ahead.is_ahead(history, sensor, weather.now)
}

fn is_bud_sensor_stuck(site: Site, history: History, weather: Weather, sensor: Str) -> Bool {
  stuck.is_stuck(history, sensor, weather.night, weather.now, site.rules.stuck_after)
    or (missed_fall(history, weather, sensor) is some(missed) and missed >= stuck_fall(site.unit))
}

pub fn is_bud_sensor_distrusted(
  site: Site,
  history: History,
  weather: Weather,
  sensor: Str,
) -> Bool {
  is_bud_sensor_stuck(site, history, weather, sensor)
    or ahead.is_ahead(history, sensor, weather.now)
}

pub fn air_above(site: Site, history: History, weather: Weather, pole: Str) -> Temperature? {
  claim result == believed(site, history, weather, pole)

  if is_distrusted(site, history, weather, pole) {
    return history.read_by_hand(pole, weather.now, site.rules.dead_after)
  }

  history.measured(pole, weather.now, site.rules.dead_after)
}

// What any sensor's place is known to be at. If it's stuck or its clock is ahead, its own number
// counts for nothing, and only a reading by hand does. `is_distrusted` has its own claim.
pub spec fn believed(site: Site, history: History, weather: Weather, sensor: Str) -> Temperature? {
  if is_distrusted(site, history, weather, sensor) {
    return (try history.by_hand.get(sensor)).at(weather.now, site.rules.dead_after)
  }

  history.measured(sensor, weather.now, site.rules.dead_after)
}

pub spec fn is_discredited(site: Site, history: History, weather: Weather, sensor: Str) -> Bool {
  stuck.has_held_one_number(
    history, sensor, weather.night.sunset, weather.now, site.rules.stuck_after,
  )
    or (history.logged.get(sensor) is some(series)
      and any reading in series.readings { 5 < reading.minute - weather.now <= 24 * 60 })
}

// The same for a bud sensor, which is also stuck if it ignores the cooling. `missed_fall` has its
// own claim, of what it measures.
pub spec fn known(site: Site, history: History, weather: Weather, sensor: Str) -> Temperature? {
  fall: Degrees = if site.unit is :celsius { 2.0 } else { 3.6 }
  if missed_fall(history, weather, sensor) is some(missed) and missed >= fall {
    return (try history.by_hand.get(sensor)).at(weather.now, site.rules.dead_after)
  }

  believed(site, history, weather, sensor)
}
