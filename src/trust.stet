// Decides which sensors are believed. Any sensor is *discredited* by its own lines, if they're
// ahead of time or hold one number for too long. A bud sensor is *distrusted* if it's discredited,
// or has missed the cooling. Either is dead although it still reports.
import ./ahead
import ./cooling { Cooling }
import ./evidence { Evidence, Testimony, is_held_or_ahead }
import ./history { History }
import ./missed_cooling { missed_fall, stuck_fall }
import ./night { Night }
import ./site { Site }
import ./stirring { Stirring }
import ./stuck
import ./units { Degrees, Minute, Temperature }
import ./weather { Weather }

// Returns the weather as it was at any minute that the `evidence` covers.
pub fn fit_weather(
  site: Site,
  history: History,
  evidence: Evidence,
  stirring: Stirring,
  night: Night,
  now: Minute,
) -> Weather {
  claim result.now == now and result.night == night
  claim if result.cooling.overall is some(curve) { curve.night == night }
  claim every sensor, testimony in evidence {
    result.distrusted.has(sensor) == is_distrusted(site, history, result, sensor, testimony)
  }

  cooling = Cooling.fit(evidence, stirring, night, now)
  var weather = Weather { now, night, stirring, cooling }

  // Without the distrusted sensors, the fit may be steeper, and so find out more. It never gets
  // gentler, so none is believed again.
  loop {
    found = Set.of(evidence.keys().filter(sensor => {
      is_distrusted(site, history, weather, sensor, evidence[sensor])
    }))

    if found == weather.distrusted { return weather }
    weather.cooling.check_against(Cooling.fit(evidence, stirring, night, now, found))
    weather.distrusted = found
  }
}

fn is_distrusted(
  site: Site,
  history: History,
  weather: Weather,
  sensor: Str,
  testimony: Testimony,
) -> Bool {
  if testimony.is_discredited(weather.now) { return true }
  if testimony.is_cleared(weather.now) { return false }
  missed_fall(history, weather, sensor) is some(missed) and missed >= stuck_fall(site.unit)
}

// Returns the evidence with each distrusted sensor marked as wrong.
pub fn judged(gathered: Evidence, weather: Weather) -> Evidence {
  var evidence = copy gathered
  for sensor in weather.distrusted {
    evidence[sensor] = gathered[sensor].marked_wrong(weather.now)
  }

  evidence
}

// The same for one bud sensor. It's taken straight from the history, so that what's proved of a
// block's row holds whatever the fit was made from.
pub fn testimony_of(site: Site, history: History, weather: Weather, sensor: Str) -> Testimony {
  require weather.night.start <= weather.now < weather.night.end()
  claim result.is_current(history, sensor, weather.now, site.rules)
  claim result.is_wrong(weather.now)
    == (is_discredited(site, history, weather, sensor)
      or has_missed_cooling(site, history, weather, sensor))

  given = Testimony.of(history, sensor, weather.night, weather.now, site.rules)
  if is_distrusted(site, history, weather, sensor, given) {
    given.marked_wrong(weather.now)
  } else {
    given
  }
}

// A pole isn't tested against the cooling.
pub fn air_above(site: Site, history: History, weather: Weather, pole: Str) -> Temperature? {
  require weather.night.start <= weather.now < weather.night.end()
  claim result == believed(site, history, weather, pole)

  Testimony.of(history, pole, weather.night, weather.now, site.rules).shown(weather.now)
}

// What any sensor's place is known to be at. If it's stuck or its clock is ahead, its own number
// counts for nothing, and only a reading by hand does. `found_at` and `is_ahead` have claims.
pub spec fn believed(site: Site, history: History, weather: Weather, sensor: Str) -> Temperature? {
  is_stuck =
    stuck.found_at(history, sensor, weather.night, weather.now, site.rules.stuck_after) is not none
  if is_stuck or ahead.is_ahead(history, sensor, weather.now) {
    return (try history.by_hand.get(sensor)).at(weather.now, site.rules.dead_after)
  }

  history.measured(sensor, weather.now, site.rules.dead_after)
}

// The same for a bud sensor, which is also stuck if it has missed the cooling.
pub spec fn known(site: Site, history: History, weather: Weather, sensor: Str) -> Temperature? {
  if has_missed_cooling(site, history, weather, sensor) {
    return (try history.by_hand.get(sensor)).at(weather.now, site.rules.dead_after)
  }

  believed(site, history, weather, sensor)
}

pub spec fn is_discredited(site: Site, history: History, weather: Weather, sensor: Str) -> Bool {
  is_held_or_ahead(history, sensor, weather.night, weather.now, site.rules)
}

// `missed_fall` has its own claim, of what it measures.
pub spec fn has_missed_cooling(
  site: Site,
  history: History,
  weather: Weather,
  sensor: Str,
) -> Bool {
  fall: Degrees = if site.unit is :celsius { 2.0 } else { 3.6 }
  missed_fall(history, weather, sensor) is some(missed) and missed >= fall
}
