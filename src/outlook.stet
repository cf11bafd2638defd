// Works out where one block stands now, and where it's heading.
import ./advice { Advice, Facts, Fan, advise }
import ./ahead
import ./cooling { Cooling }
import ./estimates
import ./evidence { Evidence, Testimony, gather }
import ./heading { Heading }
import ./history { History }
import ./hollows { Hollows, Lessons }
import ./night { Night }
import ./series { Reading }
import ./site { Block, Site }
import ./stirring { Stirring }
import ./stuck
import ./units { Degrees, Minute, Temperature, Unit }

// What has been worked out for the whole site at one minute.
pub data Weather {
  now: Minute,
  night: Night,
  stirring: Stirring,
  cooling: Cooling,
  hollows: Hollows = Hollows.unlearned(),
  // The bud sensors that are stuck or ahead.
  distrusted: Set<Text> = Set(),
  // The headings that each bud sensor has from readings by hand, or as an estimate.
  headings: Map<Text, List<Heading>> = Map(),
}

pub fn Weather.of(site: Site, history: History, now: Minute) -> Weather {
  claim result.now == now and result.night == Night.containing(site, now)
  claim result.night.start <= now < result.night.end()
  claim if result.cooling.overall is some(curve) { curve.night == result.night }

  night = Night.containing(site, now)
  var evidence = gather(site, history, night, now)
  stirring = Stirring.of(site, history, night, now)
  var weather = Weather.fit(site, history, evidence, stirring, night, now)
  for sensor in weather.distrusted { evidence[sensor] = evidence[sensor].distrusted(now) }

  var lessons = Lessons.before(site, history, night, now)
  weather.hollows = lessons.hollows(evidence, stirring, now)
  var headings = estimates.of_missing(site, history, evidence, edit lessons, weather)
  for sensor, testimony in evidence {
    curve = weather.cooling.curve(sensor)
    by_hand = testimony.standing_by_hand(now).map(reading => Heading.of(reading, curve))
    headings.get_or_insert(sensor, []).append(by_hand)
  }

  for sensor, heading in estimates.from_stand_ins(site, history, evidence, weather) {
    headings[sensor].push(heading)
  }

  weather.headings = headings
  weather
}

// Returns the weather, without its hollows and headings, as it was at any minute that the
// `evidence` covers.
pub fn Weather.fit(
  site: Site,
  history: History,
  evidence: Evidence,
  stirring: Stirring,
  night: Night,
  now: Minute,
) -> Weather {
  claim result.now == now and result.night == night
  claim if result.cooling.overall is some(curve) { curve.night == night }

  cooling = Cooling.fit(evidence, stirring, night, now)
  var weather = Weather { now, night, stirring, cooling }

  // Without the sensors that are found out, the fit may be steeper, and so find out more.
  loop {
    found = evidence.keys().filter(sensor => {
      not weather.distrusted.has(sensor)
        and is_found_out(site, history, evidence[sensor], weather, sensor)
    })

    if found.is_empty() { return weather }
    weather.distrusted.extend(found)
    weather.cooling.check_against(Cooling.fit(evidence, stirring, night, now, weather.distrusted))
  }
}

// From an earlier minute every later line looks ahead, so it's the testimony that says if one is.
fn is_found_out(
  site: Site,
  history: History,
  testimony: Testimony,
  weather: Weather,
  sensor: Str,
) -> Bool {
  if testimony.is_ahead { return true }
  is_repeating =
    testimony.repeating_since(weather.now) is not none and not testimony.is_blanked(weather.now)
  is_repeating and is_bud_sensor_stuck(site, history, weather, sensor)
}

// A sensor that shows none of this much cooling is stuck. It allows for one that reads whole
// degrees.
table stuck_fall(unit: Unit) -> Degrees {
  :celsius    => 2.0
  :fahrenheit => 3.6
}

// The place of one bud sensor. Each is projected by itself, so that when the coldest one dies, its
// block doesn't seem to warm up.
pub data Spot { sensor: Text, is_measured: Bool, temperature: Degrees?, headings: List<Heading> }

fn Spot.of(site: Site, history: History, weather: Weather, sensor: Str) -> Spot {
  claim result.is_spot_of(site, history, weather, sensor)

  (now, dead_after) = (weather.now, site.rules.dead_after)
  by_hand = history.by_hand.get(sensor)?.current(now, dead_after)
  is_hand_only = is_bud_sensor_distrusted(site, history, weather, sensor)
  logged = if is_hand_only { none } else { history.logged.get(sensor)?.current(now, dead_after) }
  shown = if is_hand_only {
    by_hand?.temperature
  } else {
    history.measured(sensor, now, dead_after)
  }

  var headings = copy weather.headings[sensor]
  if (logged else by_hand) is some(reading) {
    headings.push(Heading.of(reading, weather.cooling.curve(sensor)))
  }

  Spot {
    sensor,
    is_measured: shown is not none,
    temperature: if shown is some(number) {
      number
    } else {
      headings.map(heading => heading.at(now)).min()
    },
    headings,
  }
}

// Whether a sensor of either kind is dead although it still reports.
fn is_distrusted(site: Site, history: History, weather: Weather, sensor: Str) -> Bool {
  claim result == is_discredited(site, history, weather, sensor)

  stuck.is_stuck(history, sensor, weather.night, weather.now, site.rules.stuck_after)
    or ahead.is_ahead(history, sensor, weather.now)
}

fn is_bud_sensor_stuck(site: Site, history: History, weather: Weather, sensor: Str) -> Bool {
  stuck.is_stuck(history, sensor, weather.night, weather.now, site.rules.stuck_after)
    or (missed_fall(history, weather, sensor) is some(missed) and missed >= stuck_fall(site.unit))
}

fn is_bud_sensor_distrusted(site: Site, history: History, weather: Weather, sensor: Str) -> Bool {
  is_bud_sensor_stuck(site, history, weather, sensor)
    or ahead.is_ahead(history, sensor, weather.now)
}

fn air_above(site: Site, history: History, weather: Weather, pole: Str) -> Temperature? {
  claim result == believed(site, history, weather, pole)

  if is_distrusted(site, history, weather, pole) {
    return history.read_by_hand(pole, weather.now, site.rules.dead_after)
  }

  history.measured(pole, weather.now, site.rules.dead_after)
}

// A bud sensor that repeats one number may be found out sooner by the cooling. This returns how far
// the night has cooled since that number last changed. While a fan may be what's holding it steady,
// only the cooling from before the fan counts. That excuse ends with the cooling, since the fan is
// then to be stopped on this sensor's word, and one that works will soon show the sun.
fn missed_fall(history: History, weather: Weather, sensor: Str) -> Degrees? {
  claim every fall: Degrees {
    (result is some(missed) and missed >= fall) == is_steady_through(history, weather, sensor, fall)
  }

  numbers = history.logged_readings(sensor, weather.night.sunset, weather.now)
    .filter(reading => reading.temperature is not none)
  shown = (try numbers.last()).temperature
  changed = numbers.find_last_where(reading => reading.temperature != shown) else -1
  may_be_held =
    weather.now < weather.night.coldest() and weather.stirring.covers(sensor, weather.now)
  last = try numbers.find_last_where(reading => {
    not (may_be_held and weather.stirring.covers(sensor, reading.minute))
  })

  if last <= changed { return none }
  (try weather.cooling.overall).fall(numbers[changed + 1].minute, numbers[last].minute)
}

fn Spot.reaches(self, target: Degrees, now: Minute) -> Minute? {
  claim if result is some(first) { first >= now and @is_down_to(target, now, first) }
  claim every minute: Minute {
    if @is_down_to(target, now, minute) { result is some(first) and first <= minute }
  }

  if @temperature is some(temperature) and temperature <= target { return now }
  @headings.filter_map(heading => heading.reaches(target, now)).min()
}

spec fn Spot.is_down_to(self, target: Degrees, now: Minute, minute: Minute) -> Bool {
  (minute == now and @temperature is some(temperature) and temperature <= target)
    or any heading in @headings { heading.is_down_to(target, now, minute) }
}

pub data Outlook {
  block: Block,
  spots: List<Spot>,
  facts: Facts,
  // When the buds will be down to what they tolerate, or none if that isn't foreseen.
  limit_at: Minute?,
  advice: Advice,
}

pub fn Outlook.of(site: Site, history: History, weather: Weather, block: Block) -> Outlook {
  claim result.block == block
  claim result.keeps_fan_rule(site, history, weather)
  claim result.keeps_dead_sensor_rule(site, history, weather)
  claim result.is_honest(site, history, weather)

  // A fan only counts as running, and so is only left off the round, if it was switched on tonight.
  claim (result.facts.fan is :running(_))
    == (block.minutes_to_fan is not none
      and history.is_switched_on(block.name, weather.night, weather.now))

  // Each bud sensor has its spot, and the buds are as cold as the coldest.
  claim result.spots.size == block.sensors.size
  claim every i, spot in result.spots { spot.is_spot_of(site, history, weather, block.sensors[i]) }
  claim result.facts.buds is none or result.spots.any(spot => spot.temperature == result.facts.buds)
  claim every spot in result.spots {
    if spot.temperature is some(taken) { result.facts.buds is some(buds) and buds <= taken }
  }

  claim is_first_down_to(result.limit_at, result.spots, block.tolerates, weather.now)
  claim is_first_down_to(
    result.facts.due,
    result.spots,
    block.tolerates + site.rules.margin,
    weather.now,
  )

  // No block runs out of time without being due first, or while it's called safe.
  claim if result.limit_at is some(limit) {
    result.facts.due is some(due) and weather.now <= due <= limit and result.advice is not :safe
  }

  // Until the cooling is over, "safe" takes a fit that isn't in doubt, and air that no fan has
  // stirred.
  claim if result.advice is :safe and weather.now < weather.night.coldest() {
    weather.cooling.overall is not none
      and not weather.cooling.is_doubtful
      and every sensor in block.sensors { not weather.stirring.covers(sensor, weather.now) }
  }

  // Whatever its fan has done, a block is never let go on a number that the cooling hasn't moved.
  claim if result.advice is :safe | :can_stop {
    every sensor in block.sensors {
      history.read_by_hand(sensor, weather.now, site.rules.dead_after) is not none
        or not has_ignored_cooling(history, weather, sensor, stuck_fall(site.unit))
    }
  }

  // Nor on a discredited sensor of either kind, and such a pole never supplies the air above.
  claim if result.advice is :safe | :can_stop {
    every sensor in block.sensors {
      history.read_by_hand(sensor, weather.now, site.rules.dead_after) is not none
        or not is_discredited(site, history, weather, sensor)
    }
  }

  claim if block.pole is some(pole) and is_discredited(site, history, weather, pole) {
    result.facts.above == history.read_by_hand(pole, weather.now, site.rules.dead_after)
      and (result.facts.above is not none or result.advice is not :safe | :can_stop)
  }

  now = weather.now
  spots = block.sensors.map(sensor => Spot.of(site, history, weather, sensor))
  above = if block.pole is some(pole) { air_above(site, history, weather, pole) } else { none }
  is_pole_dead = block.pole is not none and above is none
  is_stirred = block.sensors.any(sensor => weather.stirring.covers(sensor, now))
  facts = Facts {
    buds: spots.filter_map(spot => spot.temperature).min(),
    above,
    is_estimated: is_pole_dead or spots.any(spot => not spot.is_measured),
    due: first_to_reach(spots, block.tolerates + site.rules.margin, now),
    is_foreseeable: now >= weather.night.coldest()
      or (weather.cooling.overall is not none
        and not weather.cooling.is_doubtful
        and not is_stirred),
    is_morning: now >= weather.night.coldest(),
    fan: fan_state(history, weather, block),
  }

  limit_at = first_to_reach(spots, block.tolerates, now)
  Outlook { block, spots, facts, limit_at, advice: advise(facts, site.rules) }
}

fn first_to_reach(spots: [Spot], target: Degrees, now: Minute) -> Minute? {
  claim is_first_down_to(result, spots, target, now)

  spots.filter_map(spot => spot.reaches(target, now)).min()
}

// Whether `found` is the soonest that any spot reaches `target`, and none only if none does.
// `Spot.reaches` has its own claims, of which minute that is.
spec fn is_first_down_to(found: Minute?, spots: [Spot], target: Degrees, now: Minute) -> Bool {
  is_soonest = every spot in spots {
    if spot.reaches(target, now) is some(minute) { found is some(first) and first <= minute }
  }

  is_soonest and (found is none or any spot in spots { spot.reaches(target, now) == found })
}

fn fan_state(history: History, weather: Weather, block: Block) -> Fan {
  if block.minutes_to_fan is none { return :absent }
  runs = history.fan_runs(block.name, weather.night, weather.now)
  if runs.last() is some(run) and run.until is none { :running(run.from) } else { :idle }
}

// Returns how cold the block is expected to be at a later minute, or none if there's no fit.
pub fn Outlook.projected(self, minute: Minute) -> Degrees? {
  @spots
    .flat_map(spot => spot.headings)
    .filter_map(heading => if heading.curve is none { none } else { heading.at(minute) })
    .min()
}

// A fan is recommended exactly when it's standing still, trouble is foreseen, and the block's own
// pole is working and warm enough.
pub spec fn Outlook.keeps_fan_rule(self, site: Site, history: History, weather: Weather) -> Bool {
  (@advice is :start_fan)
    == (@block.minutes_to_fan is not none
      and @facts.fan is not :running(_)
      and @facts.due is not none
      and @block.pole is some(pole)
      and believed(site, history, weather, pole) is some(above)
      and @facts.buds is some(buds)
      and above - buds >= site.rules.min_inversion)
}

// A block is marked as estimated just when one of its sensors is dead, and then it isn't called
// safe, nor is its fan stopped or questioned.
pub spec fn Outlook.keeps_dead_sensor_rule(
  self,
  site: Site,
  history: History,
  weather: Weather,
) -> Bool {
  has_dead_pole = @block.pole is some(pole) and believed(site, history, weather, pole) is none
  has_dead_bud_sensor = any sensor in @block.sensors {
    known(site, history, weather, sensor) is none
  }

  @facts.is_estimated == (has_dead_pole or has_dead_bud_sensor)
    and not (@facts.is_estimated and @advice is :safe | :can_stop | :check_fan)
}

// What any sensor's place is known to be at. If it's stuck or its clock is ahead, its own number
// counts for nothing, and only a reading by hand does. `is_distrusted` has its own claim.
spec fn believed(site: Site, history: History, weather: Weather, sensor: Str) -> Temperature? {
  if is_distrusted(site, history, weather, sensor) {
    return (try history.by_hand.get(sensor)).at(weather.now, site.rules.dead_after)
  }

  history.measured(sensor, weather.now, site.rules.dead_after)
}

spec fn is_discredited(site: Site, history: History, weather: Weather, sensor: Str) -> Bool {
  stuck.has_held_one_number(
    history, sensor, weather.night.sunset, weather.now, site.rules.stuck_after,
  )
    or (history.logged.get(sensor) is some(series)
      and any reading in series.readings { 5 < reading.minute - weather.now <= 24 * 60 })
}

// The same for a bud sensor, which is also stuck if it ignores the cooling. `missed_fall` has its
// own claim, of what it measures.
spec fn known(site: Site, history: History, weather: Weather, sensor: Str) -> Temperature? {
  fall: Degrees = if site.unit is :celsius { 2.0 } else { 3.6 }
  if missed_fall(history, weather, sensor) is some(missed) and missed >= fall {
    return (try history.by_hand.get(sensor)).at(weather.now, site.rules.dead_after)
  }

  believed(site, history, weather, sensor)
}

// Whether the night's fit has fallen this far while the sensor has shown the number that it shows
// now. If its air is stirred now, and the cooling isn't over, the span ends at its last reading in
// still air.
spec fn is_steady_through(history: History, weather: Weather, sensor: Str, fall: Degrees) -> Bool {
  overall = weather.cooling.overall else return false
  numbers = history.logged_readings(sensor, weather.night.sunset, weather.now)
    .filter(reading => reading.temperature is not none)
  any first in 0..numbers.size {
    any last in first..numbers.size {
      starts_last_repeat(numbers, first)
        and not is_excused(weather, sensor, numbers[last])
        and every later in last + 1..numbers.size { is_excused(weather, sensor, numbers[later]) }
        and overall.fall(numbers[first].minute, numbers[last].minute) >= fall
    }
  }
}

// The same, but through to its last reading, with no excuse for a fan.
spec fn has_ignored_cooling(
  history: History,
  weather: Weather,
  sensor: Str,
  fall: Degrees,
) -> Bool {
  overall = weather.cooling.overall else return false
  numbers = history.logged_readings(sensor, weather.night.sunset, weather.now)
    .filter(reading => reading.temperature is not none)
  any first in 0..numbers.size {
    starts_last_repeat(numbers, first)
      and overall.fall(numbers[first].minute, numbers[numbers.size - 1].minute) >= fall
  }
}

spec fn starts_last_repeat(numbers: [Reading], first: Int) -> Bool {
  0 <= first < numbers.size
    and (first == 0 or numbers[first - 1].temperature != numbers[first].temperature)
    and every i in first..numbers.size { numbers[i].temperature == numbers[first].temperature }
}

spec fn is_excused(weather: Weather, sensor: Str, reading: Reading) -> Bool {
  weather.now < weather.night.coldest()
    and weather.stirring.covers(sensor, weather.now)
    and weather.stirring.covers(sensor, reading.minute)
}

// A spot is measured just when its temperature is known, and then it has just that. It's then
// projected down its own curve, from its logger's number if it works, whatever was read by hand.
spec fn Spot.is_spot_of(self, site: Site, history: History, weather: Weather, sensor: Str) -> Bool {
  shown = known(site, history, weather, sensor)
  logged = history.logged.get(sensor)?.at(weather.now, site.rules.dead_after)
  @sensor == sensor
    and @is_measured == (shown is not none)
    and if shown is some(number) {
      start = if is_bud_sensor_distrusted(site, history, weather, sensor) {
        number
      } else {
        logged else number
      }

      @temperature is some(taken) and taken == number and any heading in @headings {
        heading.temperature == start and identical(heading.curve, weather.cooling.curve(sensor))
      }
    }
}

// The buds are never shown warmer than a working sensor says, or called safe while one of them is
// within the margin. Unless they're marked as estimated, they're just what a sensor says.
pub spec fn Outlook.is_honest(self, site: Site, history: History, weather: Weather) -> Bool {
  is_covered = every sensor in @block.sensors {
    if known(site, history, weather, sensor) is some(shown) {
      @facts.buds is some(buds)
        and buds <= shown
        and (@advice is not :safe or shown > @block.tolerates + site.rules.margin)
    }
  }

  is_measured = any sensor in @block.sensors {
    known(site, history, weather, sensor) is some(shown)
      and @facts.buds is some(buds)
      and buds == shown
  }

  is_covered and (@facts.is_estimated or is_measured)
}
