// Works out where a dead bud sensor is heading. The fit moves on without it, and a fan takes away
// the sensors that it's judged by, so its estimate also keeps to what the board projected at
// earlier minutes. Those are worked out afresh from the logs, so that a restart shows the same.
import ./cooling { Cooling }
import ./evidence { Evidence, Testimony }
import ./heading { Heading }
import ./history { FanRun, History }
import ./hollows { Lessons }
import ./site { Site }
import ./stirring { Stirring, settled_at }
import ./trust { fit_weather }
import ./units { Minute }
import ./weather { Weather }

// The sensors whose estimates keep to each minute.
type Bounds = Map<Minute, Set<Text>>

// Returns the headings of each sensor that's dead and has no stand-in.
pub fn of_missing(
  site: Site,
  history: History,
  evidence: Evidence,
  edit lessons: Lessons,
  present: Weather,
) -> Map<Text, List<Heading>> {
  (now, night) = (present.now, present.night)
  missing = evidence.keys().filter(sensor => evidence[sensor].is_missing(now))
  var estimates = Map.of(missing, sensor => (sensor, List<Heading>()))
  if missing.is_empty() { return estimates }

  for minute, sensors in last_changes(evidence, missing, present) {
    then = fit_weather(site, history, evidence, present.stirring, night, minute)
    for sensor in sensors { estimates[sensor] += carried(evidence[sensor], then, sensor) }
  }

  var bounds = fan_starts(site, history, evidence, Set.of(missing), present)
  bounds[now] = Set.of(missing)
  for minute, sensors in bounds {
    stirring = present.stirring.before(minute)
    then = fit_weather(site, history, evidence, stirring, night, minute)
    suggestions = lessons.hollows(evidence, stirring, minute)
      .estimates(evidence, stirring, minute, then.distrusted)
    for sensor in sensors {
      estimates[sensor] += carried(evidence[sensor], then, sensor)
      temperature = suggestions.get(sensor) else continue
      curve = then.cooling.curve(sensor) else present.cooling.curve(sensor)
      estimates[sensor].push(Heading { temperature, as_of: minute, curve })
    }
  }

  for _, edit headings in estimates { headings = coldest_from(now, headings) }
  estimates
}

// Returns a heading for each dead sensor that goes on from a reading by hand. A few readings say
// little of how fast it's cooling, so it takes the steepest curve that it had at any sighting.
pub fn from_stand_ins(
  site: Site,
  history: History,
  gathered: Evidence,
  evidence: Evidence,
  present: Weather,
) -> Map<Text, Heading> {
  now = present.now
  if now > present.night.coldest() { return Map() }
  stand_ins = Map.of_pairs(evidence.filter_map((sensor, testimony) => {
    (Text(sensor), try testimony.current_stand_in(now))
  }))

  var headings = Map<Text, Heading>()
  for minute, sensors in sightings(evidence, stand_ins.keys(), now) {
    for cooling in fits_shown(site, history, gathered, present, minute) {
      for sensor in sensors {
        curve = cooling.curve(sensor) else continue
        heading = Heading.of(stand_ins[sensor], curve)
        edit kept = headings.get_or_insert(sensor, heading)
        if steepness(heading) > steepness(kept) { kept = heading }
      }
    }
  }

  headings
}

fn sightings(evidence: Evidence, sensors: [Text], now: Minute) -> Bounds {
  var bounds = Bounds()
  for sensor in sensors {
    for minute in evidence[sensor].sightings(now) {
      bounds.get_or_insert(minute, Set()).add(sensor)
    }
  }

  bounds
}

// Returns the fit that the board had at an earlier minute, both before and after any fan was
// started in it.
fn fits_shown(
  site: Site,
  history: History,
  gathered: Evidence,
  present: Weather,
  minute: Minute,
) -> List<Cooling> {
  night = present.night
  known = Map.of(gathered.keys(), sensor => (sensor, gathered[sensor].as_known_at(minute)))
  var stirrings: List<Stirring> = [present.stirring.before(minute)]
  stirrings.push_unique(present.stirring.before(minute + 1))
  stirrings.map(stirring => fit_weather(site, history, known, stirring, night, minute).cooling)
}

// A sensor keeps to where it was heading at its last change until the cooling ends, or until it's
// read by hand.
fn last_changes(evidence: Evidence, missing: [Text], present: Weather) -> Bounds {
  var bounds = Bounds()
  if present.now > present.night.coldest() { return bounds }
  for sensor in missing {
    read_at = evidence[sensor].last_stand_in(present.now)?.minute else Int.min_value()
    for news in evidence[sensor].last_news(present.now) {
      if news.minute > read_at { bounds.get_or_insert(news.minute, Set()).add(sensor) }
    }
  }

  bounds
}

// It also keeps to each start of another block's fan since it was last known. The minute before
// counts too, since the fan may have warmed a reading in its first.
fn fan_starts(
  site: Site,
  history: History,
  evidence: Evidence,
  missing: Set<Text>,
  present: Weather,
) -> Bounds {
  blocks = site.blocks()
  runs = blocks.map(block => history.fan_runs(block.name, present.night, present.now))
  var bounds = Bounds()
  for own, block in blocks {
    for sensor in block.sensors.filter(sensor => missing.has(sensor)) {
      known_at = evidence[sensor].last_known(present.now)?.minute else Int.min_value()
      for other in 0..blocks.size {
        for run in runs[other].filter(run => other != own and is_binding(run, runs[own], present)) {
          for minute in max(run.from - 1, known_at)..=run.from {
            bounds.get_or_insert(minute, Set()).add(sensor)
          }
        }
      }
    }
  }

  bounds
}

// A run in the dark binds until the cooling ends, and any run until its air has settled. But in the
// morning, that mustn't send the adviser back to a block whose `own` fan has seen the night out.
fn is_binding(run: FanRun, own: [FanRun], present: Weather) -> Bool {
  (now, night) = (present.now, present.night)
  if now <= night.coldest() { return settled_at(run, now) > min(now, night.sunset) }
  settled_at(run, now) > now and own.all(mine => (mine.until else now) <= night.coldest())
}

// Carries the last news of a sensor down the curve, which says nothing about the morning.
fn carried(testimony: Testimony, weather: Weather, sensor: Str) -> List<Heading> {
  if weather.now > weather.night.coldest() { return [] }
  curve = weather.cooling.curve(sensor) else return []
  testimony.last_news(weather.now).map(news => Heading.of(news, curve))
}

// Begins each heading now, at the tenths that the board would show. It drops those that are no
// colder and no steeper than another.
fn coldest_from(now: Minute, headings: [Heading]) -> List<Heading> {
  var kept = List<Heading>()
  begun = headings.map(heading => Heading { ..heading, temperature: heading.at(now), as_of: now })
  for heading in begun.sorted_by(heading => (heading.temperature, -steepness(heading))) {
    if kept.last() is some(colder) and steepness(colder) >= steepness(heading) { continue }
    kept.push(heading)
  }

  kept
}

// Any curve is better than none.
fn steepness(heading: Heading) -> F64 { heading.curve?.rate else -1.0 }
