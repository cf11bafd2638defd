// Works out where a dead bud sensor is heading. The fit moves on without it, and a fan takes away
// the sensors that it's judged by, so it also keeps to what was projected at earlier minutes.
import ./evidence { Evidence, Testimony }
import ./heading { Heading }
import ./history { FanRun, History }
import ./past { Look, Past }
import ./site { Block, Site }
import ./stirring { settled_at }
import ./units { Minute }
import ./weather { Weather }

// Returns the headings of each dead sensor.
pub fn of_dead_sensors(
  site: Site,
  history: History,
  evidence: Evidence,
  present: Weather,
  edit past: Past,
) -> Map<Text, List<Heading>> {
  now = present.now
  dead = evidence.keys().filter(sensor => evidence[sensor].is_dead(now))
  if dead.is_empty() { return Map() }

  fans = site.blocks().map(block => (block, history.fan_runs(block.name, present.night, now)))
  Map.of(dead, sensor => {
    testimony = evidence[sensor]
    var headings = List<Heading>()
    if not testimony.has_stand_in(now) {
      headings = from_last_news(sensor, testimony, present, edit past)
      for minute in fan_minutes(sensor, testimony, fans, present) + [now] {
        headings += estimated_at(minute, sensor, testimony, present, edit past)
      }

      headings = coldest_from(now, headings)
    }

    if from_stand_in(sensor, testimony, present, edit past) is some(heading) {
      headings.push(heading)
    }

    (sensor, headings)
  })
}

// A sensor keeps to where it was heading at its last news until the cooling ends, or until it's
// read by hand.
fn from_last_news(
  sensor: Str,
  testimony: Testimony,
  present: Weather,
  edit past: Past,
) -> List<Heading> {
  if present.now > present.night.coldest() { return [] }
  read_at = testimony.last_stand_in(present.now)?.minute else Int.min_value()
  minutes = Set.of(testimony.last_news(present.now).map(news => news.minute))
  minutes.keys()
    .filter(minute => minute > read_at)
    .flat_map(minute => carried(Look { minute }, sensor, testimony, present, edit past))
}

// Returns its estimate at a minute, before any fan was started in it: where it was heading, and
// what the other sensors suggested.
fn estimated_at(
  minute: Minute,
  sensor: Str,
  testimony: Testimony,
  present: Weather,
  edit past: Past,
) -> List<Heading> {
  look = Look { minute, is_before_fans: true }
  var headings = carried(look, sensor, testimony, present, edit past)
  if past.suggestion(minute, sensor) is some(temperature) {
    curve = past.curve(look, sensor) else present.cooling.curve(sensor)
    headings.push(Heading { temperature, as_of: minute, curve })
  }

  headings
}

// Carries the news that there was of a sensor down its curve, which says nothing about the morning.
fn carried(
  look: Look,
  sensor: Str,
  testimony: Testimony,
  present: Weather,
  edit past: Past,
) -> List<Heading> {
  if look.minute > present.night.coldest() { return [] }
  curve = past.curve(look, sensor) else return []
  testimony.last_news(look.minute).map(news => Heading.of(news, curve))
}

// It also keeps to each start of another block's fan since it was last known. The minute before
// counts too, since the fan may have warmed a reading in its first.
fn fan_minutes(
  sensor: Str,
  testimony: Testimony,
  fans: [(Block, List<FanRun>)],
  present: Weather,
) -> List<Minute> {
  known_at = testimony.last_known(present.now)?.minute else Int.min_value()
  var minutes = Set<Minute>()
  for own, (block, own_runs) in fans {
    if not block.sensors.any(name => name == sensor) { continue }
    for other, (_, runs) in fans {
      for run in runs.filter(run => other != own and is_binding(run, own_runs, present)) {
        for minute in max(run.from - 1, known_at)..=run.from { minutes.add(minute) }
      }
    }
  }

  minutes.keys()
}

// A run in the dark binds until the cooling ends, and any run until its air has settled. But in the
// morning, that mustn't send the adviser back to a block whose `own` fan has seen the night out.
fn is_binding(run: FanRun, own: [FanRun], present: Weather) -> Bool {
  (now, night) = (present.now, present.night)
  if now <= night.coldest() { return settled_at(run, now) > min(now, night.sunset) }
  settled_at(run, now) > now and own.all(mine => (mine.until else now) <= night.coldest())
}

// Returns its heading from the reading by hand that it goes on from, if there is one. A few
// readings say little of how fast it's cooling, so it takes the steepest curve that the board
// showed for it at any sighting.
fn from_stand_in(sensor: Str, testimony: Testimony, present: Weather, edit past: Past) -> Heading? {
  if present.now > present.night.coldest() { return none }
  stand_in = try testimony.current_stand_in(present.now)
  curves = testimony.sightings(present.now).flat_map(minute => {
    [true, false].filter_map(is_before_fans => {
      past.curve(Look { minute, is_before_fans, has_hindsight: false }, sensor)
    })
  })

  Heading.of(stand_in, try curves.max_by(curve => curve.rate))
}

// Begins each heading now, at the tenths that the board would show. It drops those that are no
// colder and no steeper than another.
fn coldest_from(now: Minute, headings: [Heading]) -> List<Heading> {
  var kept = List<Heading>()
  begun = headings.map(heading => Heading { ..heading, temperature: heading.at(now), as_of: now })
  for heading in begun.sorted_by(heading => (heading.temperature, -steepness(heading))) {
    if kept.last() is some(colder) and steepness(colder) >= steepness(heading) { continue }
    kept.push(heading)
  }

  kept
}

// Any curve is better than none.
fn steepness(heading: Heading) -> F64 { heading.curve?.rate else -1.0 }
