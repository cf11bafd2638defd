// Learns which spots run colder than the rest, so that a dead sensor can be estimated from the
// ones that still work.
import ./evidence { Evidence, gather }
import ./history { History }
import ./night { Night }
import ./site { Site }
import ./stirring { Stirring, is_stirred }
import ./units { Degrees, Minute }

const nights_remembered = 7
const minutes_between_samples = 15

// Cold air takes a while after sunset to drain into the hollows.
const draining_minutes = 60

// The fit has settled once no offset moves this far, which is long before this many rounds.
const settled_degrees = 0.0001
const fitting_rounds = 30

// What the working, unstirred bud sensors showed at one minute. They go by their place in the
// evidence, since looking up names took most of a large site's time.
data Sample { temperatures: List<(Size, F64)>, weight: F64 }

// How much warmer than the average each bud sensor runs. A hollow's offset is negative.
pub type Hollows { offsets: Map<Text, F64> }

// The samples of the nights before this one, and the hollows as of those of tonight's samples that
// have been asked for.
pub type Lessons { night: Night, earlier: List<Sample>, learned: Map<Minute, Hollows> = Map() }

pub fn Lessons.before(site: Site, history: History, tonight: Night, now: Minute) -> Lessons {
  var earlier = List<Sample>(), night = tonight, recency = 1.0
  for _ in 0..nights_remembered {
    night = Night.containing(site, night.start - 1)
    recency /= 2.0
    evidence = gather(site, history, night, now)
    stirring = Stirring.of(site, history, night, now)
    earlier += collect_samples(evidence, stirring, night, night.sunrise, recency)
  }

  Lessons { night: tonight, earlier }
}

// Returns the hollows as they were known at a minute tonight. A sample only counts once its own
// minute is over, so that starting a fan can't take it back.
pub fn Lessons.hollows(
  edit self,
  evidence: Evidence,
  stirring: Stirring,
  minute: Minute,
) -> Hollows {
  since_first = minute - 1 - (@night.sunset + draining_minutes)
  last = min(minute - 1 - since_first.floor_mod(minutes_between_samples), @night.sunrise)
  if not @learned.has(last) {
    samples = collect_samples(evidence, stirring, @night, last, recency: 1.0) + @earlier
    @learned[last] = Hollows.fit(evidence.keys(), samples)
  }

  @learned[last]
}

// Fits each temperature as its sample's level plus its sensor's offset, by improving each in turn.
// A plain mean would take a night when the cold sensors were dead for a night of colder ridges.
fn Hollows.fit(sensors: [Text], samples: [Sample]) -> Hollows {
  var offsets = List.filled(sensors.size, 0.0), weights = List.filled(sensors.size, 0.0)
  for sample in samples {
    for (sensor, _) in sample.temperatures { weights[sensor] += sample.weight }
  }

  seen = List.filled_by(sensors.size, i => i).filter(sensor => weights[sensor] > 0.0)
  for _ in 0..fitting_rounds {
    var sums = List.filled(sensors.size, 0.0)
    for sample in samples {
      total = sample.temperatures.sum(((sensor, temperature)) => temperature - offsets[sensor])
      level = total / F64(sample.temperatures.size)
      for (sensor, temperature) in sample.temperatures {
        sums[sensor] += sample.weight * (temperature - level)
      }
    }

    var moved = 0.0
    for sensor in seen {
      offset = sums[sensor] / weights[sensor]
      moved = max(moved, (offset - offsets[sensor]).abs())
      offsets[sensor] = offset
    }

    if moved < settled_degrees { break }
  }

  average = offsets.sum() / F64(seen.size)
  Hollows { offsets: Map.of(seen, sensor => (sensors[sensor], offsets[sensor] - average)) }
}

fn collect_samples(
  evidence: Evidence,
  stirring: Stirring,
  night: Night,
  last: Minute,
  recency: F64,
) -> List<Sample> {
  var minutes = List<Minute>()
  for minute in night.sunset + draining_minutes..=last by minutes_between_samples {
    minutes.push(minute)
  }

  var shown = minutes.map(_ => List<(Size, F64)>())
  for number, sensor in evidence.keys() {
    // A sensor that may be stuck teaches nothing from the time that it began to repeat itself.
    testimony = evidence[sensor]
    (end, runs) = (testimony.repeating_since(last) else last + 1, stirring.runs_at(sensor))
    for i, minute in minutes {
      if minute >= end or is_stirred(runs, minute) { continue }
      if testimony.sample(minute) is some(temperature) { shown[i].push((number, F64(temperature))) }
    }
  }

  // Hollows only show on clear, calm nights, so a sample counts by how far its sensors differ.
  shown.filter(temperatures => temperatures.size >= 2).map(temperatures => {
    values = temperatures.map(((_, temperature)) => temperature).sorted()
    spread = values[values.size - 1] - values[0]
    Sample { temperatures, weight: recency * (spread + 0.1) }
  })
}

// Returns how much warmer than average a sensor runs, or none if it has never been seen beside
// another.
pub fn Hollows.offset(self, sensor: Str) -> Degrees? { to_degrees(try @offsets.get(sensor)) }

// Returns what each sensor would show now, going by the others, unless they're all silent,
// `distrusted` or stirred. One that has never been seen is taken for the coldest hollow.
pub fn Hollows.estimates(
  self,
  evidence: Evidence,
  stirring: Stirring,
  now: Minute,
  distrusted: Set<Text>,
) -> Map<Text, Degrees> {
  // Among those to go by, one that has no offset yet is taken to be average.
  levels = Map.of_pairs(evidence.filter_map((sensor, testimony) => {
    if distrusted.has(sensor) or stirring.covers(sensor, now) { return none }
    (Text(sensor), F64(try testimony.checked_sample(now)) - (@offsets.get(sensor) else 0.0))
  }))

  (total, coldest) = (levels.values().sum(), @offsets.values().min() else 0.0)
  Map.of_pairs(evidence.filter_map((sensor, _) => {
    (others, count) = if levels.get(sensor) is some(own) {
      (total - own, levels.size - 1)
    } else {
      (total, levels.size)
    }

    if count == 0 { return none }
    (Text(sensor), to_degrees(others / F64(count) + (@offsets.get(sensor) else coldest)))
  }))
}

fn to_degrees(value: F64) -> Degrees {
  Degrees.from_float(value, :half_up) else panic("a mean of real temperatures is finite")
}
