// Learns which spots run colder than the rest, so that a dead sensor can be estimated from the
// ones that still work.
import ./evidence { Evidence, gather }
import ./history { History }
import ./night { Night }
import ./site { Site }
import ./stirring { Stirring }
import ./units { Degrees, Minute, Temperature }

const nights_remembered = 7
const minutes_between_samples = 15

// Cold air takes a while after sunset to drain into the hollows.
const draining_minutes = 60

// The fit has settled long before this many rounds.
const fitting_rounds = 30

// What the working, unstirred bud sensors showed at one minute.
data Sample { temperatures: List<(Text, F64)>, weight: F64 }

// How much warmer than the average each bud sensor runs. A hollow's offset is negative.
pub type Hollows { offsets: Map<Text, F64> }

// Fits each temperature as its sample's level plus its sensor's offset, by improving each in turn.
// A plain mean would take a night when the cold sensors were dead for a night of colder ridges.
pub fn Hollows.learn(site: Site, history: History, now: Minute) -> Hollows {
  samples = collect_samples(site, history, now)

  // The rounds go by number, since looking up names took most of a large site's time.
  var numbers = Map<Text, Size>()
  numbered = samples.map(sample => sample.temperatures.map(((sensor, temperature)) => {
    next = numbers.size
    (numbers.get_or_insert(sensor, next), temperature)
  }))

  var offsets = List.filled(numbers.size, 0.0)
  for _ in 0..fitting_rounds {
    var sums = List.filled(numbers.size, 0.0), weights = List.filled(numbers.size, 0.0)
    for i, sample in samples {
      total = numbered[i].sum(((sensor, temperature)) => temperature - offsets[sensor])
      level = total / F64(numbered[i].size)
      for (sensor, temperature) in numbered[i] {
        sums[sensor] += sample.weight * (temperature - level)
        weights[sensor] += sample.weight
      }
    }

    for sensor, sum in sums { offsets[sensor] = sum / weights[sensor] }
  }

  average = offsets.sum() / F64(offsets.size)
  Hollows {
    offsets: Map.of_pairs(numbers.map((name, sensor) => (name, offsets[sensor] - average))),
  }
}

fn collect_samples(site: Site, history: History, now: Minute) -> List<Sample> {
  sensors = site.bud_sensors().keys()
  var samples = List<Sample>(), night = Night.containing(site, now), recency = 1.0
  for _ in 0..=nights_remembered {
    evidence = gather(site, history, night, now)
    stirring = Stirring.of(site, history, night, now)
    (first, last) = (night.sunset + draining_minutes, min(night.sunrise, now))

    // A sensor that may be stuck teaches nothing from the time that it began to repeat itself.
    ends = sensors.map(sensor => (sensor, evidence[sensor].repeating_since(last)))
    for minute in first..=last by minutes_between_samples {
      changing = ends.filter(((_, since)) => minute < (since else last + 1)).map(end => end.0)
      temperatures =
        unstirred(stirring, changing, minute, sensor => evidence[sensor].measured(minute))
      if temperatures.size < 2 { continue }

      // Hollows only show on clear, calm nights, so a sample counts by how far its sensors differ.
      values = temperatures.map(((_, temperature)) => temperature).sorted()
      spread = values[values.size - 1] - values[0]
      samples.push(Sample { temperatures, weight: recency * (spread + 0.1) })
    }

    night = Night.containing(site, night.start - 1)
    recency /= 2.0
  }

  samples
}

fn unstirred(
  stirring: Stirring,
  sensors: [Text],
  minute: Minute,
  shown: fn(Str) -> Temperature?,
) -> List<(Text, F64)> {
  sensors.filter_map(sensor => {
    if stirring.covers(sensor, minute) { return none }
    (sensor, F64(try shown(sensor)))
  })
}

// A sensor that has no offset yet is taken to be average.
fn mean_level(offsets: Map<Text, F64>, temperatures: [(Text, F64)]) -> F64 {
  total = temperatures.sum(((sensor, temperature)) => temperature - (offsets.get(sensor) else 0.0))
  total / F64(temperatures.size)
}

// Returns how much warmer than average a sensor runs, or none if it has never been seen beside
// another.
pub fn Hollows.offset(self, sensor: Str) -> Degrees? { to_degrees(try @offsets.get(sensor)) }

// Returns what a sensor would show now, going by the others, or none if they're all silent,
// `distrusted` or stirred. One that has never been seen is taken for the coldest hollow.
pub fn Hollows.estimate(
  self,
  evidence: Evidence,
  stirring: Stirring,
  sensor: Str,
  now: Minute,
  distrusted: Set<Text>,
) -> Degrees? {
  sensors = evidence.keys().filter(other => other != sensor and not distrusted.has(other))
  others = unstirred(stirring, sensors, now, other => evidence[other].coldest(now))
  if others.is_empty() { return none }

  offset = @offsets.get(sensor) else @offsets.values().min() else 0.0
  to_degrees(mean_level(@offsets, others) + offset)
}

fn to_degrees(value: F64) -> Degrees {
  Degrees.from_float(value, :half_up) else panic("a mean of real temperatures is finite")
}
