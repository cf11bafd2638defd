// Fits the night's cooling. Under a clear sky, the air at the ground falls by the square root of
// the time since sunset (Brunt, 1932), so a fit is a straight line against that root.
import ./evidence { Evidence, Testimony }
import ./fans { FanRun }
import ./night { Night }
import ./series { Measurement }
import ./stirring { Stirring, is_stirred }
import ./units { Degrees, Minute }

// Fewer readings than this, or a shorter span of them, would fit the noise.
const min_readings = 3
const min_span_minutes = 30

// The span of a sensor's own fit, which is what notices a sky that clears or a breeze that drops.
const recent_minutes = 90

// `rate` is in degrees for each root of a minute. It's never negative, since warming in the dark
// can't be counted on.
pub data Curve { night: Night, rate: F64 }

// Returns how far the air falls between two minutes.
pub fn Curve.fall(self, from: Minute, to: Minute) -> Degrees {
  fall = @rate * (progress(@night, to) - progress(@night, from))
  Degrees.from_float(fall, :half_up) else panic("a fit of real temperatures is finite")
}

// Returns the first minute from `now` on when air that was at `temperature` at the minute `as_of`
// will be down to `target`, or none if the cooling ends first.
pub fn Curve.reaches(
  self,
  target: Degrees,
  temperature: Degrees,
  as_of: Minute,
  now: Minute,
) -> Minute? {
  claim if result is some(first) { @is_down_to(target, temperature, as_of, now, first) }
  claim every minute: Minute {
    if @is_down_to(target, temperature, as_of, now, minute) {
      result is some(first) and first <= minute
    }
  }

  for minute in now..=max(now, @night.coldest()) {
    if temperature - @fall(as_of, minute) <= target { return minute }
  }

  none
}

// Whether that air is projected to be at or under `target` at this minute, which is now, or later
// and before the cooling is over.
pub spec fn Curve.is_down_to(
  self,
  target: Degrees,
  temperature: Degrees,
  as_of: Minute,
  now: Minute,
  minute: Minute,
) -> Bool {
  (minute == now or now < minute <= @night.coldest())
    and temperature - @fall(as_of, minute) <= target
}

// The curve is flat before sunset and after the coldest time.
fn progress(night: Night, minute: Minute) -> F64 {
  F64(max(min(minute, night.coldest()) - night.sunset, 0)).sqrt()
}

pub type Cooling {
  // The fit of all the bud sensors since sunset, or none if there's too little to go by.
  pub readonly overall: Curve?,
  recent_rates: Map<Text, F64>,
  // Whether there's a fit only thanks to sensors that are distrusted.
  pub readonly rests_on_distrusted: Bool = false,
}

// It leaves out what the `distrusted` sensors have logged since they went wrong.
pub fn Cooling.fit(
  evidence: Evidence,
  stirring: Stirring,
  night: Night,
  now: Minute,
  distrusted: Set<Text> = Set(),
) -> Cooling {
  claim if result.overall is some(curve) { curve.night == night }

  through = min(now, night.coldest())
  recently = max(night.sunset, through - recent_minutes)
  var trends = List<Trend>(), trends_with_repeats = List<Trend>(), recent_rates = Map<Text, F64>()
  for sensor, testimony in evidence {
    runs = stirring.runs_at(sensor)
    is_distrusted = distrusted.has(sensor)
    readings = if is_distrusted {
      testimony.marked_wrong(now).sound_readings(through)
    } else {
      testimony.readings(through)
    }

    whole = Trend.of(readings, runs, night)
    if whole is some(trend) { trends_with_repeats.push(trend) }
    fitted = if not is_distrusted and unfitted_from(testimony, night, through) is some(minute) {
      Trend.of(testimony.readings(through, logged_through: minute - 1), runs, night)
    } else {
      whole
    }

    if fitted is some(trend) { trends.push(trend) }

    // Each check is tried by itself, so that it can't flatten what another has made steep.
    recent = readings.filter(reading => reading.minute >= recently)
    checked = testimony.cold_checks(recently, through)
      .map(check => (recent + [check]).sorted_by(reading => reading.minute))
    fits = (checked + [recent]).filter_map(tried => Trend.of(tried, runs, night))
    if fits.map(trend => rate_of([trend])).max() is some(rate) { recent_rates[sensor] = rate }
  }

  // If there's nothing to go by except repeats, the night is taken to be a steady one.
  if trends.is_empty() { trends = trends_with_repeats }
  if trends.is_empty() { return Cooling { overall: none, recent_rates } }
  Cooling { overall: Curve { night, rate: max(rate_of(trends), 0.0) }, recent_rates }
}

// Takes the steeper of each rate here and in `sound`, the fit without the distrusted sensors. So
// those can make the night look colder, and carry an estimate on, but can't make it look milder.
pub fn Cooling.check_against(edit self, sound: Cooling) {
  claim @overall?.night == (old @overall)?.night

  @rests_on_distrusted = @overall is not none and sound.overall is none
  if edit @overall is some(curve) and sound.overall is some(other) {
    curve.rate = max(curve.rate, other.rate)
  }

  for sensor, rate in sound.recent_rates {
    edit kept = @recent_rates.get_or_insert(sensor, rate)
    kept = max(kept, rate)
  }
}

// A sensor is projected by the steeper of the night's fit and its own recent one. A lull in the
// cooling may end at any time, so it isn't trusted.
pub fn Cooling.curve(self, sensor: Str) -> Curve? {
  claim result?.night == @overall?.night

  overall = try @overall
  recent = @recent_rates.get(sensor) else return overall
  Curve { ..overall, rate: max(overall.rate, recent) }
}

// A stuck sensor would flatten the fit that's to find it out, so the fit leaves out a number that's
// still being repeated. But a sensor that moves in half or whole degrees repeats itself whenever
// the cooling stops, and the fit has to see that.
fn unfitted_from(testimony: Testimony, night: Night, through: Minute) -> Minute? {
  since = try testimony.repeating_since(through)
  numbers =
    testimony.logged.between(night.sunset, through).filter_map(reading => reading.temperature)
  is_coarse = numbers.all(number => number.units % 5 == 0) and numbers.min() != numbers.max()
  if is_coarse { none } else { since }
}

// The least-squares sums of one sensor's unstirred readings, against the curve's progress.
data Trend { covariance: F64, variance: F64 }

fn Trend.of(readings: [Measurement], runs: [FanRun], night: Night) -> Trend? {
  points = readings.filter_map(reading => {
    if is_stirred(runs, reading.minute) { return none }
    (reading.minute, F64(reading.temperature))
  })

  if points.size < min_readings { return none }
  if points[points.size - 1].0 - points[0].0 < min_span_minutes { return none }

  mean_progress = mean(points.map(((minute, _)) => progress(night, minute)))
  var covariance = 0.0, variance = 0.0
  for (minute, temperature) in points {
    distance = progress(night, minute) - mean_progress
    covariance += distance * temperature
    variance += distance * distance
  }

  Trend { covariance, variance }
}

// Returns the one rate that best fits all of these sensors, each at its own level. In a mean of
// their rates, half an hour's noise from one would count as much as a whole night from another.
fn rate_of(trends: [Trend]) -> F64 {
  -trends.sum(trend => trend.covariance) / trends.sum(trend => trend.variance)
}

fn mean(values: [F64]) -> F64 { values.sum() / F64(values.size) }
