// Works out where a dead bud sensor is heading. The fit moves on without it, so its estimate also
// keeps to what the board projected at earlier minutes. Those are worked out afresh from the logs,
// so that a restart shows the same.
import ./evidence { Evidence, Testimony }
import ./heading { Heading }
import ./history { History }
import ./outlook { Weather }
import ./site { Site }
import ./units { Minute }

// Returns the headings of each sensor that's dead and has no stand-in.
pub fn of_missing(
  site: Site,
  history: History,
  evidence: Evidence,
  present: Weather,
) -> Map<Text, List<Heading>> {
  var estimates = Map<Text, List<Heading>>(), earlier = Map<Minute, Weather>()
  now = present.now
  for sensor, testimony in evidence {
    if not testimony.is_missing(now) { continue }
    var headings = suggested(evidence, present, sensor)

    // The curve says nothing about the morning.
    if now <= present.night.coldest() {
      headings += carried(testimony, present, sensor)

      // A reading by hand ends what the sensor was heading for.
      read_at = testimony.last_stand_in(now)?.minute else Int.min_value()
      for news in testimony.last_news(now).filter(news => news.minute > read_at) {
        then = earlier.get_or_insert_by(news.minute, () => {
          Weather.fit(
            site, history, evidence, present.stirring, present.hollows, present.night, news.minute,
          )
        })

        headings += carried(testimony, then, sensor)
      }
    }

    // The curves begin now, at the tenths that the board would show.
    estimates[sensor] =
      headings.map(heading => Heading { ..heading, temperature: heading.at(now), as_of: now })
  }

  estimates
}

// What the other sensors suggest.
fn suggested(evidence: Evidence, weather: Weather, sensor: Str) -> List<Heading> {
  temperature = weather.hollows.estimate(
    evidence, weather.stirring, sensor, weather.now, weather.distrusted,
  ) else return []
  [Heading { temperature, as_of: weather.now, curve: weather.cooling.curve(sensor) }]
}

// Carries the last news of a sensor down the curve.
fn carried(testimony: Testimony, weather: Weather, sensor: Str) -> List<Heading> {
  curve = weather.cooling.curve(sensor) else return []
  testimony.last_news(weather.now).map(news => Heading.of(news, curve))
}
