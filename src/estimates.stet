// Works out where a dead bud sensor is heading.
import ./evidence { Evidence }
import ./heading { Heading }
import ./outlook { Weather }

// Takes the colder of what the other sensors suggest and where this one was heading.
pub fn estimate(
  evidence: Evidence,
  weather: Weather,
  sensor: Str,
  distrusted: Set<Text>,
) -> Heading? {
  (now, curve) = (weather.now, weather.cooling.curve(sensor))
  suggested = weather.hollows.estimate(evidence, weather.stirring, sensor, now, distrusted)
  var guesses = [suggested].filter_map(guess => guess)

  // The curve says nothing about the morning.
  if curve is not none and now <= weather.night.coldest() {
    guesses += evidence[sensor].last_news(now).map(news => Heading.of(news, curve).at(now))
  }

  Heading { temperature: try guesses.min(), as_of: now, curve }
}
