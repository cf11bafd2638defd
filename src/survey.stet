// What has been worked out for the whole site at one minute.
import ./estimates
import ./evidence { gather }
import ./heading { Heading }
import ./history { History }
import ./hollows { Hollows, Lessons }
import ./night { Night }
import ./past { Past }
import ./site { Site }
import ./stirring { Stirring }
import ./trust
import ./units { Minute }
import ./weather { Weather }

pub data Survey {
  weather: Weather,
  hollows: Hollows,
  // The headings of each dead bud sensor.
  estimates: Map<Text, List<Heading>>,
}

pub fn Survey.of(site: Site, history: History, now: Minute) -> Survey {
  claim result.weather.now == now and result.weather.night == Night.containing(site, now)
  claim result.weather.night.start <= now < result.weather.night.end()
  claim if result.weather.cooling.overall is some(curve) { curve.night == result.weather.night }

  night = Night.containing(site, now)
  stirring = Stirring.of(site, history, night, now)
  gathered = gather(site, history, night, now)
  weather = trust.fit_weather(site, history, gathered, stirring, night, now)
  evidence = trust.judged(gathered, weather)

  var lessons = Lessons.before(site, history, night, now)
  hollows = lessons.hollows(evidence, stirring, now)
  var past = Past.new(site, history, weather, gathered, evidence, lessons)
  Survey {
    weather,
    hollows,
    estimates: estimates.of_dead_sensors(site, history, evidence, weather, edit past),
  }
}
