// What has been worked out for the whole site at one minute.
import ./estimates
import ./evidence { gather }
import ./history { History }
import ./hollows { Lessons }
import ./night { Night }
import ./past { Past }
import ./site { Site }
import ./spot { Spot }
import ./stirring { Stirring }
import ./trust
import ./units { Minute }
import ./weather { Weather }

// It has a spot for each bud sensor.
pub data Survey { weather: Weather, spots: Map<Text, Spot> }

pub fn Survey.of(site: Site, history: History, now: Minute) -> Survey {
  claim result.weather.now == now and result.weather.night == Night.containing(site, now)
  claim result.weather.night.start <= now < result.weather.night.end()
  claim if result.weather.cooling.overall is some(curve) { curve.night == result.weather.night }
  claim result.is_of(site, history)

  night = Night.containing(site, now)
  stirring = Stirring.of(site, history, night, now)
  gathered = gather(site, history, night, now)
  weather = trust.fit_weather(site, history, gathered, stirring, night, now)
  evidence = trust.judged(gathered, weather)

  var lessons = Lessons.before(site, history, night, now)
  hollows = lessons.hollows(evidence, stirring, now)
  var past = Past.new(site, history, weather, gathered, evidence, lessons)
  estimated = estimates.of_dead_sensors(site, history, evidence, weather, edit past)
  spots = Map.of(evidence.keys(), sensor => {
    headings = estimated.get(sensor) else []
    (sensor, Spot.of(sensor, evidence[sensor], weather, headings, hollows.offset(sensor)))
  })

  Survey { weather, spots }
}

pub spec fn Survey.is_of(self, site: Site, history: History) -> Bool {
  every sensor, spot in @spots { spot.is_spot_of(site, history, @weather, sensor) }
}
