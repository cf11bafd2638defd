// The place of one bud sensor. Each is projected by itself, so that when the coldest one dies, its
// block doesn't seem to warm up.
import ./heading { Heading }
import ./history { History }
import ./site { Site }
import ./survey { Survey }
import ./trust { has_missed_cooling, is_discredited, known }
import ./units { Degrees, Minute }
import ./weather { Weather }

pub data Spot {
  sensor: Text,
  is_measured: Bool,
  temperature: Degrees?,
  headings: List<Heading>,
  // How much warmer than the average it runs, if that has been learned.
  offset: Degrees?,
}

// It's projected from each reading that stands, and by its estimates if it's dead.
pub fn Spot.of(site: Site, history: History, survey: Survey, sensor: Str) -> Spot {
  claim result.is_spot_of(site, history, survey.weather, sensor)

  (now, curve) = (survey.weather.now, survey.weather.cooling.curve(sensor))
  testimony = trust.testimony_of(site, history, survey.weather, sensor)
  var headings = testimony.standing(now).map(reading => Heading.of(reading, curve))
  if survey.estimates.get(sensor) is some(estimates) { headings.extend(estimates) }
  shown = testimony.shown(now)
  Spot {
    sensor,
    is_measured: shown is not none,
    temperature: if shown is some(number) {
      number
    } else {
      headings.map(heading => heading.at(now)).min()
    },
    headings,
    offset: survey.hollows.offset(sensor),
  }
}

pub fn Spot.reaches(self, target: Degrees, now: Minute) -> Minute? {
  claim if result is some(first) { first >= now and @is_down_to(target, now, first) }
  claim every minute: Minute {
    if @is_down_to(target, now, minute) { result is some(first) and first <= minute }
  }

  if @temperature is some(temperature) and temperature <= target { return now }
  @headings.filter_map(heading => heading.reaches(target, now)).min()
}

spec fn Spot.is_down_to(self, target: Degrees, now: Minute, minute: Minute) -> Bool {
  (minute == now and @temperature is some(temperature) and temperature <= target)
    or any heading in @headings { heading.is_down_to(target, now, minute) }
}

// A spot is measured just when its temperature is known, and then it has just that. It's then
// projected down its own curve, from its logger's number if it works, whatever was read by hand.
pub spec fn Spot.is_spot_of(
  self,
  site: Site,
  history: History,
  weather: Weather,
  sensor: Str,
) -> Bool {
  shown = known(site, history, weather, sensor)
  logged = history.logged.get(sensor)?.at(weather.now, site.rules.dead_after)
  is_distrusted = is_discredited(site, history, weather, sensor)
    or has_missed_cooling(site, history, weather, sensor)
  @sensor == sensor
    and @is_measured == (shown is not none)
    and if shown is some(number) {
      start = if is_distrusted { number } else { logged else number }
      @temperature is some(taken) and taken == number and any heading in @headings {
        heading.temperature == start and identical(heading.curve, weather.cooling.curve(sensor))
      }
    }
}
