import ./entry { Entry }
import ./evidence { gather }
import ./fixtures/nights {
  clear_night, clock, fan_switch, history_of, northern_night, reading, rounded,
}
import ./fixtures/sites { small_site }

fn fit_at(now: Minute, entries: [Entry]) -> Cooling {
  (site, history, night) = (small_site(), history_of(entries), northern_night())
  Cooling.fit(gather(site, history, night, now), Stirring.of(site, history, night, now), night, now)
}

fn Cooling.has_rate(self, sensor: Str, rate: F64) -> Bool {
  @curve(sensor) is some(curve) and (curve.rate - rate).abs() < 0.03
}

test "a textbook night gives back its rate" {
  now = clock(each("20:00", "23:00", "04:00"))
  expect fit_at(now, clear_night("h1", 8.0, 0.4, now)).has_rate("h1", 0.4)
}

test "there's no fit until half an hour after sunset" {
  sunset = northern_night().sunset
  entries = clear_night("h1", 8.0, 0.4, clock("04:00"))
  expect fit_at(sunset - 60, entries).overall is none
  expect fit_at(sunset + 29, entries).overall is none
  expect fit_at(sunset + 30, entries).overall is not none
}

test "a sensor follows the night's fit unless its own is steeper" {
  now = clock("23:00")
  cooling = fit_at(now, clear_night("h1", 8.0, 0.6, now) + clear_night("b1", 8.0, 0.2, now))
  expect cooling.has_rate("h1", 0.6) and cooling.has_rate("b1", 0.4) and cooling.has_rate("r1", 0.4)
}

test "a sky that clears late steepens the curve" {
  now = clock("01:00")
  cloudy = clear_night("h1", 5.0, 0.0, clock("23:25"))
  cleared = clear_night("h1", 5.0 + 17.0, 1.0, now).filter(entry => entry.minute > clock("23:25"))
  expect fit_at(now, cloudy + cleared).has_rate("h1", 1.0)
}

test "a warming night is projected as flat" {
  now = clock("23:00")
  expect fit_at(now, clear_night("h1", 1.0, -0.3, now)).has_rate("h1", 0.0)
}

test "the warmth from a fan, and its settling, aren't fitted" {
  stirred = [
    fan_switch("Hollow", clock("23:00"), true),
    reading("h1", clock("23:20"), 9.0),
    fan_switch("Hollow", clock("23:30"), false),
    reading("h1", clock("23:59"), 9.0),
  ]

  entries = clear_night("h1", 8.0, 0.4, clock("22:59")) + stirred
  expect fit_at(clock("23:59"), entries).has_rate("h1", 0.4)
}

test "a curve says when it reaches a temperature" {
  night = northern_night()
  curve = Curve { night, rate: 0.5 }
  (now, morning) = (night.sunset + 100, night.coldest() + 5)
  expect curve.fall(now, night.sunset + 400) == 5.0

  // Temperatures are rounded to tenths, so it's reached a little before 400.
  expect curve.reaches(-2.0, 3.0, now, now) == night.sunset + 397
  expect curve.reaches(-2.0, 3.0, now, now + 60) == night.sunset + 397
  expect curve.reaches(3.0, 3.0, now, now) == now
  expect curve.reaches(-9.0, 3.0, now, now) is none
  expect curve.reaches(2.9, 3.0, morning, morning) is none
  expect curve.reaches(3.0, 3.0, morning, morning) == morning
}

test "a fit needs three readings, however far apart two are" {
  entries = [reading("h1", clock("20:00"), 4.0), reading("h1", clock("23:00"), 1.0)]
  expect fit_at(clock("23:00"), entries).overall is none
  expect fit_at(clock("23:00"), entries + [reading("h1", clock("21:00"), 3.0)]).overall is not none
}

type Tenths = Int where -100 <= it <= 100
type Start = Int where 0 <= it <= 570

test "half an hour of one sensor can't overturn a whole night of the others" (
  start: Start,
  shown: [Tenths; 3],
) {
  now = northern_night().sunset + 600
  var entries = ["h1", "h2", "r1"].flat_map(sensor => clear_night(sensor, 8.0, 0.4, now))
  for i, tenths in shown {
    temperature = rounded(F64(tenths) / 10.0)
    entries.push(reading("b1", northern_night().sunset + start + 15 * i, temperature))
  }

  expect fit_at(now, entries).overall is some(curve) and (curve.rate - 0.4).abs() < 0.03
}
