import ./entry { Entry }
import ./fixtures/nights {
  clear_night, clock, days_earlier, fan_switch, history_of, northern_night, reading,
}
import ./fixtures/sites { small_site }

fn learn_at(now: Minute, entries: [Entry]) -> Hollows {
  (site, history, night) = (small_site(), history_of(entries), northern_night())
  var lessons = Lessons.before(site, history, night, now)
  lessons.hollows(gather(site, history, night, now), Stirring.of(site, history, night, now), now)
}

fn estimate_at(now: Minute, sensor: Str, entries: [Entry]) -> Degrees? {
  (site, history) = (small_site(), history_of(entries))
  stirring = Stirring.of(site, history, northern_night(), now)
  evidence = gather(site, history, northern_night(), now)
  learn_at(now, entries).estimates(evidence, stirring, now, distrusted: Set()).get(sensor)
}

// h1 runs 2 degrees colder than b1, and r1 runs 2 warmer.
fn three_sensors(h1_until: Minute, until: Minute) -> List<Entry> {
  clear_night("h1", 6.0, 0.4, h1_until)
    + clear_night("b1", 8.0, 0.4, until)
    + clear_night("r1", 10.0, 0.4, until)
}

test "offsets are learned, even if the cold sensor dies halfway" {
  now = clock("04:00")
  hollows = learn_at(now, three_sensors(each(now, clock("23:00")), now))
  expect hollows.offset("h1") == -2.0 and hollows.offset("b1") == 0.0
  expect hollows.offset("r1") == 2.0 and hollows.offset("h2") is none
}

test "a dead sensor is estimated from the others" {
  now = northern_night().sunset + 400
  expect estimate_at(now, "h1", three_sensors(clock("22:00"), now)) == -2.0
}

test "last night teaches tonight, and a cloudy night in between doesn't wash it out" {
  (now, dawn) = (clock("19:00"), northern_night().sunrise)
  clear = days_earlier(2, three_sensors(dawn, dawn))
  cloudy =
    days_earlier(1, ["h1", "b1", "r1"].flat_map(sensor => clear_night(sensor, 5.0, 0.1, dawn)))
  expect estimate_at(now, "h1", clear + [reading("b1", now, 3.0)]) == 1.0
  expect estimate_at(now, "h1", clear + cloudy + [reading("b1", now, 3.0)]) == 1.1
}

test "a sensor that was never seen is taken for the coldest hollow" {
  now = northern_night().sunset + 400
  expect estimate_at(now, "h2", three_sensors(now, now)) == -2.0
}

test "a block that a fan is warming neither teaches nor estimates" {
  now = northern_night().sunset + 400
  latest = [reading("b1", now, 0.0), reading("r1", now, 9.0)]
  fanned = latest[..] + [fan_switch("Ridge", clock("22:00"), true)]
  expect estimate_at(now, "h1", three_sensors(clock("22:00"), now - 1) + fanned) == -2.0
}

test "there's no estimate when every sensor is dead" {
  expect estimate_at(clock("04:00"), "h1", three_sensors(clock("22:00"), clock("22:00"))) is none
  expect estimate_at(clock("04:00"), "h1", []) is none
}

test "seven earlier nights are remembered, and no more" {
  night = three_sensors(clock("04:00"), clock("04:00"))
  expect learn_at(clock("20:00"), days_earlier(7, night)).offset("h1") == -2.0
  expect learn_at(clock("20:00"), days_earlier(8, night)).offset("h1") is none
}

test "a sensor has no say in its own estimate" {
  now = clock("04:00")
  expect estimate_at(now, "h1", clear_night("h1", 6.0, 0.0, now)) is none
}
