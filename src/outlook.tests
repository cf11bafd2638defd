import ./entry { Entry }
import ./fixtures/deaths { Death }
import ./fixtures/nights {
  by_hand, clear_night, clock, fan_switch, history_of, northern_night, reading, rounded,
}
import ./fixtures/sites { small_site }
import ./site { Repetition, Rules }
import ./units { Temperature }

// The Hollow tolerates -2, so its fan is due at -1.
fn hollow_at(now: Minute, entries: [Entry], stuck_after: Repetition = 120) -> Outlook {
  site = Site { ..small_site(), rules: Rules { ..small_site().rules, stuck_after } }
  history = history_of(entries)
  Outlook.of(site, history, Survey.of(site, history, now), site.blocks()[0])
}

// h1 starts from `at_sunset`, and h2 runs 2 degrees warmer.
fn textbook_night(at_sunset: F64, h1_until: Minute, until: Minute) -> List<Entry> {
  clear_night("h1", at_sunset, 0.4, h1_until)
    + clear_night("h2", at_sunset + 2.0, 0.4, until)
    + clear_night("hp", at_sunset, 0.1, until)
}

fn after_sunset(minutes: Int) -> Minute { northern_night().sunset + minutes }

fn is_near(found: Minute?, expected: Minute) -> Bool {
  found is some(minute) and (minute - expected).abs() <= 15
}

test "the coldest spot is projected to the margin and to the limit" {
  now = after_sunset(225)
  outlook = hollow_at(now, textbook_night(7.0, now, now))
  expect outlook.facts.buds == 1.0 and outlook.advice == :start_fan
  expect is_near(outlook.facts.due, after_sunset(400))
  expect is_near(outlook.limit_at, after_sunset(506))

  // The true curve gives -3.0, but the readings are rounded to tenths, which fits a little steeper.
  expect outlook.projected(after_sunset(625)) == -3.1
}

test "the colder sensor sets the times, whichever is listed first" {
  now = after_sunset(225)
  (cold, warm) = each(("h1", "h2"), ("h2", "h1"))
  outlook = hollow_at(now, clear_night(cold, 7.0, 0.4, now) + clear_night(warm, 9.0, 0.4, now))
  expect is_near(outlook.facts.due, after_sunset(400))
  expect is_near(outlook.limit_at, after_sunset(506))
}

test "a warmer spot that's falling faster can be the first to reach the limit" {
  now = after_sunset(225)
  outlook = hollow_at(now, clear_night("h1", 4.0, 0.2, now) + clear_night("h2", 14.0, 0.8, now))
  expect outlook.facts.buds == 1.0 and outlook.spots[1].temperature == 2.0
  expect is_near(outlook.limit_at, after_sunset(400))
}

test "a mild night is safe" {
  now = after_sunset(225)
  expect hollow_at(now, textbook_night(12.0, now, now)).advice == :safe
}

test "when the coldest sensor dies, the block doesn't warm up" {
  now = after_sunset(225)
  outlook = hollow_at(now, textbook_night(7.0, after_sunset(100), now))
  expect outlook.facts.buds == 1.0 and outlook.facts.is_estimated
}

test "however mild the night, any dead sensor keeps a block from being safe" {
  now = after_sunset(225)
  fault = reading(each("h1", "h2", "hp"), now + 1, none)
  outlook = hollow_at(now + 1, textbook_night(30.0, now, now) + [fault])
  expect outlook.advice == :watch and outlook.facts.is_estimated
}

test "if every sensor falls silent, the block follows its curve and gets no fan" {
  outlook = hollow_at(after_sunset(400), textbook_night(7.0, after_sunset(225), after_sunset(225)))
  expect outlook.facts.buds == -1.0 and outlook.advice == :unmeasured
}

test "before there's a fit, a block isn't safe, and one that's cold already is due" {
  now = clock("23:00")
  others = [reading("h2", now, 20.0), reading("hp", now, 20.0)]
  expect hollow_at(now, others[..] + [reading("h1", now, 20.0)]).advice == :watch
  expect hollow_at(now, others[..] + [reading("h1", now, -1.0)]).facts.due == now
  expect hollow_at(now, []).advice == :no_data
}

test "a block isn't safe on the warmth of a fan that has just stopped" {
  now = after_sunset(225)
  run = [fan_switch("Hollow", now - 60, true), fan_switch("Hollow", now - 5, false)]
  expect hollow_at(now, textbook_night(12.0, now, now) + run).advice == :watch
  expect hollow_at(now, textbook_night(12.0, now, now) + run[..1]).advice == :keep_running
}

test "in the morning, a warm block's fan can stop" {
  now = clock("07:00")
  warm = ["h1", "h2", "hp"].map(sensor => reading(sensor, now, 2.0))
  expect hollow_at(now, warm + [fan_switch("Hollow", clock("02:00"), true)]).advice == :can_stop
  expect hollow_at(now, warm).advice == :safe
}

// No night is this long, so with it a sensor can only be found stuck by the cooling.
const all_day = 1440

// A mild night in which h1 has shown 26.0 ever since 105 minutes after sunset.
fn night_with_stuck_h1(now: Minute) -> List<Entry> {
  stuck = clear_night("h1", 26.0, 0.0, now).filter(entry => entry.minute > after_sunset(100))
  textbook_night(30.0, after_sunset(100), now) + stuck
}

test "a sensor that repeats one number while the night cools is dead" {
  for (minutes, advice) in [(130, Advice.safe), (500, Advice.watch)] {
    now = after_sunset(minutes)
    outlook = hollow_at(now, night_with_stuck_h1(now), each(120, all_day))
    expect outlook.advice == advice and outlook.facts.is_estimated == (advice is :watch)
  }
}

test "sensors that are steady on a steady night aren't, until they've held too long" {
  now = after_sunset(500)
  steady = ["h1", "h2", "hp"].flat_map(sensor => clear_night(sensor, 6.0, 0.0, now))
  expect hollow_at(now, steady, stuck_after: 501).advice == :safe
  expect hollow_at(now, steady, stuck_after: 500).facts.is_estimated
}

test "a reading by hand stands in for a stuck sensor, and doesn't make it pass for mended" {
  now = after_sunset(500)
  entries = night_with_stuck_h1(now)
  recent = hollow_at(now, entries + [by_hand("h1", now - 7, 20.0)])
  stale = hollow_at(now, entries + [by_hand("h1", now - 17, 20.0)])
  expect recent.facts.buds == 20.0 and not recent.facts.is_estimated and stale.facts.is_estimated
}

test "starting the fan doesn't make a stuck sensor pass for mended" {
  now = clock("07:00")
  entries = night_with_stuck_h1(now) + [fan_switch("Hollow", clock("04:00"), true)]
  stuck_after = each(120, all_day)
  running = hollow_at(now, entries, stuck_after)
  stopped = hollow_at(now, entries + [fan_switch("Hollow", now - 5, false)], stuck_after)
  expect running.facts.is_estimated and running.advice == :keep_running
  expect stopped.facts.is_estimated and stopped.advice == :watch
}

test "nor does a fault among its readings" {
  now = after_sunset(500)
  outlook =
    hollow_at(now, night_with_stuck_h1(now) + [reading("h1", now - 12, none)], each(120, all_day))
  expect outlook.facts.is_estimated and outlook.advice == :watch
}

test "a fan excuses a sensor for ignoring the cooling until the air has settled" {
  now = after_sunset(500)
  bench = clear_night("b1", 30.0, 0.4, now)
  entries = night_with_stuck_h1(now) + bench + [fan_switch("Hollow", after_sunset(105), true)]
  for (stopped_ago, is_estimated) in [(29, false), (30, true)] {
    outlook = hollow_at(now, entries + [fan_switch("Hollow", now - stopped_ago, false)], all_day)
    expect outlook.facts.is_estimated == is_estimated
  }
}

test "a dead sensor takes the colder of where it was heading and what the others suggest" {
  (died, now) = (after_sunset(200), after_sunset(225))
  entries = textbook_night(7.0, died, now - 5)

  // The true curve gives 1.0, but its last reading and the fall since are each rounded.
  expect hollow_at(now, entries + [reading("h2", now, 9.0)]).spots[0].temperature == 0.9
  expect hollow_at(now, entries + [reading("h2", now, -5.0)]).spots[0].temperature == -7.0
}

test "a stuck sensor is taken to have cooled with the night" {
  now = after_sunset(500)
  spots = hollow_at(now, night_with_stuck_h1(now)).spots

  expect spots[0].temperature == 21.1
}

test "the cooling ends half an hour after sunrise, and a dead sensor's curve with it" {
  last = northern_night().sunrise + 30
  entries = textbook_night(7.0, after_sunset(225), after_sunset(225))
  expect not hollow_at(last - 1, entries).facts.is_morning
  expect hollow_at(last, entries).facts.is_morning
    and hollow_at(last, entries).facts.buds is not none
  expect hollow_at(last + 1, entries).advice == :no_data
}

test "a sensor that's put out late, in a lull, doesn't make another block safe" {
  (lull, now) = (after_sunset(300), after_sunset(390))
  var entries = textbook_night(7.0, lull, lull)
  for minute in lull + 5..=now by 5 {
    for sensor in ["h1", "h2", "hp"] {
      level: Degrees = if sensor == "hp" { 5.0 } else if sensor == "h1" { 0.1 } else { 2.1 }
      entries.push(reading(sensor, minute, if minute % 2 == 0 { level + 0.1 } else { level }))
    }
  }

  late = [reading("b1", now - 30, 2.0), reading("b1", now - 15, 2.4), reading("b1", now, 3.0)]
  expect hollow_at(now, entries).advice == :start_fan
  expect hollow_at(now, entries + late).advice == :start_fan
}

// A textbook night that goes on showing what it did `sticks` minutes after sunset.
fn sticking(sensor: Str, at_sunset: F64, sticks: Int, until: Minute) -> List<Entry> {
  Death.sticks.befall(sensor, after_sunset(sticks), clear_night(sensor, at_sunset, 0.4, until))
}

// h1 is truly at -1.0 by 400 minutes after sunset, and shows 3.9.
fn frost_with_stuck_h1(until: Minute) -> List<Entry> {
  sticking("h1", 7.0, 60, until)
    + clear_night("h2", 12.0, 0.4, until)
    + clear_night("hp", 7.0, 0.1, until)
}

test "a block whose coldest sensor is stuck still gets its fan, and after that sensor faults" {
  now = after_sunset(400)
  entries = frost_with_stuck_h1(now - 1) + [reading("h1", now, each(3.9, none))]
  outlook = hollow_at(now, entries)
  expect outlook.advice == :start_fan and is_near(outlook.facts.due, now)
}

test "a stuck sensor's estimate goes on from a reading by hand" {
  now = after_sunset(400)
  entered = by_hand("h1", now - 20, -2.5)
  expect hollow_at(now - 20, frost_with_stuck_h1(now - 20) + [entered]).projected(now) == -2.8
  expect hollow_at(now, frost_with_stuck_h1(now) + [entered]).facts.buds == -2.8
}

test "a stuck sensor has no say in another's estimate" {
  now = after_sunset(400)
  entries = sticking("b1", 7.0, 60, now) + clear_night("r1", 7.0, 0.4, now)
  expect hollow_at(now, entries).facts.buds == -1.0
}

test "a site's only bud sensor is found to be stuck" {
  now = after_sunset(400)
  expect not hollow_at(now, sticking("h1", 7.0, 60, now), each(120, all_day)).spots[0].is_measured
}

// In readings after sunset. A fit needs the first seven.
type Onset = Int where 7 <= it <= 115
type QuietDeath = Death where it is :falls_silent | :sticks | :sticks_and_falls_silent

test "however its sensors die, the board keeps track of a textbook night" (
  deaths: [(QuietDeath, Onset)?; 4],
) {
  (site, now) = (small_site(), after_sunset(600))
  places = [("h1", 6.0), ("h2", 7.5), ("b1", 11.0), ("r1", 8.0)]
  var entries = List<Entry>()
  for i, (sensor, start) in places {
    night = clear_night(sensor, start, 0.4, now)
    entries += match deaths[i] {
      some((death, onset)) => death.befall(sensor, after_sunset(onset * 5), night)
      none => night
    }
  }

  history = history_of(entries)
  survey = Survey.of(site, history, now)
  for i, (sensor, start) in places {
    spot = Spot.of(site, history, survey, sensor)
    error = F64(spot.temperature else panic("it has reported")) - (start - 0.4 * 600.0.sqrt())

    // A stuck sensor is believed until it has missed 2 degrees. The rest is rounding.
    expect error < if spot.is_measured { 2.2 } else { 0.4 }

    // One that dies in the first hour, before the hollows fill, may be taken for the coldest.
    is_unlearned = deaths[i] is some((_, 7..=12))
    expect error > -0.4 + if is_unlearned { 6.0 - start } else { 0.0 }
  }
}

test "a reading by hand overrules a sensor that's stuck too cold, so no fan chills the buds" {
  now = after_sunset(400)
  logged = clear_night("h1", -3.0, 0.0, now)
    + clear_night("h2", 13.0, 0.4, now)
    + clear_night("hp", 11.0, 0.4, now)
  cases: List<(Int, Degrees, Advice)> = [(0, 5.0, :safe), (16, 4.8, :watch)]
  for (ago, buds, advice) in cases {
    outlook = hollow_at(now, logged + [by_hand("h1", now - ago, 5.0)])
    expect outlook.advice == advice and outlook.facts.buds == buds
  }
}

test "a sensor that stuck under its fan isn't the ground for stopping it in the morning" {
  now = clock("05:58")
  entries = frost_with_stuck_h1(now)
    + [fan_switch("Hollow", after_sunset(60), true)]
    + clear_night("b1", 7.0, 0.4, now)
  stuck_after = each(120, all_day)
  expect hollow_at(now, entries, stuck_after).advice == :keep_running
  stopped = hollow_at(now, entries + [fan_switch("Hollow", now - 1, false)], stuck_after)
  expect stopped.advice != :safe

  // The first number that's new shows that it works.
  expect hollow_at(now + 1, entries + [reading("h1", now + 1, 4.0)]).advice == :can_stop
}

test "the time that's left runs down between readings" {
  read_at = after_sunset(225)

  // The steeper Bench sets the fit, so it doesn't matter that h1's own last 90 minutes move on.
  entries = textbook_night(7.0, read_at, read_at) + clear_night("b1", 9.0, 0.6, read_at)
  (fresh, aged) = (hollow_at(read_at, entries), hollow_at(read_at + 15, entries))
  expect aged.facts.buds == 1.0 and not aged.facts.is_estimated
  expect aged.facts.due == fresh.facts.due and aged.limit_at == fresh.limit_at
}

type Beat = Int where 1 <= it <= 12
type SinceSunset = Int where 120 <= it <= 380

test "however seldom a logger reports, its fan isn't due late" (beat: Beat, minutes: SinceSunset) {
  now = after_sunset(minutes)
  rules = Rules { ..small_site().rules, dead_after: 60 }
  site = Site { ..small_site(), rules }
  history = history_of(
    textbook_night(7.0, now, now)
      .filter(entry => (entry.minute - after_sunset(0)) % (5 * beat) == 0)
  )

  // It's truly due at 400. A tenth of a degree takes ten minutes by then, and a fit is rounded too.
  outlook = Outlook.of(site, history, Survey.of(site, history, now), site.blocks()[0])
  expect outlook.facts.due is some(due) and due <= after_sunset(410)
}

type Tenth = Int where 0 <= it <= 9

test "with a longer setting, coarse sensors aren't dead when clouds stop the cooling" (
  tenths: [Tenth; 2],
  is_half: Bool,
) {
  step = if is_half { 0.5 } else { 1.0 }
  var entries = List<Entry>()
  for i, sensor in ["h1", "h2"] {
    for minutes in 0..=600 by 5 {
      air = 7.0 + F64(tenths[i]) / 10.0 - 0.4 * F64(min(minutes, 100)).sqrt()
      shown = rounded((air / step).round() * step)
      entries.push(reading(sensor, after_sunset(minutes), shown))
    }
  }

  expect hollow_at(after_sunset(600), entries, all_day).spots.all(spot => spot.is_measured)
}

test "a stuck sensor's number doesn't freshen a reading by hand that happens to agree" {
  now = after_sunset(400)
  entered = by_hand("h1", now - 12, 3.9)
  headings = hollow_at(now, frost_with_stuck_h1(now) + [entered]).spots[0].headings
  expect not headings.is_empty() and headings.all(heading => heading.as_of == now - 12)
}

type Level = Int where 0 <= it <= 30
type Lull = Int where 0 <= it <= 60
type Untrue = sticks_at(Lull) | runs_ahead(Tenth)

test "no block is safe on lines from a sensor that's stuck or ahead" (
  untrue: Untrue,
  level: Level,
  lull: Lull,
  is_put_out_late: Bool,
) {
  // The Hollow cools until a lull, in which its sensors flicker. It ends `level` tenths above -1.
  now = after_sunset(420)
  var entries = clear_night("hp", 9.0, 0.2, now)
  for minutes in (if is_put_out_late { 410 } else { 0 })..=420 by 5 {
    to_fall = 0.4 * (F64(lull * 5).sqrt() - F64(min(minutes, lull * 5)).sqrt())
    air = F64(level + minutes % 2) / 10.0 - 1.0 + to_fall
    shown = rounded(air)
    for sensor in ["h1", "h2"] { entries.push(reading(sensor, after_sunset(minutes), shown)) }
  }

  var lines = List<Entry>()
  match untrue {
    :sticks_at(onset) => {
      entries += clear_night("b1", 6.0, 0.0, after_sunset(min(onset, 1) * 5) - 1)
      lines =
        clear_night("b1", 5.0, 0.0, now).filter(line => line.minute >= after_sunset(onset * 5))
    }
    :runs_ahead(rate) => lines = clear_night("b1", 5.0, F64(rate - 3) / 10.0, now + 60)
  }

  is_safe = hollow_at(now, entries + lines).advice is :safe
  expect not is_safe or hollow_at(now, entries).advice is :safe
}
