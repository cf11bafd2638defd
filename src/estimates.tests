// These tests follow a dead sensor's estimate through the night.
import ./board { Board }
import ./entry { Entry }
import ./fixtures/boards {
  board_at, expect_no_milder, expect_to_leave, is_about, low_of, outlook_of,
}
import ./fixtures/deaths { Air, DarkTime, Death, last_change }
import ./fixtures/nights {
  by_hand, clearing, clock, equator_clear, equator_night, fan_switch, holding, hollow_night,
  last_night, reading, silent_after,
}
import ./fixtures/screens { screen_at }
import ./fixtures/sites { equator_site }
import ./units { Degrees, Minute }

fn hollow_is_silent() -> List<Entry> { silent_after(clock("23:00"), "a1", hollow_night()) }

fn hollow_is_stuck() -> List<Entry> {
  holding("a1", 2.3, clock("23:00"), clock("08:00"), hollow_night())
}

test "a hollow goes on cooling after its sensor dies" {
  site = equator_site(["a1 a2"])
  for time in ["23:00", "00:05", "02:00"] {
    expect_to_leave(board_at(clock(time), site, hollow_is_silent()), "A", about: "03:03", low: -3.1)
  }

  expect_to_leave(board_at(clock("02:00"), site, hollow_is_stuck()), "A", about: "03:03", low: -3.1)
}

test "and the alarm rings once its fan is late" {
  (now, site) = (clock("05:00"), equator_site(["a1 a2"]))
  entries = each(hollow_is_silent(), hollow_is_stuck())
  expect is_about(outlook_of(board_at(now, site, entries), "A").facts.buds, -2.1)
  screen = screen_at(now, site, entries).lines()
  expect screen[1] == "GO NOW to start the fan in A, 25m away. 1 fan will be late."
  expect screen.has("ALARM (s silences): A needs its fan")
}

test "a fan stays on the round when its sensor dies under a sky that has cleared" {
  site = equator_site(["a1 a2"])
  entries = silent_after(
    clock("01:00"),
    "a1",
    clearing("a1") + clearing("a2", 1.0, 0.2) + clearing("ap", 4.0),
  )
  expect_to_leave(
    board_at(clock(each("02:00", "02:05")), site, entries),
    "A",
    about: "03:46",
    low: -2.6,
  )
  expect screen_at(clock("06:00"), site, entries)
    .headline()
    .starts_with("GO NOW to start the fan in A")
}

type Wait = Int where 0 <= it <= 690
type DeathTonight = Death where it is :falls_silent | :logs_faults | :sticks | :jumps_and_sticks

// Checks that a block is no warmer than an `earlier` board projected it to be. From there on it may
// be a tenth off, since an estimate is rounded before it's projected. `rounding` allows for that
// on the earlier board too, if it was already estimated there.
fn expect_to_keep_cooling(board: Board, earlier: Board, block: Str, rounding: Degrees = 0.0) {
  (outlook, now) = (outlook_of(board, block), board.weather.now)
  for minute in now..=equator_night().coldest() {
    most = (outlook_of(earlier, block).projected(minute) else return) + rounding
    if minute == now { expect outlook.facts.buds is some(buds) and buds <= most }
    expect outlook.projected(minute) is some(projected) and projected <= most + 0.1
  }
}

test "however a sensor dies, it's never estimated warmer than where it was heading" (
  airs: [Air; 3],
  death: DeathTonight,
  dies: DarkTime,
  wait: Wait,
) {
  (site, last) = (equator_site(["a1", "b1 b2"]), dies.minute())
  night = airs[0].entries("a1") + airs[1].entries("b1") + airs[2].entries("b2")
  (entries, changed) = (death.befall("a1", last, night), last_change("a1", last, night))
  board = board_at(min(last + wait, equator_night().coldest()), site, entries)
  if outlook_of(board, "A").spots[0].is_measured { return }
  expect_to_keep_cooling(board, board_at(changed, site, entries), "A")
}

fn both_blocks(buds: fn(Str, F64) -> List<Entry>) -> List<Entry> {
  buds("a1", 0.0) + buds("ap", 4.0) + buds("b1", 0.0) + buds("bp", 4.0)
}

fn b_is_silent_since_last_night() -> List<Entry> {
  night = both_blocks((sensor, warmer) => equator_clear(sensor, 11.1 + warmer))
  last_night(night) + silent_after(clock("12:00"), "b1", night)
}

test "starting one fan leaves an estimated block's on the round" {
  (site, entries) = (equator_site(["a1", "b1"]), b_is_silent_since_last_night())
  before = board_at(clock("03:00"), site, entries)
  expect low_of(before, "A") == -2.5 and low_of(before, "B") == -2.5
  expect before.stop_at("B") is some(stop) and (stop.machine.due - clock("04:12")).abs() <= 10

  started = entries + [fan_switch("A", clock("03:00"), true)]
  after = board_at(clock("03:00"), site, started)
  expect outlook_of(after, "B").facts.is_estimated
  expect_to_leave(after, "B", about: "04:02", low: -2.5)

  expect screen_at(clock("04:15"), site, started).headline()
    == "GO NOW to start the fan in B, 10m away. 1 fan will be late."

  // Once it's stopped, A's fan is to start again too.
  stopped = board_at(clock("04:15"), site, started + [fan_switch("A", clock("04:00"), false)])
  expect stopped.stop_at("B") is some(late) and late.earliest > late.machine.due
}

test "nor does it warm a block whose sensor died tonight" {
  site = equator_site(["a1", "b1"])
  entries =
    silent_after(clock("22:00"), "b1", both_blocks((sensor, warmer) => clearing(sensor, warmer)))
  before = board_at(clock("03:00"), site, entries)
  expect outlook_of(before, "B").facts.buds == -0.6 and outlook_of(before, "B").advice == :start_fan

  started = entries + [fan_switch("A", clock("03:00"), true)]
  after = board_at(clock("03:00"), site, started)
  expect outlook_of(after, "B").facts.buds is some(buds) and buds <= -0.6
  expect_no_milder(after, before, "B")
  expect screen_at(clock("05:55"), site, started)
    .headline()
    .starts_with("GO NOW to start the fan in B")
}

fn switched(block: Str, on: Str, off: Str? = none) -> List<Entry> {
  [fan_switch(block, clock(on), true)]
    + [off].filter_map(time => fan_switch(block, clock(try time), false))
}

test "once the cooling is over, that holds until the fan's air has settled" {
  site = equator_site(["a1", "b1"])
  sunny = holding("a1", 6.0, clock("07:00"), clock("08:00"), b_is_silent_since_last_night())
  entries = sunny + switched("A", each("03:00", "06:40"), "07:00")
  held = board_at(clock("07:29"), site, entries)
  expect is_about(outlook_of(held, "B").facts.buds, -2.5) and held.stop_at("B") is not none
  expect outlook_of(board_at(clock("07:30"), site, entries), "B").facts.buds == 6.0
}

test "but it doesn't send the adviser back to a fan that they've stopped for the day" {
  entries =
    b_is_silent_since_last_night() + switched("A", "03:00") + switched("B", "04:00", "07:00")
  expect board_at(clock("07:00"), equator_site(["a1", "b1"]), entries).to_come.is_empty()
}

test "a fan that's tried in the afternoon has no bearing on the night" {
  site = equator_site(["a1", "b1"])
  entries = b_is_silent_since_last_night()
    + [reading("a1", clock("13:00"), 5.0)]
    + switched("A", "13:00", "13:05")
  expect outlook_of(board_at(clock("13:30"), site, entries), "B").facts.buds == 5.0
  expect low_of(board_at(clock("03:00"), site, entries), "B") == -2.5
}

test "a dead sensor that works again, or is read by hand, no longer keeps to a fan's start" {
  news = each(reading("b1", clock("03:30"), 3.0), by_hand("b1", clock("03:30"), 3.0))
  entries = b_is_silent_since_last_night() + switched("A", "03:00") + [news]
  expect outlook_of(board_at(clock("04:00"), equator_site(["a1", "b1"]), entries), "B").facts.buds
    == 2.7
}

type Gap = Int where 0 <= it <= 120
type Lift = Degrees where 0 <= it <= 3.0

// A fan warms its block by `lift` from the minute that it's started, and for good.
data Run { minutes: Gap?, lift: Lift }
type DeathOnTime = Death where it is not :runs_ahead

// A reading by hand that lapses `before` minutes ahead of the first fan.
data Visit { before: Gap, found: Found }
type Found = Degrees where -3.0 <= it <= 9.0

fn Run.entries(self, block: Str, start: Minute, logged: [Entry]) -> List<Entry> {
  var entries = logged.map(entry => match entry.event {
    :reading(sensor, some(air))
      if entry.minute >= start and sensor.upper_ascii().starts_with(block) =>
        reading(sensor, entry.minute, air + @lift)
    else => entry
  })

  entries.push(fan_switch(block, start, true))
  if @minutes is some(minutes) { entries.push(fan_switch(block, start + minutes + 1, false)) }
  entries
}

test "whatever fans are started, a dead sensor goes on cooling as it was projected to" (
  airs: [Air; 4],
  death: DeathOnTime,
  dies: DarkTime,
  runs: [Run; 2],
  times: (Wait, Gap, Wait),
  lapsed: Visit?,
) {
  site = equator_site(["a1 a2", "b1", "c1"])
  var night = List<Entry>()
  for i, sensor in ["a1", "a2", "b1", "c1"] { night += airs[i].entries(sensor) }
  var logged = death.befall("b1", dies.minute(), night)

  // C's fan is started after A's, and perhaps in the same minute.
  first = min(clock("19:00") + times.0, equator_night().coldest())
  second = min(first + times.1, equator_night().coldest())
  if lapsed is some(visit) {
    logged.push(by_hand("b1", first - 16 - visit.before, visit.found))
  }

  one_fan = runs[0].entries("A", first, logged)
  two_fans = runs[1].entries("C", second, one_fan)
  later = board_at(min(second + times.2, equator_night().coldest()), site, two_fans)
  for (block, start, entries) in [("A", first, logged), ("C", second, one_fan)] {
    before = board_at(start, site, entries)
    if outlook_of(before, "B").spots[0].is_measured { continue }
    pressed = board_at(start, site, entries + [fan_switch(block, start, true)])
    expect_no_milder(pressed, before, "B")
    expect_to_keep_cooling(pressed, before, "B")

    // The fan may have warmed a reading in its first minute, so this goes by the minute before.
    earlier = board_at(start - 1, site, entries)
    if not outlook_of(earlier, "B").spots[0].is_measured {
      expect_to_keep_cooling(later, earlier, "B", rounding: 0.1)
    }
  }
}
