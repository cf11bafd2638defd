// These tests follow a dead sensor that's read by hand.
import io
import system { FakeDisk }
import ./board { Board }
import ./entry { Entry }
import ./fixtures/boards { board_at, expect_to_leave, is_about, low_of, outlook_of }
import ./fixtures/deaths { Air, DarkTime, Death, last_change }
import ./fixtures/nights {
  by_hand, clearing, clearing_night, clock, equator_night, fan_switch, history_of, holding,
  hollow_night, logging, reading, silent_after, through,
}
import ./fixtures/screens { log, screen_at, watching }
import ./fixtures/sites { equator_site }
import ./units { Degrees, Minute, Temperature }

with Fs, Disk, FileInfo, FileControl = FakeDisk.new()

// On the clearing night, a1 is silent after 01:00, and is then read once.
fn silent_and_read(time: Str, temperature: Temperature) -> List<Entry> {
  silent_after(clock("01:00"), "a1", clearing_night()) + [by_hand("a1", clock(time), temperature)]
}

test "the fan stays on the round when a true reading lapses" {
  (site, entries) = (equator_site(["a1"]), silent_and_read("02:10", 0.1))
  for time in ["02:10", "02:30"] {
    expect_to_leave(board_at(clock(time), site, entries), "A", about: "03:31", low: -2.8)
  }

  screen = screen_at(clock("05:55"), site, entries).lines()
  expect screen[1].starts_with("GO NOW to start the fan in A")
  expect screen.has("ALARM (s silences): A needs its fan")
}

test "a reading that's colder than the estimate doesn't make all safe" {
  (site, entries) = (equator_site(["a1"]), silent_and_read("02:35", -0.3))
  (standing, lapsed) =
    (board_at(clock("02:35"), site, entries), board_at(clock("03:00"), site, entries))
  expect outlook_of(standing, "A").facts.buds == -0.3
  expect not outlook_of(standing, "A").facts.is_estimated
  expect outlook_of(lapsed, "A").facts.is_estimated
  for board in [standing, lapsed] { expect_to_leave(board, "A", about: "03:29", low: -2.7) }
}

test "and a restart shows the same" {
  site = equator_site(["a1"])
  log(through(clock("01:00"), clearing("a1")) + through(clock("03:00"), clearing("ap", 4.0)))
  var running = watching(clock("02:35"), site)
  running.record([by_hand("a1", clock("02:35"), -0.3)])
  running.catch_up(clock("03:00"))

  board = running.restarted().app.board
  expect board.rows == running.app.board.rows
  expect_to_leave(board, "A", about: "03:29", low: -2.7)
}

test "a warmer reading still sets the number" {
  (site, entries) = (equator_site(["a1"]), silent_and_read("02:35", 3.0))
  (standing, lapsed) =
    (board_at(clock("02:35"), site, entries), board_at(clock("03:00"), site, entries))
  expect outlook_of(standing, "A").facts.buds == 3.0 and is_about(low_of(standing, "A"), 0.6)
  expect screen_at(clock("02:35"), site, entries).headline().starts_with("All safe.")
  expect outlook_of(lapsed, "A").facts.is_estimated and is_about(low_of(lapsed, "A"), 0.6)
  expect screen_at(clock("03:00"), site, entries).lines()[3].ends_with("keep watch")
}

test "a silent hollow goes on cooling as a hollow once it's read" {
  site = equator_site(["a1 a2"])
  entries =
    silent_after(clock("23:00"), "a1", hollow_night()) + [by_hand("a1", clock("01:00"), 0.6)]
  for time in ["01:00", "01:20"] {
    expect_to_leave(board_at(clock(time), site, entries), "A", about: "03:00", low: -3.1)
  }

  expect screen_at(clock("03:15"), site, entries).headline()
    == "GO NOW to start the fan in A, 25m away. 1 fan will be late."
}

test "so does a stuck one, whatever number it holds" {
  entries = holding("a1", each(2.3, -9.0), clock("23:05"), clock("08:00"), hollow_night())
    + [by_hand("a1", clock("02:30"), -0.5)]
  board = board_at(clock(each("02:30", "02:50")), equator_site(["a1 a2"]), entries)
  expect_to_leave(board, "A", about: "03:02", low: -3.1)
}

test "a sensor that has logged nothing keeps to its earlier readings by hand" {
  site = equator_site(["a1 a2"])
  readings: List<(Text, Temperature)> = [
    ("23:30", 2.2),
    ("00:15", 1.6),
    ("01:00", 1.0),
    ("02:35", -0.3),
  ]
  entries = clearing("a2", 1.0, 0.2)
    + clearing("ap", 4.0)
    + readings.map(((time, temperature)) => by_hand("a1", clock(time), temperature))
  for time in ["01:00", "01:30"] {
    expect_to_leave(board_at(clock(time), site, entries), "A", about: "03:45", low: -2.6)
  }

  expect_to_leave(board_at(clock("02:35"), site, entries), "A", about: "03:28", low: -2.7)
}

test "a sensor that works again lets go of its steeper curve" {
  site = equator_site(["a1"])
  cloudy = logging("a1", clock("03:00"), clock("05:00"), minute => if minute % 10 == 0 {
    -0.3
  } else {
    -0.4
  })

  entries = silent_and_read("02:35", -0.3) + cloudy
  expect low_of(board_at(clock("05:00"), site, entries), "A") == -0.7
  expect screen_at(clock("05:00"), site, entries).headline().starts_with("All safe.")
}

test "it does so at once, while the reading still stands" {
  (now, site) = (clock("02:40"), equator_site(["a1"]))
  board = board_at(now, site, silent_and_read("02:35", -0.3) + [reading("a1", now, -0.2)])
  expect low_of(board, "A") == -1.0
}

test "an old reading says nothing of a sensor that has worked and died again since" {
  worked = logging("a1", clock("03:00"), clock("04:40"), minute => F64(minute % 10) / 50.0 + 2.0)
  board = board_at(clock("05:00"), equator_site(["a1"]), silent_and_read("02:35", -0.3) + worked)
  expect outlook_of(board, "A").facts.is_estimated and is_about(low_of(board, "A"), 1.8)
}

test "a reading that has lapsed is let go once the cooling ends" {
  sunny = holding("a2", 6.0, clock("06:40"), clock("08:00"), hollow_night())
  entries = silent_after(clock("23:00"), "a1", sunny) + [by_hand("a1", clock("01:00"), 0.6)]
  board = board_at(clock("06:40"), equator_site(["a1 a2"]), entries)
  expect outlook_of(board, "A").facts.buds is some(buds) and buds > 0
}

test "starting the fan in the minute of a reading doesn't take that reading's curve away" {
  site = equator_site(["a1 a2"])
  entries = clearing("a2", 1.0, 0.2)
    + [by_hand("a1", clock("23:30"), 2.2), by_hand("a1", clock("00:15"), 1.6)]
    + [by_hand("a1", clock("01:00"), 1.0), fan_switch("A", clock("01:00"), true)]
  expect is_about(low_of(board_at(clock(each("01:00", "02:00")), site, entries), "A"), -2.6)
}

test "a sensor keeps to what was shown at a reading that was taken before it proved stuck" {
  site = equator_site(["a1 a2"])
  entries = holding("a1", 15.0, clock("21:00"), clock("08:00"), hollow_night())
    + [by_hand("a1", clock("21:35"), 3.7), by_hand("a1", clock("22:45"), 2.5)]
  earlier = board_at(clock("22:45"), site, entries)
  board = board_at(clock("23:30"), site, entries)
  expect earlier.weather.distrusted.is_empty() and board.weather.distrusted.has("a1")
  expect_as_steep(board, earlier, clock("22:45"), 2.5)
}

// Checks that A's curve is far too steep at 02:30, until a reading's line is taken out of the log.
fn expect_to_be_mended_by_removing(time: Str) {
  var screen = watching(clock("02:30"), equator_site(["a1 a2"]))
  expect low_of(screen.app.board, "A") is some(low) and low < -20
  expect screen.headline().starts_with("GO NOW")

  kept = io.read_text("logs/board.csv").lines().filter(line => not line.contains("T{time}:"))
  io.save("logs/board.csv", kept.map(line => "{line}\n").join(""))
  screen.catch_up(clock("02:30"))
  expect_to_leave(screen.app.board, "A", about: "03:02", low: -3.1)
}

test "a mistyped reading keeps the curve too steep, until its line is removed" {
  log(through(clock("02:30"), silent_after(clock("23:00"), "a1", hollow_night())))
  readings: List<(Text, Temperature)> = [("00:00", -14.0), ("00:01", 1.4), ("02:30", -0.5)]
  log(readings.map(((time, found)) => by_hand("a1", clock(time), found)), "board.csv")
  expect_to_be_mended_by_removing("00:00")
}

test "so does a true one that's taken soon after the sensor jumped" {
  log(through(clock("02:30"), holding("a1", -9.0, clock("23:05"), clock("08:00"), hollow_night())))
  log([by_hand("a1", clock("23:30"), 1.8), by_hand("a1", clock("02:30"), -0.5)], "board.csv")
  expect_to_be_mended_by_removing("23:30")
}

type Gap = Int where 1 <= it <= 150
type Offset = Degrees where -4.0 <= it <= 4.0
type Wait = Int where 0 <= it <= 120
type Fan = own | other

// The adviser reads a1 `gap` minutes after the last visit, and finds it `offset` from its drawn
// air. They may then start a fan, in the same minute.
data Visit { gap: Gap, offset: Offset, starts: Fan? }

// Returns when a1 last changed before it died after `last`, if that counts.
fn last_sound_change(death: Death, last: Minute, night: [Entry]) -> Minute? {
  changed = last_change("a1", last, night)
  match death {
    :falls_silent | :logs_faults | :jumps_and_sticks => changed
    :sticks | :sticks_and_falls_silent => last_change("a1", changed - 5, night)
    :died_last_night | :never_logs | :runs_ahead => none
  }
}

// A line that's dated 11:00 was logged ahead of its time, so it's there all night.
fn drawn_board(now: Minute, entries: [Entry]) -> Board {
  logged = entries.filter(entry => entry.minute <= now or entry.minute == clock("11:00"))
  Board.of(equator_site(["a1", "b1"]), history_of(logged), now)
}

// Checks that A falls from a reading by at least as much as an `earlier` board had it fall over the
// same minutes. That's a difference of two rounded numbers, so it may be a tenth off.
fn expect_as_steep(board: Board, earlier: Board, read_at: Minute, found: Degrees) {
  (outlook, before) = (outlook_of(board, "A"), outlook_of(earlier, "A"))
  start = before.projected(read_at) else return
  for minute in board.weather.now..=equator_night().coldest() {
    fall = start - (before.projected(minute) else panic("it has a curve"))
    expect outlook.projected(minute) is some(projected) and projected <= found - fall + 0.1
  }
}

test "however a dead sensor is read, it cools as steeply as at its last change and each reading" (
  airs: [Air; 2],
  death: Death,
  dies: DarkTime,
  visits: [Visit; 3],
  wait: Wait,
) {
  (last, night) = (dies.minute(), airs[0].entries("a1") + airs[1].entries("b1"))
  (logged, changed) = (death.befall("a1", last, night), last_sound_change(death, last, night))
  air = history_of(night).logged["a1"]
  var entries = copy logged, shown = [changed].filter_map(minute => drawn_board(try minute, logged))
  var read_at = last
  for visit in visits {
    read_at += visit.gap
    if read_at > equator_night().coldest() { return }
    found = (air.at(read_at, 5) else panic("the air is drawn all night")) + visit.offset
    entries.push(by_hand("a1", read_at, found))
    shown.push(drawn_board(read_at, entries))
    if visit.starts is some(fan) {
      entries.push(fan_switch(if fan is :own { "A" } else { "B" }, read_at, true))
      shown.push(drawn_board(read_at, entries))
    }

    // A sensor passes for working for a while after it falls silent or sticks.
    is_silent = history_of(logged).logged.get("a1")?.at(read_at, 15) is none
    for now in [read_at, min(read_at + wait, equator_night().coldest())] {
      board = drawn_board(now, entries)
      if not is_silent and not board.weather.distrusted.has("a1") { continue }
      if now <= read_at + 15 { expect outlook_of(board, "A").facts.buds == found }
      for earlier in shown { expect_as_steep(board, earlier, read_at, found) }
    }
  }
}
