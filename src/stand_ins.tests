// These tests follow a dead sensor that's read by hand.
import system { FakeDisk }
import zone { Zone }
import ./board { Board }
import ./equator {
  at, board_at, by_hand, clearing, clearing_night, expect_to_leave, holding, hollow_night, is_about,
  logging, low_of, outlook_of, screen_at, silent_after, site_of, through,
}
import ./history { Entry }
import ./log_line
import ./logs { Logs }
import ./units { Temperature }

with Fs, Disk, FileInfo, FileControl = FakeDisk.new()

// On the clearing night, a1 is silent after 01:00, and is then read once.
fn silent_and_read(time: Str, temperature: Temperature) -> List<Entry> {
  silent_after(at("01:00"), "a1", clearing_night()) + [by_hand("a1", at(time), temperature)]
}

test "the fan stays on the round when a true reading lapses" {
  (site, entries) = (site_of(["a1"]), silent_and_read("02:10", 0.1))
  for time in ["02:10", "02:30"] {
    expect_to_leave(board_at(at(time), site, entries), "A", about: "03:31", low: -2.8)
  }

  screen = screen_at(at("05:55"), site, entries)
  expect screen[1].starts_with("GO NOW to start the fan in A")
  expect screen.has("ALARM (s silences): A needs its fan")
}

test "a reading that's colder than the estimate doesn't make all safe" {
  (site, entries) = (site_of(["a1"]), silent_and_read("02:35", -0.3))
  (standing, lapsed) = (board_at(at("02:35"), site, entries), board_at(at("03:00"), site, entries))
  expect outlook_of(standing, "A").facts.buds == -0.3
  expect not outlook_of(standing, "A").facts.is_estimated
  expect outlook_of(lapsed, "A").facts.is_estimated
  for board in [standing, lapsed] { expect_to_leave(board, "A", about: "03:29", low: -2.7) }
}

test "and a restart shows the same" {
  site = site_of(["a1"])
  for entry in through(at("01:00"), clearing("a1")) + through(at("03:00"), clearing("ap", 4.0)) {
    Fs.files.get_or_insert("logs/home.csv", []).extend(log_line.write(entry, Zone.new_utc()))
  }

  var running = Logs.new("logs", site, Zone.new_utc())
  running.sync(at("02:35"))
  running.record(by_hand("a1", at("02:35"), -0.3))
  now = at("03:00")
  running.sync(now)

  var restarted = Logs.new("logs", site, Zone.new_utc())
  restarted.sync(now)
  board = Board.of(site, restarted.history, now)
  expect board.rows == Board.of(site, running.history, now).rows
  expect_to_leave(board, "A", about: "03:29", low: -2.7)
}

test "a warmer reading still sets the number" {
  (site, entries) = (site_of(["a1"]), silent_and_read("02:35", 3.0))
  (standing, lapsed) = (board_at(at("02:35"), site, entries), board_at(at("03:00"), site, entries))
  expect outlook_of(standing, "A").facts.buds == 3.0 and is_about(low_of(standing, "A"), 0.6)
  expect screen_at(at("02:35"), site, entries)[1].starts_with("All safe.")
  expect outlook_of(lapsed, "A").facts.is_estimated and is_about(low_of(lapsed, "A"), 0.6)
  expect screen_at(at("03:00"), site, entries)[3].ends_with("keep watch")
}

test "a silent hollow goes on cooling as a hollow once it's read" {
  site = site_of(["a1 a2"])
  entries = silent_after(at("23:00"), "a1", hollow_night()) + [by_hand("a1", at("01:00"), 0.6)]
  for time in ["01:00", "01:20"] {
    expect_to_leave(board_at(at(time), site, entries), "A", about: "03:00", low: -3.1)
  }

  expect screen_at(at("03:15"), site, entries)[1]
    == "GO NOW to start the fan in A, 25m away. 1 fan will be late."
}

test "so does a stuck one, whatever number it holds" {
  entries = holding("a1", each(2.3, -9.0), at("23:05"), at("08:00"), hollow_night())
    + [by_hand("a1", at("02:30"), -0.5)]
  board = board_at(at(each("02:30", "02:50")), site_of(["a1 a2"]), entries)
  expect_to_leave(board, "A", about: "03:02", low: -3.1)
}

test "a sensor that has logged nothing keeps to its earlier readings by hand" {
  site = site_of(["a1 a2"])
  readings: List<(Text, Temperature)> = [
    ("23:30", 2.2),
    ("00:15", 1.6),
    ("01:00", 1.0),
    ("02:35", -0.3),
  ]
  entries = clearing("a2", 1.0, 0.2)
    + clearing("ap", 4.0)
    + readings.map(((time, temperature)) => by_hand("a1", at(time), temperature))
  for time in ["01:00", "01:30"] {
    expect_to_leave(board_at(at(time), site, entries), "A", about: "03:45", low: -2.6)
  }

  expect_to_leave(board_at(at("02:35"), site, entries), "A", about: "03:28", low: -2.7)
}

test "a sensor that works again lets go of its steeper curve" {
  site = site_of(["a1"])
  cloudy =
    logging("a1", at("03:00"), at("05:00"), minute => if minute % 10 == 0 { -0.3 } else { -0.4 })
  entries = silent_and_read("02:35", -0.3) + cloudy
  expect low_of(board_at(at("05:00"), site, entries), "A") == -0.7
  expect screen_at(at("05:00"), site, entries)[1].starts_with("All safe.")
}
