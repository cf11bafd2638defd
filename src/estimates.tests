// These tests follow a dead sensor's estimate through the night.
import ./equator {
  at, board_at, clear, clearing, expect_to_leave, holding, is_about, outlook_of, screen_at,
  silent_after, site_of,
}
import ./history { Entry }

// a1 is in a hollow, and cools much faster than a2.
fn hollow_night() -> List<Entry> {
  clear("a1", rate: 0.52) + clear("a2", rate: 0.3) + clear("ap", 5.0, 0.52)
}

fn hollow_is_silent() -> List<Entry> { silent_after(at("23:00"), "a1", hollow_night()) }

fn hollow_is_stuck() -> List<Entry> { holding("a1", 2.3, at("23:00"), at("08:00"), hollow_night()) }

test "a hollow goes on cooling after its sensor dies" {
  site = site_of(["a1 a2"])
  for time in ["23:00", "00:05", "02:00"] {
    expect_to_leave(board_at(at(time), site, hollow_is_silent()), "A", about: "03:03", low: -3.1)
  }

  expect_to_leave(board_at(at("02:00"), site, hollow_is_stuck()), "A", about: "03:03", low: -3.1)
}

test "and the alarm rings once its fan is late" {
  (now, site) = (at("05:00"), site_of(["a1 a2"]))
  entries = each(hollow_is_silent(), hollow_is_stuck())
  expect is_about(outlook_of(board_at(now, site, entries), "A").facts.buds, -2.1)
  screen = screen_at(now, site, entries)
  expect screen[1] == "GO NOW to start the fan in A, 25m away. 1 fan will be late."
  expect screen.has("ALARM (s silences): A needs its fan")
}

test "a fan stays on the round when its sensor dies under a sky that has cleared" {
  site = site_of(["a1 a2"])
  entries =
    silent_after(at("01:00"), "a1", clearing("a1") + clearing("a2", 1.0, 0.2) + clearing("ap", 4.0))
  expect_to_leave(
    board_at(at(each("02:00", "02:05")), site, entries),
    "A",
    about: "03:46",
    low: -2.6,
  )
  expect screen_at(at("06:00"), site, entries)[1].starts_with("GO NOW to start the fan in A")
}
