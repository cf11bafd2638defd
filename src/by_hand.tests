// These tests check what a reading by hand does to the projection.
import ./entry { Entry }
import ./fixtures/boards { board_at, expect_no_milder, expect_to_leave, low_of, outlook_of }
import ./fixtures/nights {
  by_hand, clearing, clearing_night, clock, equator_clear, history_of, silent_after,
}
import ./fixtures/screens { screen_at }
import ./fixtures/sites { equator_site }
import ./units { Degrees, Minute }

test "a warmer reading of a sensor that works leaves the headline and the row as they were" {
  site = equator_site(["a1"])
  expect_to_leave(board_at(clock("01:00"), site, clearing_night()), "A", about: "03:46", low: -2.6)
  (now, entered) = (clock(each("01:00", "01:30")), by_hand("a1", clock("01:00"), each(2.2, 3.5)))
  expect screen_at(now, site, clearing_night() + [entered]).lines()[..4]
    == screen_at(now, site, clearing_night()).lines()[..4]
}

test "a colder one counts" {
  board = board_at(
    clock("01:00"),
    equator_site(["a1"]),
    clearing_night() + [by_hand("a1", clock("01:00"), 0.5)],
  )
  expect outlook_of(board, "A").facts.buds == 0.5 and low_of(board, "A") == -3.4
  expect board.to_come[0].leave_by < clock("03:15")
}

test "and doesn't put the fan off later on" {
  (now, site) = (clock("01:00"), equator_site(["a1"]))
  board = board_at(now, site, clearing_night() + [by_hand("a1", clock("23:40"), -0.5)])
  expect low_of(board, "A") is some(low) and low <= -2.6
  expect board.to_come[0].leave_by <= board_at(now, site, clearing_night()).to_come[0].leave_by
}

type Sensor = a1 | a2 | b1
type Offset = Degrees where -4.0 <= it <= 4.0
type MinutesAfterEight = Int where 30 <= it <= 600
type Ago = Int where 0 <= it <= 100

// It's `offset` from what its sensor showed, `ago` minutes before the board is looked at.
data Check { sensor: Sensor, ago: Ago, offset: Offset }
data Silence { sensor: Sensor, ago: Ago }

// Returns none if the sensor wasn't working then.
fn Check.entry(self, now: Minute, logged: [Entry]) -> Entry? {
  shown = try history_of(logged).measured(@sensor.name, now - @ago, 15)
  by_hand(@sensor.name, now - @ago, shown + @offset)
}

test "no reading by hand of a sensor that works makes a Low warmer, or a fan due later" (
  check: Check,
  others: [Check?; 2],
  minutes: MinutesAfterEight,
  silence: Silence?,
  is_clear: Bool,
  is_seldom: Bool,
) {
  (site, now) = (equator_site(["a1 a2", "b1"]), clock("20:00") + minutes)
  var logged = if is_clear {
    equator_clear("a1", 11.1) + equator_clear("a2", 11.6, 0.4) + equator_clear("b1", 12.1)
  } else {
    clearing("a1") + clearing("a2", 0.5, 0.3) + clearing("b1", 1.0)
  }

  if is_seldom { logged.retain(entry => entry.minute % 15 == 0) }
  if silence is some(from) {
    logged = silent_after(now - from.ago, from.sensor.name, logged)
  }

  entries = logged + others.filter_map(other => try (try other).entry(now, logged))
  entered = check.entry(now, logged) else return
  (without, board) = (board_at(now, site, entries), board_at(now, site, entries + [entered]))
  for block in ["A", "B"] {
    expect_no_milder(board, without, block)

    // A warmer one changes nothing, so long as its sensor works.
    if check.offset > 0 and silence?.sensor != check.sensor {
      expect_no_milder(without, board, block)
    }
  }
}
