// These tests check what a reading by hand does to the projection.
import ./equator {
  at, board_at, by_hand, clearing, expect_to_leave, low_of, outlook_of, screen_at, site_of,
}
import ./history { Entry }

fn clearing_night() -> List<Entry> { clearing("a1") + clearing("ap", 4.0) }

test "a warmer reading of a sensor that works leaves the headline and the row as they were" {
  site = site_of(["a1"])
  expect_to_leave(board_at(at("01:00"), site, clearing_night()), "A", about: "03:46", low: -2.6)
  (now, entered) = (at(each("01:00", "01:30")), by_hand("a1", at("01:00"), each(2.2, 3.5)))
  expect screen_at(now, site, clearing_night() + [entered])[..4]
    == screen_at(now, site, clearing_night())[..4]
}

test "a colder one counts" {
  board =
    board_at(at("01:00"), site_of(["a1"]), clearing_night() + [by_hand("a1", at("01:00"), 0.5)])
  expect outlook_of(board, "A").facts.buds == 0.5 and low_of(board, "A") == -3.4
  expect board.trips[0].leave_by < at("03:15")
}

test "and doesn't put the fan off later on" {
  (now, site) = (at("01:00"), site_of(["a1"]))
  board = board_at(now, site, clearing_night() + [by_hand("a1", at("23:40"), -0.5)])
  expect low_of(board, "A") is some(low) and low <= -2.6
  expect board.trips[0].leave_by <= board_at(now, site, clearing_night()).trips[0].leave_by
}
