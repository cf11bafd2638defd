// These tests check which readings the projection goes by.
import ./equator { at, board_at, clear, expect_to_leave, holding, site_of, through }
import ./fixtures { history_of }
import ./history { Entry }
import ./report
import ./units { Temperature }

// B is 3 degrees warmer than A, whose sensor logs one number from dusk through `last`.
fn stuck_until(last: Str, number: Temperature) -> List<Entry> {
  holding(number, at("18:15"), at(last), clear("a1"))
    + clear("ap", 4.0)
    + clear("b1", 3.0)
    + clear("bp", 7.0)
}

test "a sensor that works again isn't projected by the number that it was stuck on" {
  board = board_at(
    at(each("01:00", "02:00")),
    site_of(["a1", "b1"]),
    stuck_until("00:45", each(0.0, 8.0)),
  )
  expect_to_leave(board, "A", about: "03:48", low: -2.5)
}

test "nor is a site's only bud sensor" {
  board = board_at(at("01:00"), site_of(["a1"]), stuck_until("00:10", 0.0))
  expect_to_leave(board, "A", about: "03:48", low: -2.5)
}

test "that number is still on the record" {
  history = history_of(through(at("02:00"), stuck_until("00:45", 0.0)))
  expect report.cold_record(site_of(["a1", "b1"]), history, at("02:00")).lines()[1..]
    == ["2027-01-10,Home,A,-2.2,0,0.0,399,0", "2027-01-10,Home,B,-2.2,0,3.3,4,0"]
}
