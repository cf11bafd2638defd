// These tests check which readings the projection goes by.
import ./board { Board }
import ./entry { Entry }
import ./fixtures/boards { board_at, expect_to_leave }
import ./fixtures/nights {
  by_hand, clock, equator_clear, history_of, holding, last_night, logging, reading, through,
}
import ./fixtures/sites { equator_site }
import ./report
import ./units { Temperature }
import ./wording { degrees }

// B is 3 degrees warmer than A, whose sensor logs one number from dusk through `last`.
fn stuck_until(last: Str, number: Temperature) -> List<Entry> {
  holding("a1", number, clock("18:15"), clock(last), equator_clear("a1", 11.1))
    + equator_clear("ap", 15.1)
    + equator_clear("b1", 14.1)
    + equator_clear("bp", 18.1)
}

test "a sensor that works again isn't projected by the number that it was stuck on" {
  board = board_at(
    clock(each("01:00", "02:00")),
    equator_site(["a1", "b1"]),
    stuck_until("00:45", each(0.0, 8.0)),
  )
  expect_to_leave(board, "A", about: "03:48", low: -2.5)
}

test "nor is a site's only bud sensor" {
  board = board_at(clock("01:00"), equator_site(["a1"]), stuck_until("00:10", 0.0))
  expect_to_leave(board, "A", about: "03:48", low: -2.5)
}

test "that number is still on the record" {
  history = history_of(through(clock("02:00"), stuck_until("00:45", 0.0)))
  expect report.cold_record(equator_site(["a1", "b1"]), history, clock("02:00")).lines()[1..]
    == ["2027-04-10,Home,A,-2.2,0,0.0,399,0", "2027-04-10,Home,B,-2.2,0,3.3,4,0"]
}

// In readings after 18:15. A spell of 25 readings lasts two hours.
type Onset = Int where 0 <= it <= 90
type Length = Int where 25 <= it <= 50
type Wait = Int where 0 <= it <= 150
type Number = Temperature where -9 <= it <= 12
type Sensor = a1 | a2 | b1
data Sticking { sensor: Sensor, onset: Onset, length: Length, number: Number, was_last_night: Bool }

fn projections(board: Board) -> List<Text> {
  board.rows.map(row => {
    outlook = row.outlook
    times = [outlook.facts.due, outlook.limit_at].map(minute => minute else 0)
    "{row.place.block} {degrees(outlook.facts.buds)} {degrees(board.low(row))} {times} {outlook.advice}"
  })
}

test "once any sensor works again, the board is as if it had logged faults" (
  sticking: Sticking,
  wait: Wait,
  silent: Sensor?,
  read_at: Wait?,
) {
  site = equator_site(["a1 a2", "b1"])
  night = equator_clear("a1", 11.1)
    + equator_clear("a2", 12.1, 0.4)
    + equator_clear("b1", 13.1)
    + equator_clear("ap", 15.1)
    + equator_clear("bp", 17.1)
  start = clock("18:15") + 5 * sticking.onset - if sticking.was_last_night { 1440 } else { 0 }
  last = start + 5 * (sticking.length - 1)
  (sensor, now) = (sticking.sensor.name, max(last + 5, clock("19:30")) + wait)

  // Another sensor may have been silent all tonight, so that it's estimated by the hollows.
  var entries = (last_night(night) + night).filter(entry => {
    entry.minute < clock("18:00")
      or silent == sticking.sensor
      or entry.event is not :reading(name, _)
      or name != silent?.name
  })

  if read_at is some(after) { entries.push(by_hand(sensor, start + after, 3.0)) }

  // If the air was at that number on either side of the spell, the spell would be a longer one.
  if [start - 5, last + 5].any(minute => entries.has(reading(sensor, minute, sticking.number))) {
    return
  }

  stuck = board_at(now, site, holding(sensor, sticking.number, start, last, entries))
  expect projections(stuck)
    == projections(board_at(now, site, holding(sensor, none, start, last, entries)))
}

test "so it is if most of the spell was before sunset" {
  (site, now) = (equator_site(["a1"]), clock("21:00"))
  night = logging("a1", clock("12:00"), clock("18:10"), _ => 11.1)
    + equator_clear("a1", 11.1)
    + equator_clear("ap", 15.1)
  stuck =
    board_at(now, site, holding("a1", 0.0, clock(each("12:00", "17:30")), clock("19:30"), night))
  faulty = board_at(now, site, holding("a1", none, clock("12:00"), clock("19:30"), night))
  expect projections(stuck) == projections(faulty) and stuck.to_come.size == 1
}
