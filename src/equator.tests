// A site at the equator, its made-up nights and its screen, for the tests of the projection.
import zone { Zone }
import extra/term_ui as ui
import ./app { App }
import ./board { Board }
import ./fixtures { history_of, reading, utc }
import ./history { Entry }
import ./night { Night }
import ./outlook { Outlook }
import ./site { Site }
import ./units { Degrees, Minute, Temperature }
import ./view

// Takes the bud sensors of each block, as in "a1 a2". That one is called A, and its pole is ap.
// Each fan is 25 minutes from base, and 10 from the others.
pub fn site_of(blocks: [Str]) -> Site {
  described = blocks.map(sensors => {
    """
      \{"name": "{sensors[..1].upper_ascii()}", "tolerates": -2.2, "minutes_to_fan": 5,
        "sensors": ["{sensors.replace(" ", `", "`)}"], "pole": "{sensors[..1]}p"}
      """
  })

  source = """
    \{"unit": "C", "latitude": 0, "longitude": 0,
      "orchards": [\{"name": "Home", "drive_minutes": 20, "blocks": [{described.join(",")}]}]}
    """

  Site.parse(source) catch e { panic("{e.reason}") }
}

// Returns the minute tonight when UTC shows this time. The sun sets at 18:11, and rises at 06:04.
pub fn at(time: Str) -> Minute {
  utc("2027-01-{if time < "12:00" { "11" } else { "10" }}T{time}:00Z")
}

pub fn tonight() -> Night { Night.containing(site_of(["a1"]), at("22:00")) }

// Returns a sensor's readings at each fifth minute.
pub fn logging(sensor: Str, from: Minute, through: Minute, air: fn(Minute) -> F64) -> List<Entry> {
  var entries = List<Entry>()
  for minute in from..=through by 5 { entries.push(reading(sensor, minute, rounded(air(minute)))) }
  entries
}

pub fn rounded(air: F64) -> Degrees { Degrees.from_float(air, :half_up) else panic("it's finite") }

pub fn clear(sensor: Str, warmer: F64 = 0.0, rate: F64 = 0.5) -> List<Entry> {
  sunset = at("18:11")
  logging(sensor, at("18:15"), at("08:00"), minute => {
    11.1 + warmer - rate * F64(minute - sunset).sqrt()
  })
}

// It falls 0.2 degrees an hour until 23:30, and then by `late_fall`.
pub fn clearing(sensor: Str, warmer: F64 = 0.0, late_fall: F64 = 0.8) -> List<Entry> {
  clears = at("23:30")
  logging(sensor, at("18:30"), at("08:00"), minute => {
    2.2 + warmer - F64(minute - clears) / 60.0 * if minute < clears { 0.2 } else { late_fall }
  })
}

pub fn clearing_night() -> List<Entry> { clearing("a1") + clearing("ap", 4.0) }

// a1 is in a hollow, and cools much faster than a2.
pub fn hollow_night() -> List<Entry> {
  clear("a1", rate: 0.52) + clear("a2", rate: 0.3) + clear("ap", 5.0, 0.52)
}

pub fn through(minute: Minute, entries: [Entry]) -> List<Entry> {
  entries.filter(entry => entry.minute <= minute)
}

pub fn silent_after(last: Minute, sensor: Str, entries: [Entry]) -> List<Entry> {
  entries.filter(entry => {
    entry.minute <= last or entry.event is not :reading(name, _) or name != sensor
  })
}

pub fn last_night(entries: [Entry]) -> List<Entry> {
  through(at("06:00"), entries).map(entry => Entry { ..entry, minute: entry.minute - 1440 })
}

// Puts one number, or faults, in place of a sensor's readings in a span.
pub fn holding(
  sensor: Str,
  number: Temperature?,
  from: Minute,
  last: Minute,
  entries: [Entry],
) -> List<Entry> {
  entries.map(entry => match entry.event {
    :reading(name, _) if name == sensor and from <= entry.minute <= last =>
      reading(sensor, entry.minute, number)
    else => entry
  })
}

pub fn by_hand(sensor: Str, minute: Minute, temperature: Temperature) -> Entry {
  Entry { minute, event: :hand_reading(sensor, temperature) }
}

// Later entries aren't logged yet.
pub fn board_at(now: Minute, site: Site, entries: [Entry]) -> Board {
  Board.of(site, history_of(through(now, entries)), now)
}

pub fn outlook_of(board: Board, block: Str) -> read Outlook {
  (board.rows.first_where(row => row.place.block == block) else panic("it has a row")).outlook
}

pub fn low_of(board: Board, block: Str) -> Degrees? {
  outlook_of(board, block).projected(board.weather.night.coldest())
}

// Returns the screen's lines, with single spaces. The headline is line 1, and the rows begin at 3.
pub fn screen_at(now: Minute, site: Site, entries: [Entry]) -> List<Text> {
  history = history_of(through(now, entries))
  var app = App.new(site, Zone.new_utc(), history, now), session = ui.Session.new((80, 24))
  frame = session.render((edit provider) => with ui.View = edit provider {
    _ = view.show(edit app, history)
  })

  frame.text().lines().map(line => line.words().list().join(" "))
}

pub fn is_about(found: Degrees?, expected: Degrees) -> Bool {
  found is some(degrees) and (degrees - expected).abs() <= 0.2
}

pub fn expect_to_leave(board: Board, block: Str, about: Str, low: Degrees) {
  trip = board.trip_to(block) else panic("{block}'s fan isn't on the round")
  expect (trip.leave_by - at(about)).abs() <= 10 and is_about(low_of(board, block), low)
}

// Checks that a block's Low is no warmer than on the `other` board, and its times are no later.
pub fn expect_no_milder(board: Board, other: Board, block: Str) {
  (outlook, bound) = (outlook_of(board, block), outlook_of(other, block))
  if low_of(other, block) is some(most) { expect low_of(board, block) is some(low) and low <= most }
  if bound.facts.due is some(latest) { expect outlook.facts.due is some(due) and due <= latest }

  if bound.limit_at is some(latest) { expect outlook.limit_at is some(limit) and limit <= latest }
}

expect tonight().sunset == at("18:11") and tonight().sunrise == at("06:04")
