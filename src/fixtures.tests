// A small site that the tests share.
import time
import zone { Zone }
import ./history { Entry, History }
import ./night { Night }
import ./site { Site }
import ./units { Degrees, Minute, Temperature, minute_of }

pub const site_json = """
  \{"unit": "C", "latitude": 45, "longitude": 0, "orchards": [
    \{"name": "Home", "drive_minutes": 5, "blocks": [
      \{"name": "Hollow", "tolerates": -2, "also_count": [-4, 0],
       "sensors": ["h1", "h2"], "pole": "hp", "minutes_to_fan": 4},
      \{"name": "Bench", "tolerates": -2, "sensors": ["b1"]}]},
    \{"name": "Far", "drive_minutes": 20, "blocks": [
      \{"name": "Ridge", "tolerates": -1,
       "sensors": ["r1"], "pole": "rp", "minutes_to_fan": 6}]}]}
  """

pub fn small_site() -> Site {
  Site.parse(site_json) catch e { panic("{e.reason}") }
}

pub fn utc(timestamp: Str) -> Minute { minute_of(time.parse(timestamp) else panic("not a time")) }

// The night that the tests are set in. The sun sets at 18:38 UTC, and rises at 05:22.
pub fn april_night() -> Night { Night.containing(small_site(), utc("2027-04-10T22:00:00Z")) }

// Returns the minute in that night when UTC shows this time.
pub fn clock(hours_and_minutes: Str) -> Minute {
  minute = utc("2027-04-10T{hours_and_minutes}:00Z")
  if minute < april_night().start { minute + 1440 } else { minute }
}

pub fn reading(sensor: Str, minute: Minute, temperature: Temperature?) -> Entry {
  Entry { minute, event: :reading(sensor, temperature) }
}

pub fn fan_switch(block: Str, minute: Minute, is_on: Bool) -> Entry {
  Entry { minute, event: :fan(block, is_on) }
}

pub fn history_of(entries: [Entry]) -> History {
  var history = History.new()
  for entry in entries { history.add(entry) }
  history
}

// Returns a sensor's readings in a textbook night, at each fifth minute from sunset through
// `until`.
pub fn clear_night(sensor: Str, at_sunset: F64, rate: F64, until: Minute) -> List<Entry> {
  sunset = april_night().sunset
  var entries = List<Entry>()
  for minute in sunset..=until by 5 {
    degrees = Degrees.from_float(at_sunset - rate * F64(minute - sunset).sqrt(), :half_up)
    entries.push(reading(sensor, minute, degrees else panic("it's finite")))
  }

  entries
}

pub fn pacific_time() -> Zone {
  zone.parse_posix("PST8PDT,M3.2.0,M11.1.0") else panic("not a zone")
}
