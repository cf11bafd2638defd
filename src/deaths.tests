// Drawn nights, and the ways that a sensor can die in one, for the generated tests of estimates.
import ./equator { at, holding, logging, silent_after }
import ./fixtures { history_of }
import ./history { Entry }
import ./units { Minute }

pub type Percent = Int where 0 <= it <= 100
pub type Evening = Int where 0 <= it <= 110  // in readings after 19:00
pub type Death = falls_silent | logs_faults | sticks | jumps_and_sticks

// A sensor's air falls by the root of the time, and from `turns` on by a steady rate of its own.
pub data Air { early: Percent, turns: Evening, late: Percent }

pub fn Air.entries(self, sensor: Str) -> List<Entry> {
  turns = at("19:00") + 5 * @turns
  logging(sensor, at("18:15"), at("08:00"), minute => {
    early = (0.2 + F64(@early) / 250.0) * F64(min(minute, turns) - at("18:11")).sqrt()
    11.1 - early - F64(@late + 20) / 6000.0 * F64(max(minute - turns, 0))
  })
}

// Returns the entries with a sensor dead after `last`, and when its true number last changed.
pub fn Death.befall(self, sensor: Str, last: Minute, entries: [Entry]) -> (List<Entry>, Minute) {
  logged = history_of(entries).logged[sensor]
  number = logged.at(last, 0)
  var changed = last
  while logged.at(changed - 5, 0) == number { changed -= 5 }
  dead = match self {
    :falls_silent => silent_after(last, sensor, entries)
    :logs_faults => holding(sensor, none, last + 1, at("08:00"), entries)
    :sticks => holding(sensor, number, last + 1, at("08:00"), entries)
    :jumps_and_sticks => holding(sensor, 15.0, last + 1, at("08:00"), entries)
  }

  (dead, changed)
}
