// What to make of lines that are dated ahead of the board's clock. They're all kept, and judged
// afresh at each minute, so it doesn't matter when one was read.
import ./entry { Entry }
import ./history { History }
import ./units { Minute }

// A logger whose clock is further ahead than this would make old readings pass for fresh ones.
const max_minutes_ahead = 5

// A reading that's further ahead than this is a stray date, and says nothing of its logger's clock.
const max_clock_error = 24 * 60

// Whether a sensor has a reading, or a fault, that shows its logger's clock to be ahead.
pub fn is_ahead(history: History, sensor: Str, now: Minute) -> Bool {
  claim result
    == (history.logged.get(sensor) is some(series)
      and any reading in series.readings { 5 < reading.minute - now <= 24 * 60 })

  not history.logged_readings(sensor, now + max_minutes_ahead + 1, now + max_clock_error).is_empty()
}

// Returns the first minute at which a line's date no longer passes for a stray one.
pub fn stray_until(entry: Entry) -> Minute {
  entry.minute - if entry.event is :reading(_, _) { max_clock_error } else { max_minutes_ahead }
}
