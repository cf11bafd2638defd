// Which readings the projection may go by. The record has them all, just as they were logged.
import ./ahead
import ./history { History }
import ./night { Night }
import ./series { Reading, Series }
import ./site { Rules, Site }
import ./stuck
import ./units { Minute, Temperature }

// What one bud sensor has to say of one night.
pub type Testimony {
  // A number that it was stuck on, and has since let go of, is here as faults.
  pub readonly logged: Series,
  by_hand: Series,
  pub readonly is_ahead: Bool,
  sunset: Minute,
  dead_after: Int,
}

// Has every bud sensor.
pub type Evidence = Map<Text, Testimony>

pub fn gather(site: Site, history: History, night: Night, now: Minute) -> Evidence {
  Map.of(site.bud_sensors().keys(), sensor => {
    (sensor, Testimony.of(history, sensor, night, now, site.rules))
  })
}

fn Testimony.of(
  history: History,
  sensor: Str,
  night: Night,
  now: Minute,
  rules: Rules,
) -> Testimony {
  (from, through) = (night.start - rules.dead_after, min(now, night.end() - 1))
  var logged = history.logged.get(sensor)?.part(from, through) else Series.new()
  for spell in stuck.spells(history, sensor, night, through, rules.stuck_after) {
    if spell.until is some(until) { logged.mark_faulty(spell.from, until) }
  }

  Testimony {
    logged,
    by_hand: history.by_hand.get(sensor)?.part(from, through) else Series.new(),
    is_ahead: ahead.is_ahead(history, sensor, now),
    sunset: night.sunset,
    dead_after: rules.dead_after,
  }
}

// Returns what it shows at this minute, or the colder if it has also just been read by hand.
pub fn Testimony.measured(self, minute: Minute) -> Temperature? {
  logged = @logged.at(minute, @dead_after)
  by_hand = @by_hand.at(minute, @dead_after) else return logged
  min(by_hand, logged else by_hand)
}

// Returns its readings of both kinds since sunset, in order. With `logged_through`, the logger's
// readings end there, and only those by hand go on.
pub fn Testimony.readings(self, through: Minute, logged_through: Minute? = none) -> List<Reading> {
  var readings = copy @logged.between(@sunset, logged_through else through)
  readings.extend(@by_hand.between(@sunset, through))
  readings.sort_by(reading => reading.minute)
  readings
}

// Returns when it began to repeat the last number that it logged since sunset, faults aside, or
// none if that number is new. Until the number changes, the sensor may be stuck.
pub fn Testimony.repeating_since(self, through: Minute) -> Minute? {
  var shown: Temperature? = none, since: Minute? = none
  for reading in reverse @logged.between(@sunset, through) {
    if reading.temperature is none { continue }
    if shown is none {
      shown = reading.temperature
    } else if reading.temperature == shown {
      since = reading.minute
    } else {
      break
    }
  }

  since
}
