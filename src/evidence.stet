// What each sensor has to say of a night. The board and the projection both go by this. The record
// has all the readings, just as they were logged.
part proofs/evidence

import ./ahead
import ./history { History }
import ./night { Night, minutes_per_day }
import ./series { Measurement, Series }
import ./site { Rules, Site }
import ./stuck { Spell }
import ./units { Minute, Temperature }

// What one sensor has to say of one night. A reading by hand is a *stand-in* if the sensor was
// dead then, and counts as the sensor's own would. Otherwise it's a *check*. In a fit or a hollow,
// even a cold check could make the night look milder, so a check may only add a heading, steepen
// its own sensor's last minutes or cool an estimate.
pub type Testimony {
  // A number that it was stuck on, and has since let go of, is here as faults.
  pub readonly logged: Frozen<Series>,
  by_hand: Series,
  spells: List<Spell>,
  // When its own lines showed that it's ahead, or had held one number for too long.
  discredited_at: Minute?,
  // When it went wrong, if it's distrusted.
  wrong_since: Minute?,
  sunset: Minute,
  // The last minute that it covers.
  through: Minute,
  dead_after: Int,
}

// Has every bud sensor.
pub type Evidence = Map<Text, Testimony>

pub fn gather(site: Site, history: History, night: Night, now: Minute) -> Evidence {
  Map.of(site.bud_sensors().keys(), sensor => {
    (sensor, Testimony.of(history, sensor, night, now, site.rules))
  })
}

pub fn Testimony.of(
  history: History,
  sensor: Str,
  night: Night,
  now: Minute,
  rules: Rules,
) -> Testimony {
  claim if night.start <= now < night.end() { result.is_of(history, sensor, night, now, rules) }

  (from, through) = (night.start - rules.dead_after, min(now, night.end() - 1))

  // A spell that has ended counts however much of it was before sunset.
  day_before = night.sunset - minutes_per_day
  spells = stuck.spells(history, sensor, day_before, through, rules.stuck_after)

  proof stuck.is_held_from_earlier(
    history, sensor, day_before, night.sunset, through, rules.stuck_after,
  )
  var discredited_at: Minute? = none, wrong_since: Minute? = none
  if ahead.is_ahead(history, sensor, now) {
    // Nothing tells when a clock went wrong, so that's taken to be all night.
    (discredited_at, wrong_since) = (from, from)
  } else if spells.last() is some(spell) and spell.until is none {
    discredited_at = stuck.found_at(history, sensor, night, through, rules.stuck_after)
    if discredited_at is not none { wrong_since = spell.from }
  }

  Testimony {
    logged: Frozen.of(blanked(history, sensor, from, through, spells)),
    by_hand: part_of(history.by_hand, sensor, from, through),
    spells,
    discredited_at,
    wrong_since,
    sunset: night.sunset,
    through,
    dead_after: rules.dead_after,
  }
}

fn part_of(sensors: Map<Text, Series>, sensor: Str, from: Minute, through: Minute) -> Series {
  claim ends_alike(result, sensors, sensor, from, through)
  claim result.readings.last() == sensors.get(sensor)?.last_in(from, through)

  sensors.get(sensor)?.part(from, through) else Series.new()
}

// Returns a sensor's readings in a span, with faults in place of each spell that has ended.
fn blanked(
  history: History,
  sensor: Str,
  from: Minute,
  through: Minute,
  spells: [Spell],
) -> Series {
  proved require every spell in spells { spell.is_by(through, history, sensor) }
  claim ends_alike(result, history.logged, sensor, from, through)

  var logged = part_of(history.logged, sensor, from, through)
  spec whole = logged
  for spell in spells {
    invariant logged.readings.last() == whole.readings.last()

    if spell.until is some(until) { logged.mark_faulty(spell.from, until) }
  }

  logged
}

pub fn Testimony.is_discredited(self, minute: Minute) -> Bool {
  @discredited_at is some(found) and found <= minute
}

pub fn Testimony.is_wrong(self, minute: Minute) -> Bool {
  @wrong_since is some(since) and since <= minute
}

// Returns the testimony of a sensor that's distrusted at this minute. If it isn't yet known to have
// gone wrong, then it's the cooling that has shown it to be stuck.
pub fn Testimony.marked_wrong(self, minute: Minute) -> Testimony {
  if @is_wrong(minute) { return self }
  since = @repeating_since(minute) else panic("a sensor that misses the cooling is repeating")
  Testimony { ..self, wrong_since: since }
}

// Returns the testimony as the board had it at an earlier minute. A sensor that has only since
// proved stuck was still believed, so its stand-ins were checks.
pub fn Testimony.as_known_at(self, minute: Minute) -> Testimony {
  if @is_discredited(minute) { self } else { Testimony { ..self, wrong_since: none } }
}

// Whether it can't have been stuck at an earlier minute, since its number was new then, or has
// since been turned into faults.
pub fn Testimony.is_cleared(self, minute: Minute) -> Bool {
  is_blanked = @spells.any(spell => spell.until is some(until) and spell.from <= minute < until)
  minute < @through and (is_blanked or @repeating_since(minute) is none)
}

// Returns the sensor's own current reading, or none if it's dead.
fn Testimony.own_reading(self, minute: Minute) -> Measurement? {
  if @is_wrong(minute) { none } else { @logged.current(minute, @dead_after) }
}

// Returns what the board shows for it: its own number, or its latest reading by hand, or of both
// the colder. It's none if it has to be estimated.
pub fn Testimony.shown(self, minute: Minute) -> Temperature? {
  own = @own_reading(minute)?.temperature
  by_hand = @by_hand.at(minute, @dead_after) else return own
  min(by_hand, own else by_hand)
}

// Returns the readings that it's projected from, of those that still stand at this minute.
pub fn Testimony.standing(self, minute: Minute) -> List<Measurement> {
  from = minute - @dead_after
  var readings = @stand_ins(from, minute).last_items(1) + @cold_checks(from, minute)
  if (@own_reading(minute) else @by_hand.current(minute, @dead_after)) is some(latest) {
    readings.push(latest)
  }

  readings
}

pub fn Testimony.is_dead(self, minute: Minute) -> Bool { @own_reading(minute) is none }

pub fn Testimony.has_stand_in(self, minute: Minute) -> Bool {
  not @stand_ins(minute - @dead_after, minute).is_empty()
}

fn Testimony.stand_ins(self, from: Minute, through: Minute) -> List<Measurement> {
  @by_hand.between(from, through)
    .filter_map(reading => reading.measurement())
    .filter(reading => @own_reading(reading.minute) is none)
}

pub fn Testimony.last_stand_in(self, now: Minute) -> Measurement? {
  @stand_ins(@sunset, now).last()
}

// Returns the checks in a span that were colder than the sensor, since its last stand-in. The other
// checks count for nothing.
pub fn Testimony.cold_checks(self, from: Minute, through: Minute) -> List<Measurement> {
  since = @stand_ins(from, through).last()?.minute else from
  taken = @by_hand.between(since, through).filter_map(reading => reading.measurement())
  taken.filter(check => {
    @own_reading(check.minute) is some(own) and check.temperature < own.temperature
  })
}

// Returns what it says of the hollows at this minute: the colder of its number and its stand-in.
// The caller leaves out a sensor that may be stuck.
pub fn Testimony.sample(self, minute: Minute) -> Temperature? {
  logged = @logged.at(minute, @dead_after)
  stand_in = @stand_ins(minute - @dead_after, minute).last()?.temperature else return logged
  min(stand_in, logged else stand_in)
}

// The same, or a colder check, which is what another sensor is estimated from.
pub fn Testimony.checked_sample(self, minute: Minute) -> Temperature? {
  sample = try @sample(minute)
  checked = @cold_checks(minute - @dead_after, minute).map(check => check.temperature).min()
  min(sample, checked else sample)
}

// Returns its numbers and stand-ins since sunset, in order. With `logged_through`, its own numbers
// end there, and only the stand-ins go on.
pub fn Testimony.readings(
  self,
  through: Minute,
  logged_through: Minute? = none,
) -> List<Measurement> {
  var readings = @logged.between(@sunset, logged_through else through)
    .filter_map(reading => reading.measurement())
  readings += @stand_ins(@sunset, through)
  readings.sort_by(reading => reading.minute)
  readings
}

// The same, without what it has logged since it went wrong.
pub fn Testimony.sound_readings(self, through: Minute) -> List<Measurement> {
  @readings(through, logged_through: @sound_through(through))
}

fn Testimony.sound_through(self, through: Minute) -> Minute {
  if @wrong_since is some(since) { min(since - 1, through) } else { through }
}

// Returns the readings from which a dead sensor's estimate goes on: its newest, its newest sound
// one, and the cold checks from when those were fresh.
pub fn Testimony.starting_points(self, now: Minute) -> List<Measurement> {
  newest = [@newest(now, logged_through: now), @newest_sound(now)].filter_map(reading => reading)
  checked_from = newest.map(reading => reading.minute - @dead_after).min() else @sunset
  newest + @cold_checks(max(checked_from, @sunset), now)
}

// Returns its last new number or stand-in. A number that it has gone on repeating isn't new.
fn Testimony.newest(self, now: Minute, logged_through: Minute) -> Measurement? {
  @readings(now, @repeating_since(logged_through) else logged_through).last()
}

// The same, without what it has logged since it went wrong. It may have gone wrong with a jump, and
// if its clock is ahead, its latest lines may be older than the last reading by hand.
pub fn Testimony.newest_sound(self, now: Minute) -> Measurement? {
  @newest(now, logged_through: @sound_through(now))
}

// Returns the minutes tonight when its own number last changed before it went wrong, if it has, and
// when it has been read by hand since.
pub fn Testimony.sightings(self, now: Minute) -> List<Minute> {
  sound = @sound_through(now)
  changed = @logged.between(@sunset, @repeating_since(sound) else sound)
    .last_where(reading => reading.temperature is not none)?.minute
  [changed].filter_map(minute => minute)
    + @by_hand.between(changed else @sunset, now).map(reading => reading.minute)
}

// Returns when it began to repeat the last number that it logged since sunset, faults aside, or
// none if that number is new. Until the number changes, the sensor may be stuck.
pub fn Testimony.repeating_since(self, through: Minute) -> Minute? {
  claim if result is some(since) { since <= through }

  var shown: Temperature? = none, since: Minute? = none
  for reading in reverse @logged.between(@sunset, through) {
    if reading.temperature is none { continue }
    if shown is none {
      shown = reading.temperature
    } else if reading.temperature == shown {
      since = reading.minute
    } else {
      break
    }
  }

  since
}
