// All that the logs have said: each sensor's readings, and the actions of the fans and the adviser.
import ./batch { Batch }
import ./entry { Action, Entry }
import ./night { Night }
import ./series { Reading, Series }
import ./units { Minute, Temperature }

pub type History {
  pub readonly logged: Map<Text, Series> = Map(),
  // These are kept apart, so that a broken sensor's next line doesn't override one.
  pub readonly by_hand: Map<Text, Series> = Map(),
  // In order of rank, and then as they were entered.
  actions: List<Action> = [],
}
  claim every i in 0..@actions.size {
    every j in 0..i { @actions[j].minute <= @actions[i].minute }
  }

pub fn History.new() -> History { History {} }

// An entry that's earlier than others has to move them all, so a log's lines go in a `Batch`.
pub fn History.add(edit self, entry: Entry, logger: Str? = none, is_provisional: Bool = false) {
  // A reading goes to its own sensor, and no entry is dropped.
  claim match entry.event {
    :reading(sensor, temperature) => @logged.get(sensor) is some(series)
      and series.accounts_for(Reading { minute: entry.minute, temperature })
    :hand_reading(sensor, temperature) => @by_hand.get(sensor) is some(series)
      and series.accounts_for(Reading { minute: entry.minute, temperature })
    else => @actions.any(action => action.minute == entry.minute and action.event == entry.event)
  }

  claim keeps_readings(old @logged, @logged) and keeps_readings(old @by_hand, @by_hand)
  claim every action in old @actions { @actions.has(action) }

  match entry.event {
    :reading(sensor, temperature) => {
      @logged.get_or_insert(sensor, Series.new()).add(Reading { minute: entry.minute, temperature })
    }
    :hand_reading(sensor, temperature) => {
      @by_hand.get_or_insert(sensor, Series.new())
        .add(Reading { minute: entry.minute, temperature })
    }
    :fan(_, _) | :arrival(_) | :departure(_) => {
      action = Action { minute: entry.minute, event: entry.event, logger, is_provisional }
      @actions.insert(@actions.partition_point(other => other.rank() <= action.rank()), action)
    }
  }
}

// The same as adding each of its entries in turn, but it takes about as long in any order.
pub fn History.add_all(edit self, take batch: Batch) {
  claim has_readings(@logged, (old batch).logged) and has_readings(@by_hand, (old batch).by_hand)
  claim keeps_readings(old @logged, @logged) and keeps_readings(old @by_hand, @by_hand)
  claim every action in old @actions + (old batch).actions { @actions.has(action) }

  Batch { logged, by_hand, actions } = take batch
  add_readings(edit @logged, logged)
  add_readings(edit @by_hand, by_hand)
  first = actions.map(action => action.minute).min() else return
  var later = @actions.split_off(@actions.partition_point(action => action.minute < first))
  later.append(actions)
  later.sort_by(action => action.rank())
  @actions.append(later)
}

fn add_readings(edit sensors: Map<Text, Series>, take added: Map<Text, List<Reading>>) {
  claim has_readings(sensors, old added) and keeps_readings(old sensors, sensors)

  for sensor, readings in take added {
    sensors.get_or_insert(sensor, Series.new()).add_all(readings)
  }
}

spec fn has_readings(sensors: Map<Text, Series>, added: Map<Text, List<Reading>>) -> Bool {
  every sensor, readings in added {
    sensors.get(sensor) is some(series)
      and every reading in readings { series.accounts_for(reading) }
  }
}

pub fn History.forget_provisional(edit self) {
  @actions.retain(action => not action.is_provisional)
}

spec fn keeps_readings(before: Map<Text, Series>, after: Map<Text, Series>) -> Bool {
  every sensor, series in before {
    after.get(sensor) is some(kept)
      and every reading in series.readings { kept.accounts_for(reading) }
  }
}

// Returns what a sensor shows at this minute, or none if it's dead or has never reported. If it has
// also just been read by hand, the colder counts.
pub fn History.measured(self, sensor: Str, minute: Minute, dead_after: Int) -> Temperature? {
  // It's one of the sensor's current readings, and no other is colder.
  claim if result is some(shown) { @is_showing(sensor, minute, dead_after, shown) }
  claim every other: Temperature {
    if @is_showing(sensor, minute, dead_after, other) { result is some(shown) and shown <= other }
  }

  logged = value_at(@logged, sensor, minute, dead_after)
  by_hand = @read_by_hand(sensor, minute, dead_after) else return logged
  min(by_hand, logged else by_hand)
}

spec fn History.is_showing(
  self,
  sensor: Str,
  minute: Minute,
  dead_after: Int,
  temperature: Temperature,
) -> Bool {
  (@logged.get(sensor) is some(logged) and is_showing(logged, minute, dead_after, temperature))
    or (@by_hand.get(sensor) is some(by_hand)
      and is_showing(by_hand, minute, dead_after, temperature))
}

spec fn is_showing(
  series: Series,
  minute: Minute,
  dead_after: Int,
  temperature: Temperature,
) -> Bool {
  any i in 0..series.readings.size {
    series.is_current(i, minute, dead_after) and series.readings[i].temperature == temperature
  }
}

pub fn History.read_by_hand(self, sensor: Str, minute: Minute, dead_after: Int) -> Temperature? {
  value_at(@by_hand, sensor, minute, dead_after)
}

fn value_at(
  sensors: Map<Text, Series>,
  sensor: Str,
  minute: Minute,
  dead_after: Int,
) -> Temperature? {
  (try sensors.get(sensor)).at(minute, dead_after)
}

pub fn History.logged_readings(self, sensor: Str, from: Minute, through: Minute) -> [Reading] {
  claim if @logged.get(sensor) is some(series) {
    result == series.readings.filter(reading => from <= reading.minute <= through)
  } else {
    result.is_empty()
  }

  series = @logged.get(sensor) else return []
  series.between(from, through)
}

// The same without its faults. Those are rare, so it's quicker to copy them all than to filter.
pub fn History.logged_numbers(self, sensor: Str, from: Minute, through: Minute) -> List<Reading> {
  claim result
    == @logged_readings(sensor, from, through).filter(reading => reading.temperature is not none)

  var numbers = copy @logged_readings(sensor, from, through)
  if numbers.any(reading => reading.temperature is none) {
    numbers.retain(reading => reading.temperature is not none)
  }

  numbers
}

// Returns the first minute in a span for which there's any reading.
pub fn History.first_reading(self, from: Minute, through: Minute) -> Minute? {
  logged = @logged.filter_map((_, series) => series.between(from, through).first()?.minute)
  by_hand = @by_hand.filter_map((_, series) => series.between(from, through).first()?.minute)
  (logged + by_hand).min()
}

// An action lasts only for its night. Otherwise a fan that nobody marked as stopped would still
// pass for running tomorrow, and nobody would be sent to start it.
pub fn History.actions_in(self, night: Night, now: Minute) -> [Action] {
  claim result == @tonight(night, now)

  first = @actions.partition_point(action => action.minute < night.start)
  rest = @actions[first..]
  rest[..rest.partition_point(action => action.minute <= now and action.minute < night.end())]
}

pub spec fn History.tonight(self, night: Night, now: Minute) -> [Action] {
  @actions.filter(action => night.start <= action.minute <= now and action.minute < night.end())
}
