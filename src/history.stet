// All that the logs have said: readings, fans going on and off, and where the adviser is.
import ./night { Night }
import ./series { Reading, Series }
import ./units { Minute, Temperature }

pub type Event =
  | reading(sensor: Text, temperature: Temperature?)  // none is a fault
  | hand_reading(sensor: Text, temperature: Temperature)
  | fan(block: Text, is_on: Bool)
  | arrival(block: Text?)   // none is the base
  | departure(block: Text)  // The adviser has left for its fan.

pub data Entry { minute: Minute, event: Event }

// A fan's switch, an arrival or a departure. `logger` is the file that it's from, or none for the
// board's own. It's provisional if the board was told of it, and hasn't yet read it back from its
// own log.
pub data Action { minute: Minute, event: Event, logger: Text?, is_provisional: Bool }

// Within a minute, the order can't depend on which file was read first, or a restart could change
// it. The loggers go by name, and the adviser has the last word.
fn Action.rank(self) -> (Minute, Bool, Bool, Str) {
  (@minute, @logger is none, @is_provisional, @logger else "")
}

// `until` is none while the fan is still running.
pub data FanRun { from: Minute, until: Minute? }

pub type History {
  pub readonly logged: Map<Text, Series> = Map(),
  // These are kept apart, so that a broken sensor's next line doesn't override one.
  pub readonly by_hand: Map<Text, Series> = Map(),
  // In order of rank, and then as they were entered.
  actions: List<Action> = [],
}
  claim every i in 0..@actions.size {
    every j in 0..i { @actions[j].minute <= @actions[i].minute }
  }

pub fn History.new() -> History { History {} }

// An entry that's earlier than others has to move them all, so a log's lines go in a `Batch`.
pub fn History.add(edit self, entry: Entry, logger: Str? = none, is_provisional: Bool = false) {
  // A reading goes to its own sensor, and no entry is dropped.
  claim match entry.event {
    :reading(sensor, temperature) => @logged.get(sensor) is some(series)
      and series.accounts_for(Reading { minute: entry.minute, temperature })
    :hand_reading(sensor, temperature) => @by_hand.get(sensor) is some(series)
      and series.accounts_for(Reading { minute: entry.minute, temperature })
    else => @actions.any(action => action.minute == entry.minute and action.event == entry.event)
  }

  claim keeps_readings(old @logged, @logged) and keeps_readings(old @by_hand, @by_hand)
  claim every action in old @actions { @actions.has(action) }

  match entry.event {
    :reading(sensor, temperature) => {
      @logged.get_or_insert(sensor, Series.new()).add(Reading { minute: entry.minute, temperature })
    }
    :hand_reading(sensor, temperature) => {
      @by_hand.get_or_insert(sensor, Series.new())
        .add(Reading { minute: entry.minute, temperature })
    }
    :fan(_, _) | :arrival(_) | :departure(_) => {
      action = Action { minute: entry.minute, event: entry.event, logger, is_provisional }
      @actions.insert(@actions.partition_point(other => other.rank() <= action.rank()), action)
    }
  }
}

// Entries that are yet to go into a history, in the order that they were read.
pub type Batch {
  logged: Map<Text, List<Reading>> = Map(),
  by_hand: Map<Text, List<Reading>> = Map(),
  actions: List<Action> = [],
}

pub fn Batch.new() -> Batch { Batch {} }

pub fn Batch.add(edit self, entry: Entry, logger: Str?) {
  // A reading goes to its own sensor, and no entry is dropped.
  claim match entry.event {
    :reading(sensor, temperature) => @logged.get(sensor) is some(readings)
      and readings.has(Reading { minute: entry.minute, temperature })
    :hand_reading(sensor, temperature) => @by_hand.get(sensor) is some(readings)
      and readings.has(Reading { minute: entry.minute, temperature })
    else => @actions.any(action => action.minute == entry.minute and action.event == entry.event)
  }

  claim still_lists(old @logged, @logged) and still_lists(old @by_hand, @by_hand)
  claim every action in old @actions { @actions.has(action) }

  match entry.event {
    :reading(sensor, temperature) => {
      @logged.get_or_insert(sensor, []).push(Reading { minute: entry.minute, temperature })
    }
    :hand_reading(sensor, temperature) => {
      @by_hand.get_or_insert(sensor, []).push(Reading { minute: entry.minute, temperature })
    }
    :fan(_, _) | :arrival(_) | :departure(_) => {
      @actions.push(Action {
        minute: entry.minute,
        event: entry.event,
        logger,
        is_provisional: false,
      })
    }
  }
}

spec fn still_lists(before: Map<Text, List<Reading>>, after: Map<Text, List<Reading>>) -> Bool {
  every sensor, readings in before {
    after.get(sensor) is some(kept) and every reading in readings { kept.has(reading) }
  }
}

// The same as adding each of its entries in turn, but it takes about as long in any order.
pub fn History.add_all(edit self, take batch: Batch) {
  claim has_readings(@logged, (old batch).logged) and has_readings(@by_hand, (old batch).by_hand)
  claim keeps_readings(old @logged, @logged) and keeps_readings(old @by_hand, @by_hand)
  claim every action in old @actions + (old batch).actions { @actions.has(action) }

  Batch { logged, by_hand, actions } = take batch
  add_readings(edit @logged, logged)
  add_readings(edit @by_hand, by_hand)
  first = actions.map(action => action.minute).min() else return
  var later = @actions.split_off(@actions.partition_point(action => action.minute < first))
  later.append(actions)
  later.sort_by(action => action.rank())
  @actions.append(later)
}

fn add_readings(edit sensors: Map<Text, Series>, take added: Map<Text, List<Reading>>) {
  claim has_readings(sensors, old added) and keeps_readings(old sensors, sensors)

  for sensor, readings in take added {
    sensors.get_or_insert(sensor, Series.new()).add_all(readings)
  }
}

spec fn has_readings(sensors: Map<Text, Series>, added: Map<Text, List<Reading>>) -> Bool {
  every sensor, readings in added {
    sensors.get(sensor) is some(series)
      and every reading in readings { series.accounts_for(reading) }
  }
}

pub fn History.forget_provisional(edit self) {
  @actions.retain(action => not action.is_provisional)
}

spec fn keeps_readings(before: Map<Text, Series>, after: Map<Text, Series>) -> Bool {
  every sensor, series in before {
    after.get(sensor) is some(kept)
      and every reading in series.readings { kept.accounts_for(reading) }
  }
}

// Returns what a sensor shows at this minute, or none if it's dead or has never reported. If it has
// also just been read by hand, the colder counts.
pub fn History.measured(self, sensor: Str, minute: Minute, dead_after: Int) -> Temperature? {
  // It's one of the sensor's current readings, and no other is colder.
  claim if result is some(shown) { @is_showing(sensor, minute, dead_after, shown) }
  claim every other: Temperature {
    if @is_showing(sensor, minute, dead_after, other) { result is some(shown) and shown <= other }
  }

  logged = value_at(@logged, sensor, minute, dead_after)
  by_hand = @read_by_hand(sensor, minute, dead_after) else return logged
  min(by_hand, logged else by_hand)
}

spec fn History.is_showing(
  self,
  sensor: Str,
  minute: Minute,
  dead_after: Int,
  temperature: Temperature,
) -> Bool {
  (@logged.get(sensor) is some(logged) and is_showing(logged, minute, dead_after, temperature))
    or (@by_hand.get(sensor) is some(by_hand)
      and is_showing(by_hand, minute, dead_after, temperature))
}

spec fn is_showing(
  series: Series,
  minute: Minute,
  dead_after: Int,
  temperature: Temperature,
) -> Bool {
  any i in 0..series.readings.size {
    series.is_current(i, minute, dead_after) and series.readings[i].temperature == temperature
  }
}

pub fn History.read_by_hand(self, sensor: Str, minute: Minute, dead_after: Int) -> Temperature? {
  value_at(@by_hand, sensor, minute, dead_after)
}

fn value_at(
  sensors: Map<Text, Series>,
  sensor: Str,
  minute: Minute,
  dead_after: Int,
) -> Temperature? {
  (try sensors.get(sensor)).at(minute, dead_after)
}

pub fn History.logged_readings(self, sensor: Str, from: Minute, through: Minute) -> [Reading] {
  claim if @logged.get(sensor) is some(series) {
    result == series.readings.filter(reading => from <= reading.minute <= through)
  } else {
    result.is_empty()
  }

  series = @logged.get(sensor) else return []
  series.between(from, through)
}

// The same without its faults. Those are rare, so it's quicker to copy them all than to filter.
pub fn History.logged_numbers(self, sensor: Str, from: Minute, through: Minute) -> List<Reading> {
  claim result
    == @logged_readings(sensor, from, through).filter(reading => reading.temperature is not none)

  var numbers = copy @logged_readings(sensor, from, through)
  if numbers.any(reading => reading.temperature is none) {
    numbers.retain(reading => reading.temperature is not none)
  }

  numbers
}

// Returns the first minute in a span for which there's any reading.
pub fn History.first_reading(self, from: Minute, through: Minute) -> Minute? {
  logged = @logged.filter_map((_, series) => series.between(from, through).first()?.minute)
  by_hand = @by_hand.filter_map((_, series) => series.between(from, through).first()?.minute)
  (logged + by_hand).min()
}

// An action lasts only for its night. Otherwise a fan that nobody marked as stopped would still
// pass for running tomorrow, and nobody would be sent to start it.
pub fn History.actions_in(self, night: Night, now: Minute) -> [Action] {
  claim result == @tonight(night, now)

  first = @actions.partition_point(action => action.minute < night.start)
  rest = @actions[first..]
  rest[..rest.partition_point(action => action.minute <= now and action.minute < night.end())]
}

pub spec fn History.tonight(self, night: Night, now: Minute) -> [Action] {
  @actions.filter(action => night.start <= action.minute <= now and action.minute < night.end())
}

// Whether the last that was said of a block's fan tonight is that it's on.
pub spec fn History.is_switched_on(self, block: Str, night: Night, now: Minute) -> Bool {
  ends_switched_on(@tonight(night, now), block)
}

spec fn ends_switched_on(actions: [Action], block: Str) -> Bool {
  last = actions.last() else return false
  if last.event is :fan(name, is_on) and name == block { return is_on }
  ends_switched_on(actions[..actions.size - 1], block)
}

// Returns the times that a block's fan has run in this night, up to `now`.
pub fn History.fan_runs(self, block: Str, night: Night, now: Minute) -> List<FanRun> {
  claim (result.last() is some(run) and run.until is none) == @is_switched_on(block, night, now)

  actions = @actions_in(night, now)
  var runs = List<FanRun>(), started: Minute? = none
  for at, action in actions {
    invariant (started is not none) == ends_switched_on(actions[..at], block)

    :fan(name, is_on) = action.event else continue
    if name != block { continue }
    if is_on {
      started = started else action.minute
    } else if started.take() is some(from) and from < action.minute {
      // Off in the same minute as on is a slip of the finger, and no run.
      runs.push(FanRun { from, until: action.minute })
    }
  }

  if started is some(from) { runs.push(FanRun { from, until: none }) }
  runs
}
