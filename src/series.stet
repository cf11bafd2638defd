// What one sensor has reported.
import ./units { Minute, Temperature }

// `temperature` is none if the sensor reported a fault.
pub data Reading { minute: Minute, temperature: Temperature? }

// A reading that isn't a fault.
pub data Measurement { minute: Minute, temperature: Temperature }

pub fn Reading.measurement(self) -> Measurement? {
  Measurement { minute: @minute, temperature: try @temperature }
}

pub type Series { pub readonly readings: List<Reading> = [] }
  // There's at most one reading for a minute, and they're in order.
  claim every i in 0..@readings.size {
    every j in 0..i { @readings[j].minute < @readings[i].minute }
  }

pub fn Series.new() -> Series { Series {} }

// Readings may come in any order, or twice. Of two in one minute, the colder is kept, and any
// temperature is kept over a fault.
pub fn Series.add(edit self, reading: Reading) {
  // Nothing is made up, and a reading only gives way to one that's as cold in the same minute.
  claim every kept in @readings { kept == reading or (old @readings).has(kept) }
  claim @accounts_for(reading)
  claim every earlier in old @readings { @accounts_for(earlier) }

  at = @count_before(reading.minute)
  if at == @readings.size or @readings[at].minute != reading.minute {
    return @readings.insert(at, reading)
  }

  temperature = reading.temperature else return
  if @readings[at].temperature is some(kept) and kept <= temperature { return }
  @readings[at] = reading
}

// The same as adding each, but quick in any order, since each then goes at the end.
pub fn Series.add_all(edit self, take readings: List<Reading>) {
  claim every kept in @readings { (old readings).has(kept) or (old @readings).has(kept) }
  claim every reading in old readings { @accounts_for(reading) }
  claim every earlier in old @readings { @accounts_for(earlier) }

  first = readings.map(reading => reading.minute).min() else return
  readings.append(@readings.split_off(@count_before(first)))
  readings.sort_by_int(reading => reading.minute)
  for reading in readings { @add(reading) }
}

pub spec fn Series.accounts_for(self, reading: Reading) -> Bool {
  any kept in @readings {
    kept.minute == reading.minute
      and if reading.temperature is some(shown) { kept.temperature is some(held) and held <= shown }
  }
}

fn Series.count_before(self, minute: Minute) -> Size {
  claim result <= @readings.size
  claim every i in 0..@readings.size { (i < result) == (@readings[i].minute < minute) }

  @readings.partition_point(reading => reading.minute < minute)
}

// Returns the readings from `from` up to and including `through`.
pub fn Series.between(self, from: Minute, through: Minute) -> [Reading] {
  claim result == @readings.filter(reading => from <= reading.minute <= through)

  if through < from { return [] }
  @readings[@count_before(from)..@count_before(through + 1)]
}

pub spec fn Series.last_in(self, from: Minute, through: Minute) -> Reading? {
  @readings.last_where(reading => from <= reading.minute <= through)
}

pub fn Series.part(self, from: Minute, through: Minute) -> Series {
  // It ends as the series does at `through`, unless that's before `from`.
  claim result.readings.last() == @last_in(from, through)

  Series { readings: copy @between(from, through) }
}

// Turns the readings from `from` up to but not including `until` into faults.
pub fn Series.mark_faulty(edit self, from: Minute, until: Minute) {
  claim if (old @readings).last() is some(last) {
    last.minute < until or @readings.last() == last
  } else {
    @readings.is_empty()
  }

  @readings = @readings.map(reading => {
    if from <= reading.minute < until { Reading { ..reading, temperature: none } } else { reading }
  })
}

// Whether the reading at this position is the last one by `minute`, and recent enough to believe.
pub spec fn Series.is_current(self, position: Int, minute: Minute, dead_after: Int) -> Bool {
  0 <= position < @readings.size
    and minute - dead_after <= @readings[position].minute <= minute
    and (position == @readings.size - 1 or @readings[position + 1].minute > minute)
}

// Returns the temperature at this minute, or none if the sensor is dead then. It's dead if its last
// report was a fault, or came more than `dead_after` minutes before.
pub fn Series.at(self, minute: Minute, dead_after: Int) -> Temperature? {
  claim every i in 0..@readings.size {
    if @is_current(i, minute, dead_after) { result == @readings[i].temperature }
  }

  claim result is none or any i in 0..@readings.size { @is_current(i, minute, dead_after) }

  count = @count_before(minute + 1)
  if count == 0 or @readings[count - 1].minute < minute - dead_after { return none }
  @readings[count - 1].temperature
}

// The same, with the minute when it was read.
pub fn Series.current(self, minute: Minute, dead_after: Int) -> Measurement? {
  claim result?.temperature == @at(minute, dead_after)

  temperature = try @at(minute, dead_after)
  Measurement { minute: @readings[@count_before(minute + 1) - 1].minute, temperature }
}
