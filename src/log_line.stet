// The lines of a log, which loggers and the board write alike:
//
//     2027-04-10T23:05:00-07:00,creek-1,-0.4    a reading
//     2027-04-10T23:10:00-07:00,creek-2,0.5 by hand
//     2027-04-10T23:20:00-07:00,Creek,on        a block's fan, on or off
//     2027-04-10T23:40:00-07:00,Creek,here      the adviser at a block, or with no name, the base
//     2027-04-10T23:45:00-07:00,Swale,going     the adviser setting out for a block's fan
import csv
import zone { Zone }
import ./entry { Entry, Event }
import ./site { Site }
import ./units { Minute, Unit, minute_of, moment_of }

pub const header = "time,name,value\n"
const hand_mark = " by hand"

// Ends a line that a power cut left short. A bare line ending would make "-1" of "-12.5 by hand".
const cut_mark = " (cut short)"
pub const cut_ending = "{cut_mark}\n"

pub table Problem | message: Str {
  malformed       | "isn't a time, a name and a value"
  cut_short       | "was cut short"
  bad_time        | "has a time that can't be read"
  unknown_name    | "names no sensor, fan or block"
}

pub type LineReader {
  unit: Unit,
  local: Zone,
  sensors: Set<Text>,
  fans: Set<Text>,
  blocks: Set<Text>,
}

// A time that has no offset is taken to be in the zone `local`.
pub fn LineReader.new(site: Site, local: Zone) -> LineReader {
  var sensors = site.bud_sensors(), fans = Set<Text>(), blocks = Set<Text>()
  for block in site.blocks() {
    blocks.add(block.name)
    if block.pole is some(pole) { sensors.add(pole) }
    if block.minutes_to_fan is not none { fans.add(block.name) }
  }

  LineReader { unit: site.unit, local, sensors, fans, blocks }
}

// Returns none for a blank line or a header.
pub fn LineReader.read(self, line: [u8]) -> Entry? {
  if line.trim_end().ends_with(cut_mark) { fail Problem.cut_short }
  text = line.utf8() else fail Problem.malformed
  rows = csv.rows(text.trim(), ',') catch _ { fail Problem.malformed }
  cells = rows.first() else return none
  [time, name, value] = cells else fail Problem.malformed
  if time.trim().equals_no_case_ascii("time") { return none }

  minute = @read_time(time.trim()) else fail Problem.bad_time
  Entry { minute, event: @read_event(name.trim(), value.trim()) else fail Problem.unknown_name }
}

fn LineReader.read_time(self, text: Str) -> Minute? {
  parsed = try zone.parse_iso8601(text)

  // Around a change of the clocks, the earlier choice can't make a reading seem fresher than it is.
  match parsed.moment_in(@local) {
    :unique(moment) | :ambiguous(moment, _) | :skipped(moment, _) => minute_of(moment)
  }
}

fn LineReader.read_event(self, name: Str, value: Str) -> Event? {
  match value {
    "on" | "off" if @fans.has(name) => Event.fan(name, value == "on")
    "going" if @fans.has(name) => Event.departure(name)
    "here" if name.is_empty() => Event.arrival(none)
    "here" if @blocks.has(name) => Event.arrival(name)
    _ if @sensors.has(name) => @read_reading(name, value)
    else => none
  }
}

fn LineReader.read_reading(self, sensor: Str, value: Str) -> Event {
  if value.strip_suffix(hand_mark) is some(number) and @unit.read(number) is some(temperature) {
    return :hand_reading(sensor, temperature)
  }

  :reading(sensor, @unit.read(value))
}

// Returns the entry as a line, with its ending.
pub fn write(entry: Entry, local: Zone) -> Text {
  (name, value): (Text, Text) = match entry.event {
    :reading(sensor, some(temperature)) => (sensor, "{temperature}")
    :reading(sensor, none) => (sensor, "fault")
    :hand_reading(sensor, temperature) => (sensor, "{temperature}{hand_mark}")
    :fan(block, is_on) => (block, if is_on { "on" } else { "off" })
    :arrival(block) => (block else "", "here")
    :departure(block) => (block, "going")
  }

  time = local.format("%Y-%m-%dT%H:%M:%S%:z", moment_of(entry.minute))
  var line = ""
  csv.add_exact_row(edit line, [time, name, value], ',', line_ending: :lf)
  line
}
