import ./fixtures/nights { clock, fan_switch, pacific_time, reading, utc }
import ./fixtures/sites { site_json, small_site }
import ./site { Block, Name, Orchard }
import ./units { Temperature }

fn read(line: [u8]) -> Entry? { LineReader.new(small_site(), pacific_time()).read(line) }

test "a time may have any offset, or be local" {
  time = each("2027-04-10T22:05:59Z", "2027-04-10T15:05:00-07:00", "2027-04-10 15:05")
  expect read("{time},h1,-0.4") == reading("h1", clock("22:05"), -0.4)
}

test "a local time that the clocks show twice is taken for the earlier" {
  reader = LineReader.new(small_site(), pacific_time())
  entry = reader.read("2027-11-07T01:30,h1,1")
  expect entry?.minute == utc("2027-11-07T08:30:00Z")
}

test "spaces, quotes, extra digits and a spreadsheet's marks are accepted" {
  expected = reading("hp", clock("22:05"), -2.1)
  expect read("2027-04-10T22:05Z, hp , -2.0625\r") == expected
  expect read(`"2027-04-10T22:05Z","hp","-2.1"`) == expected
  expect read("\u{feff}Time,Sensor,Temperature\r") is none and read(" \r") is none
}

test "a value that can't be the air's is a fault" {
  value = each("85", "-127", "-99.9", "NaN", "inf", "", "ERR", "off")
  expect read("2027-04-10T22:05Z,h1,{value}") == reading("h1", clock("22:05"), none)
}

expect Unit.fahrenheit.read("85") == 85.0 and Unit.fahrenheit.read("185") is none

test "a bad line is refused with its reason" {
  expect read("2027-04-10T22:05Z,h1") fails :malformed
  expect read("2027-04-10T22:05Z,h1,-2,5") fails :malformed
  expect read("yesterday,h1,1") fails :bad_time
  expect read("2027-04-10T23:05Z,h9,1") fails :unknown_name
  expect read("2027-04-10T23:05Z,Bench,on") fails :unknown_name
  expect read("2027-04-10T23:05Z,Nowhere,here") fails :unknown_name
  expect read("2027-04-10T23:05Z,{each("Bench", "Nowhere", "")},going") fails :unknown_name
}

test "what the board writes reads back" {
  site = Site.parse(site_json.replace("Hollow", `Joe's \"low\", wet`))
  minute = clock("22:05")
  entry = each(
    reading("h1", minute, -0.4),
    reading("h1", minute, none),
    fan_switch(`Joe's "low", wet`, minute, true),
    Entry { minute, event: :hand_reading("h1", -0.4) },
    fan_switch("Ridge", minute, false),
    Entry { minute, event: :arrival("Bench") },
    Entry { minute, event: :arrival(none) },
    Entry { minute, event: :departure("Ridge") },
  )

  expect LineReader.new(site, pacific_time()).read(write(entry, pacific_time())) == entry
}

test "so does any reading by hand, whatever the names" (name: Name, temperature: Temperature) {
  block = Block { name, tolerates: 0.0, sensors: [name], minutes_to_fan: 1 }
  orchards = [Orchard { name, drive_minutes: 0, blocks: [block] }]
  reader = LineReader.new(Site { ..small_site(), unit: :fahrenheit, orchards }, pacific_time())

  // The form refuses what's colder than a reading can be.
  typed = Unit.fahrenheit.read("{temperature}") else -76.0
  for event in [
    Event.hand_reading(name, typed),
    :fan(name, true),
    :arrival(name),
    :departure(name),
  ] {
    entry = Entry { minute: clock("22:05"), event }
    expect reader.read(write(entry, pacific_time())) == entry
  }
}

test "no line causes a panic" (line: List<u8>) {
  _ = read(line) catch _ { none }
}
