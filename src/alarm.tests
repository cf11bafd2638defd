import ./entry { Entry }
import ./fixtures/nights { clock, fan_switch, history_of, reading }
import ./fixtures/sites { site_json, small_site }
import ./site { Site }
import ./units { Minute }

fn alerts_at(now: Minute, entries: [Entry], site: Site = small_site()) -> List<Text> {
  alarm = Alarm.new(Board.of(site, history_of(entries), now))
  alarm.ringing().map(alert => "{alert.block} {alert.cause.words}")
}

fn mild_except(now: Minute, dead: [Text]) -> List<Entry> {
  sensors: List<Text> = ["h1", "h2", "hp", "b1", "r1", "rp"]
  sensors.filter(sensor => not dead.has(sensor)).map(sensor => reading(sensor, now, 9.0))
}

test "a fan that's pulling cold air down rings" {
  now = clock("01:00")
  entries = mild_except(now, []) + [fan_switch("Hollow", now - 10, true)]
  expect alerts_at(now, entries).is_empty()
  expect alerts_at(now, entries + [reading("hp", now, 8.5)])
    == ["Hollow has colder air above its fan"]
}

test "a threatened block rings for a pole that's dead, and not for one that it never had" {
  now = clock("01:00")
  entries = mild_except(now, ["hp"]) + [reading("h1", now, -3.0)]
  expect alerts_at(now, entries) == ["Hollow needs a reading from its pole"]
  expect alerts_at(now, entries, Site.parse(site_json.replace(`"pole": "hp", `, ""))).is_empty()
}

test "a block rings when its last bud sensor dies, but only in the dark" {
  (night, day) = (clock("01:00"), clock(each("15:00", "09:00")))
  expect alerts_at(night, mild_except(night, ["h1"])).is_empty()
  expect alerts_at(night, mild_except(night, ["h1", "h2"])) == ["Hollow has no working bud sensor"]
  expect alerts_at(day, mild_except(day, ["h1", "h2"])).is_empty()
}
