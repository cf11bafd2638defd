// A made-up frost night, to try the board on without waiting for one. Its fans really do warm
// their blocks, by half of the inversion.
import random
import time
import zone { Zone }
import ./entry { Entry, Event }
import ./fans { fan_runs }
import ./history { History }
import ./night { Night }
import ./site { Site }
import ./units { Degrees, Minute, minute_of }

const site_file: [u8] = embed "../example/orchards.json"

const minutes_between_readings = 5

// The made-up air at one bud sensor. It cools from `at_sunset` at `rate`, and `inversion` is how
// much warmer its pole will be by sunrise. `dies_after` is in minutes from sunset.
data Climate { sensor: Str, at_sunset: F64, rate: F64, inversion: F64, dies_after: Int? = none }

const climates = [
  Climate { sensor: "creek-1", at_sunset: 7.0, rate: 0.45, inversion: 5.5 },
  Climate { sensor: "creek-2", at_sunset: 7.6, rate: 0.44, inversion: 4.6 },
  Climate { sensor: "house", at_sunset: 8.5, rate: 0.40, inversion: 4.0 },
  Climate { sensor: "bench", at_sunset: 9.5, rate: 0.34, inversion: 2.0 },
  Climate { sensor: "swale-1", at_sunset: 7.2, rate: 0.43, inversion: 5.0, dies_after: 200 },
  Climate { sensor: "swale-2", at_sunset: 8.1, rate: 0.42, inversion: 3.8 },
  Climate { sensor: "pond", at_sunset: 7.5, rate: 0.41, inversion: 4.0 },
  Climate { sensor: "gap", at_sunset: 7.0, rate: 0.38, inversion: 0.7 },
  Climate { sensor: "top", at_sunset: 10.0, rate: 0.31, inversion: 1.0, dies_after: 330 },
]

pub type Demo {
  pub readonly site: Site,
  pub readonly history: History = History.new(),
  pub readonly now: Minute,
  night: Night,
  // How much each sensor's fan has warmed it.
  lifts: Map<Text, F64> = Map(),
  noise: random.Rng = random.new(1),
}

pub fn local_zone() -> Zone { zone.parse_posix("PDT7") else panic("that's a zone") }

// The night starts two hours after sunset, so that there's something to see.
pub fn Demo.new() -> Demo {
  site = Site.parse(site_file) catch e { panic("the example is valid, but {e.reason}") }
  evening = time.parse("2027-04-10T20:00:00-07:00") else panic("that's a time")
  night = Night.containing(site, minute_of(evening))
  var demo = Demo { site, now: night.sunset - 65, night }
  while demo.now < night.sunset + 120 { demo.advance() }
  demo
}

pub fn Demo.is_over(self) -> Bool { @now >= @night.sunrise + 150 }

pub fn Demo.record(edit self, event: Event) { @history.add(Entry { minute: @now, event }) }

// Lets one minute pass.
pub fn Demo.advance(edit self) {
  @now += 1
  for block in @site.blocks() {
    is_fanned = fan_runs(@history, block.name, @night, @now).any(run => run.until is none)
    for i, sensor in block.sensors {
      climate = climates.first_where(climate => climate.sensor == sensor)
        else panic("{sensor} has a climate")
      (buds, above) = climate.air(@night, @now)
      edit lift = @lifts.get_or_insert(sensor, 0.0)
      lift += ((if is_fanned { (above - buds) / 2.0 } else { 0.0 }) - lift) * 0.15
      warmed = buds + lift

      if @now % minutes_between_readings != 0 { continue }
      is_dead = climate.dies_after is some(minutes) and @now > @night.sunset + minutes
      if not is_dead { @report(sensor, warmed) }
      if i == 0 and block.pole is some(pole) { @report(pole, above) }
    }
  }
}

// Returns the temperatures at bud height and on the pole, with no fan.
fn Climate.air(self, night: Night, now: Minute) -> (F64, F64) {
  dark = F64(min(now, night.sunrise) - night.sunset)
  if dark < 0.0 { return (@at_sunset - dark * 0.04, @at_sunset - dark * 0.03) }

  sunshine = F64(max(now - night.sunrise - 10, 0))
  buds = @at_sunset - @rate * dark.sqrt() + sunshine * 0.06
  inversion = @inversion * (dark / F64(night.sunrise - night.sunset)).sqrt()
  (buds, buds + max(inversion - sunshine * 0.04, -0.3))
}

fn Demo.report(edit self, sensor: Str, temperature: F64) {
  shown =
    Degrees.from_float(temperature + 0.05 * @noise.normal(), :half_up) else panic("it's finite")
  @record(:reading(sensor, shown))
}
