// When a night begins and ends at the site. It goes by the sun and not by the clock, so neither a
// time zone nor a change to summer time can move it.
import time
import ./site { Site }
import ./units { Minute, moment_of }

pub const minutes_per_day = 1440

// The air goes on cooling for a while after the sun is up.
const cooling_after_sunrise = 30

// The day from one noon to the next, so that every minute belongs to exactly one night.
pub data Night { start: Minute, sunset: Minute, sunrise: Minute }

pub fn Night.containing(site: Site, minute: Minute) -> Night {
  claim result.start <= minute < result.end()

  // The sun takes four minutes to cross a degree of longitude.
  noon = minutes_per_day / 2 - whole_minutes(site.longitude * 4.0)
  start = minute - (minute - noon).floor_mod(minutes_per_day)
  (_, sunset) = daylight(site.latitude, start)
  (sunrise, _) = daylight(site.latitude, start + minutes_per_day)
  Night { start, sunset, sunrise }
}

// The first minute of the next night.
pub fn Night.end(self) -> Minute { @start + minutes_per_day }

// When the cooling is expected to stop.
pub fn Night.coldest(self) -> Minute { @sunrise + cooling_after_sunrise }

// The date of the evening, at the site.
pub fn Night.date(self) -> time.Date { time.date(moment_of(@start)) }

// Returns sunrise and sunset on the day of this mean noon, by the Astronomical Almanac's
// low-precision formulas.
fn daylight(latitude: F64, noon: Minute) -> (Minute, Minute) {
  days_since_2000 = F64(noon) / F64(minutes_per_day) - 10_957.5
  anomaly = (357.528 + 0.9856003 * days_since_2000).to_radians()
  mean_longitude = 280.460 + 0.9856474 * days_since_2000
  longitude = (mean_longitude + 1.915 * anomaly.sin() + 0.020 * (2.0 * anomaly).sin()).to_radians()
  declination = (longitude.sin() * sin_degrees(23.439)).asin()
  transit = 7.66 * anomaly.sin() - 9.87 * (2.0 * longitude).sin()

  // Refraction shows the sun's edge while its center is still 0.833 degrees below the horizon.
  height = sin_degrees(-0.833) - sin_degrees(latitude) * declination.sin()
  half_day = (height / (latitude.to_radians().cos() * declination.cos())).acos().to_degrees() * 4.0
  (noon + whole_minutes(transit - half_day), noon + whole_minutes(transit + half_day))
}

fn sin_degrees(angle: F64) -> F64 { angle.to_radians().sin() }

fn whole_minutes(minutes: F64) -> Int {
  minutes.round().to_int() else panic("the sun rises and sets at every latitude that a site allows")
}
