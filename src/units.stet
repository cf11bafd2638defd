// Temperatures and times, as the rest of the program counts them.
import json { Json }

// A temperature or a difference, to a tenth of a degree in the site's unit. Nothing is converted,
// so a threshold is compared exactly as its grower wrote it.
pub type Degrees = Decimal(1)

// Wide enough for the air in either unit.
pub type Temperature = Degrees where -80 <= it <= 140

// `min_inversion` and `margin` are the defaults for a site's rules.
pub table Unit | symbol: Str | min_inversion: Degrees | margin: Degrees {
  celsius      | "°C"        | 1.5                    | 1.0
  fahrenheit   | "°F"        | 2.7                    | 1.8
}

pub Unit is Json {
  celsius as "C"
  fahrenheit as "F"
}

// A length of time within one night.
pub type Minutes = Int where 0 <= it <= 1440

// A time, in whole minutes since 1970 began in UTC.
pub type Minute = Int

pub fn minute_of(moment: Moment) -> Minute { moment.ms().floor_div(60_000) }

pub fn moment_of(minute: Minute) -> Moment { Moment.from_ms(minute * 60_000) }
