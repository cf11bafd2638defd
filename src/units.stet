// Temperatures and times, as the rest of the program counts them.
import json { Json }

// A temperature or a difference, to a tenth of a degree in the site's unit. Nothing is converted,
// so a threshold is compared exactly as its grower wrote it.
pub type Degrees = Decimal(1)

// Wide enough for the air in either unit.
pub type Temperature = Degrees where -80 <= it <= 140

// `min_inversion` and `margin` are the defaults for a site's rules. A reading outside `lowest` to
// `highest` is a logger's code for a fault, such as 85 or -127.
pub table Unit | symbol: Str | min_inversion: Degrees | margin: Degrees | lowest: F64
    | highest: F64 {
  celsius    | "°C" | 1.5 | 1.0 | -60.0 | 60.0
  fahrenheit | "°F" | 2.7 | 1.8 | -76.0 | 140.0
}

// Returns the temperature that a reading shows, to the nearest tenth, or none if it can't be one.
pub fn Unit.read(self, text: Str) -> Temperature? {
  value = try text.to_float()
  if not (@lowest <= value <= @highest) { return none }
  Temperature.of(try Degrees.from_float(value, :half_up))
}

pub Unit is Json {
  celsius as "C"
  fahrenheit as "F"
}

// A length of time within one night.
pub type Minutes = Int where 0 <= it <= 1440

// A time, in whole minutes since 1970 began in UTC.
pub type Minute = Int

pub fn minute_of(moment: Moment) -> Minute { moment.ms().floor_div(60_000) }

pub fn moment_of(minute: Minute) -> Moment { Moment.from_ms(minute * 60_000) }
