// Where the air at a bud sensor is heading. It can have several headings, and the coldest counts at
// each minute, so one more can never make a block look milder.
import ./cooling { Curve }
import ./series { Measurement }
import ./units { Degrees, Minute }

// Air that was at `temperature` at the minute `as_of`. `curve` is none if there's no fit.
pub data Heading { temperature: Degrees, as_of: Minute, curve: Curve? }

pub fn Heading.of(start: Measurement, curve: Curve?) -> Heading {
  Heading { temperature: start.temperature, as_of: start.minute, curve }
}

// With no fit, the air is taken to stay as it was.
pub fn Heading.at(self, minute: Minute) -> Degrees {
  if @curve is some(curve) { @temperature - curve.fall(@as_of, minute) } else { @temperature }
}

// Returns the first minute from `now` on when the air will be down to `target`.
pub fn Heading.reaches(self, target: Degrees, now: Minute) -> Minute? {
  claim if result is some(first) { first >= now and @is_down_to(target, now, first) }
  claim every minute: Minute {
    if @is_down_to(target, now, minute) { result is some(first) and first <= minute }
  }

  if @curve is some(curve) { return curve.reaches(target, @temperature, @as_of, now) }
  if @temperature <= target { now } else { none }
}

pub spec fn Heading.is_down_to(self, target: Degrees, now: Minute, minute: Minute) -> Bool {
  curve = @curve else return minute == now and @temperature <= target
  curve.is_down_to(target, @temperature, @as_of, now, minute)
}
