// Follows the adviser from the time that they say they've set out for a fan.
import ./drives { Drives }
import ./round { Place, travel_minutes }
import ./units { Minute }

// The adviser is on the way through the `expected` minute, and at the block after it.
pub data Trip { to: Place, left: Minute, expected: Minute }

// Returns the last trip that these departures began, in order, for an adviser who was at
// `start`. One that comes while they're still on the way is ignored.
pub fn latest(departures: [(Minute, Place)], drives: Drives, start: Place?) -> Trip? {
  claim (result is none) == departures.is_empty()
  claim if result is some(found) { departures.has((found.left, found.to)) }

  var last: Trip? = none
  for (left, to) in departures {
    if last is some(trip) and left <= trip.expected { continue }
    last = Trip { to, left, expected: left + travel_minutes(drives, last?.to else start, to) }
  }

  last
}
