// Where the adviser is: at the base, at a block, or on a trip to a fan.
import ./drives { Drives }
import ./entry { Action }
import ./history { History }
import ./night { Night }
import ./round { Place, travel_minutes }
import ./units { Minute }

// The adviser is on the way through the `expected` minute, and at the block after it.
pub data Trip { to: Place, left: Minute, expected: Minute }

pub data Departure { block: Text, minute: Minute }

// Returns where the adviser is or is on the way to, or none for the base, and the trip if they're
// still on it. `places` has every block's.
pub fn find(
  history: History,
  places: [Place],
  drives: Drives,
  night: Night,
  now: Minute,
) -> (Place?, Trip?) {
  claim is_whereabouts(result.0, result.1, history, places, night, now)

  arrived = last_arrival(history, night, now).map(block => place_of(places, block))
  goings =
    departures(history, night, now).map(going => (going.minute, place_of(places, going.block)))
  trip = last_trip(goings, drives, arrived) else return (arrived, none)
  (trip.to, if now <= trip.expected { trip } else { none })
}

// The adviser is where they last arrived or started a fan, unless they've since set out.
pub spec fn is_whereabouts(
  position: Place?,
  trip: Trip?,
  history: History,
  places: [Place],
  night: Night,
  now: Minute,
) -> Bool {
  opaque
  goings = departures(history, night, now)
  is_accounted_for = if goings.is_empty() {
    position?.block == last_arrival(history, night, now) and trip is none
  } else {
    goings.any(going => going.block == position?.block)
  }

  is_accounted_for
    and (position is none or places.any(place => place == position))
    and if trip is some(on) { on.to == position and now <= on.expected }
}

fn place_of(places: [Place], block: Str) -> Place {
  places.first_where(place => place.block == block)
    else panic("the history only names the site's blocks")
}

// Returns the last trip that these departures began, in order, for an adviser who was at
// `start`. One that comes while they're still on the way is ignored.
fn last_trip(goings: [(Minute, Place)], drives: Drives, start: Place?) -> Trip? {
  claim (result is none) == goings.is_empty()
  claim if result is some(found) { goings.has((found.left, found.to)) }

  var last: Trip? = none
  for (left, to) in goings {
    if last is some(trip) and left <= trip.expected { continue }
    last = Trip { to, left, expected: left + travel_minutes(drives, last?.to else start, to) }
  }

  last
}

// Returns the block where the adviser last arrived or started a fan, or none for the base.
pub fn last_arrival(history: History, night: Night, now: Minute) -> Text? {
  spec tonight = history.tonight(night, now)
  claim match tonight.last_where(action => moves_adviser(action, tonight))?.event {
    some(:arrival(block)) => result == block
    some(:fan(block, _)) => result == block
    else => result is none
  }

  actions = history.actions_in(night, now)
  match (try actions.last_where(action => moves_adviser(action, actions))).event {
    :arrival(block) => block
    :fan(block, _) => block
    else => panic("nothing else moves the adviser")
  }
}

// Returns what has been said of setting out since then, in order. That arrival or start ended any
// earlier trip.
pub fn departures(history: History, night: Night, now: Minute) -> List<Departure> {
  actions = history.actions_in(night, now)
  moved = actions.find_last_where(action => moves_adviser(action, actions)) else -1
  actions[moved + 1..].filter_map(action => {
    :departure(block) = action.event else return none
    Departure { block, minute: action.minute }
  })
}

// Starting a fan puts the adviser at it, unless the start is one half of a slip of the finger. This
// goes by the minute's first and last presses and not by their number, since a save that's tried
// again can write a line twice.
fn moves_adviser(action: Action, actions: [Action]) -> Bool {
  // An arrival always does, and a logger's word about a fan never does.
  claim if action.event is :arrival(_) { result }
  claim if action.event is :fan(_, is_on) and (action.logger is not none or not is_on) {
    not result
  }

  // Nor does a start that's taken back in its minute, or that takes a stop back. Any other does.
  claim if action.event is :fan(block, true) and action.logger is none and actions.has(action) {
    told = presses(actions, block, action.minute)
    (if told.size == 2 and told[0].event != told[1].event { not result })
      and if told.all(press => press.event == action.event) { result }
  }

  if action.event is :arrival(_) { return true }
  :fan(block, true) = action.event else return false
  if action.logger is not none { return false }
  told = presses(actions, block, action.minute)
  told.first()?.event == action.event and told.last()?.event == action.event
}

// Returns what the board was told of a block's fan in one minute.
fn presses(actions: [Action], block: Str, minute: Minute) -> List<Action> {
  actions.filter(action => {
    action.minute == minute
      and action.logger is none
      and action.event is :fan(name, _)
      and name == block
  })
}
