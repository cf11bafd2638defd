// The whole board at one minute. It depends only on the site, the history and the time.
import ./drives { Drives }
import ./exposure { Exposure }
import ./history { History }
import ./outlook { Outlook }
import ./round { Machine, Place, Stop }
import ./site { Block, Orchard, Site, gate_of }
import ./survey { Survey }
import ./units { Degrees, Minute }
import ./weather { Weather }
import ./whereabouts { Trip, is_whereabouts }

pub data Row { place: Place, outlook: Outlook, exposure: Exposure }

pub data Board {
  weather: Weather,
  rows: List<Row>,
  // Where the adviser is or is on the way to, or none for the base.
  position: Place?,
  trip: Trip?,
  // The stop that the trip leads to, while its fan is one to start.
  under_way: Stop?,
  // The stops that they have yet to leave for.
  to_come: List<Stop>,
}

pub fn Board.of(site: Site, history: History, now: Minute) -> Board {
  claim result.weather.now == now
    and identical(result.weather, Survey.of(site, history, now).weather)

  // There's one row for each block, and all of it is that block's own, for tonight.
  claim has_every_block(result.rows, site)
  claim every row in result.rows { row.keeps_rules(site, history, result.weather) }
  claim every row in result.rows { row.is_its_own(site, history, Survey.of(site, history, now)) }

  // No block is listed above one that has less time left.
  claim is_by_time_left(result.rows)

  claim result.has_its_round(site, history)

  survey = Survey.of(site, history, now)
  unordered = every_row(site, history, survey)
  spec before = unordered
  board = Board.of_rows(site, history, survey.weather, unordered)
  prove every row in board.rows {
    any given in before { identical(row, given) }
  }

  prove every row in board.rows { row.keeps_rules(site, history, survey.weather) }
  board
}

// Puts the rows in order, and plans the round of their fans.
pub fn Board.of_rows(
  site: Site,
  history: History,
  weather: Weather,
  take unordered: List<Row>,
) -> Board {
  claim identical(result.weather, weather)
  claim is_permutation(result.rows, old unordered) and is_by_time_left(result.rows)
  claim result.has_its_round(site, history)

  rows = by_urgency(unordered)
  places = rows.map(row => row.place)
  (position, trip) = whereabouts.find(history, places, site.drives, weather.night, weather.now)
  var machines = machines_to_start(rows)
  under_way = take_under_way(edit machines, trip)
  to_come = round.plan(machines, site.drives, position, trip?.expected else weather.now)
  board = Board { weather, rows, position, trip, under_way, to_come }
  spec planned = board.to_come.map(stop => stop.machine)
  prove board.stops().map(stop => stop.machine) == first_machine(board.under_way) + planned
  board
}

spec fn Board.has_its_round(self, site: Site, history: History) -> Bool {
  // Every fan to start is on the round once, with its own times, and no other is.
  is_permutation(@stops().map(stop => stop.machine), fans_to_start(@rows))
    and is_whereabouts(
      @position,
      @trip,
      history,
      @rows.map(row => row.place),
      @weather.night,
      @weather.now,
    )
    and @is_planned(site.drives)
    // The fan that the adviser has left for is only left out if it isn't one to start.
    and if @trip is some(on) and @under_way is none {
      not fans_to_start(@rows).any(machine => machine.place == on.to)
    }
}

// A trip ends when it's expected to. The stops to come are timed from there and then, or else now.
pub spec fn Board.is_planned(self, drives: Drives) -> Bool {
  round.is_timed_from(@to_come, drives, @position, @free_at())
    and round.is_just_in_time(@to_come)
    and round.is_well_ordered(@to_come, drives, @position, @free_at())
    and if @under_way is some(stop) {
      @trip is some(on) and stop.machine.place == on.to and stop.earliest == on.expected
    }
}

// Takes out the machine that the adviser has left for, if it's among these, and returns its stop.
fn take_under_way(edit machines: List<Machine>, trip: Trip?) -> Stop? {
  claim is_permutation(first_machine(result) + machines, old machines)
  claim match (result, trip) {
    (some(stop), some(on)) => stop.machine.place == on.to and stop.earliest == on.expected
    (none, some(on)) => not (old machines).any(machine => machine.place == on.to)
    (_, none) => result is none
  }

  Trip { to, left, expected } = try trip
  machine = machines.remove(try machines.find_where(machine => machine.place == to))
  Stop { machine, travel: expected - left, leave_by: left, earliest: expected }
}

spec fn first_machine(under_way: Stop?) -> [Machine] {
  if under_way is some(stop) { [stop.machine] } else { [] }
}

// The first minute at which the adviser can leave for one of the stops `to_come`.
pub fn Board.free_at(self) -> Minute { @trip?.expected else @weather.now }

// The whole round.
pub fn Board.stops(self) -> List<Stop> {
  if @under_way is some(first) { [first] + @to_come } else { @to_come }
}

// Whether the adviser is on the way to start this block's fan.
pub fn Board.is_bound_for(self, block: Str) -> Bool { @under_way?.machine.place.block == block }

// Returns the highest block in the table that will reach its limit, or has, and when.
pub fn Board.first_limit(self) -> (Text, Minute)? {
  claim (result is none) == @rows.all(row => row.outlook.limit_at is none)
  claim if is_by_time_left(@rows) and result is some((block, limit)) {
    @rows[0].outlook.block.name == block and @rows[0].outlook.limit_at == limit
  }

  @rows.filter_map(row => (Text(row.outlook.block.name), try row.outlook.limit_at)).first()
}

// How cold a block is projected to get by dawn.
pub fn Board.low(self, row: Row) -> Degrees? { row.outlook.projected(@weather.night.coldest()) }

// If the night is harmless, returns the block whose low is least above its limit, and by how much.
pub fn Board.closest_if_harmless(self, margin: Degrees) -> (Text, Degrees)? {
  claim (result is not none) == @is_harmless(margin)
  claim if result is some((block, clearance)) {
    any i in 0..@rows.size {
      @is_closest(i, clearance) and @rows[i].outlook.block.name == block
    }
  }

  var clearances = List<(Text, Degrees)>()
  for row in @rows {
    block = row.outlook.block
    clearance = (try @low(row)) - block.tolerates
    is_stirred = block.sensors.any(sensor => @weather.stirring.covers(sensor, @weather.now))

    // A low can be a guess, or come from a fit of dead sensors. Then the row isn't called safe.
    if clearance <= margin or is_stirred or row.outlook.advice is not :safe { return none }
    clearances.push((block.name, clearance))
  }

  clearances.min_by(((_, clearance)) => clearance)
}

pub spec fn Board.is_harmless(self, margin: Degrees) -> Bool {
  @rows.size > 0 and every row in @rows {
    row.outlook.advice is :safe
      and @low(row) is some(low)
      and low - row.outlook.block.tolerates > margin
      and every sensor in row.outlook.block.sensors {
        not @weather.stirring.covers(sensor, @weather.now)
      }
  }
}

// This row's low is just `clearance` above its limit. No other is closer, nor as close and higher.
pub spec fn Board.is_closest(self, position: Int, clearance: Degrees) -> Bool {
  every i, row in @rows {
    @low(row) is some(low)
      and if i == position {
        low - row.outlook.block.tolerates == clearance
      } else if i < position {
        low - row.outlook.block.tolerates > clearance
      } else {
        low - row.outlook.block.tolerates >= clearance
      }
  }
}

spec fn has_every_block(rows: [Row], site: Site) -> Bool {
  rows.size == site.orchards.sum(orchard => orchard.blocks.size)
    and every orchard in site.orchards {
      every block in orchard.blocks {
        any row in rows { row.outlook.block == block }
      }
    }
}

pub spec fn is_by_time_left(rows: [Row]) -> Bool {
  every i in 0..rows.size {
    every above in 0..i {
      if rows[i].outlook.limit_at is some(limit) {
        rows[above].outlook.limit_at is some(earlier) and earlier <= limit
      }
    }
  }
}

spec fn fans_to_start(rows: [Row]) -> [Machine] {
  rows.filter(row => row.outlook.advice is :start_fan).map(row => Machine {
    place: row.place,
    due: row.outlook.facts.due else 0,
    limit: row.outlook.limit_at,
  })
}

fn every_row(site: Site, history: History, survey: Survey) -> List<Row> {
  claim has_every_block(result, site)
  claim every row in result { row.keeps_rules(site, history, survey.weather) }
  claim every row in result { row.is_its_own(site, history, survey) }

  site.orchards.flat_map(orchard => {
    orchard.blocks.map(block => Row.of(site, history, survey, orchard, block))
  })
}

fn Row.of(site: Site, history: History, survey: Survey, orchard: Orchard, block: Block) -> Row {
  claim result.outlook.block == block and is_place_of(result.place, site, orchard, block)
  claim result.keeps_rules(site, history, survey.weather)
  claim if site.orchards.has(orchard) and orchard.blocks.has(block) {
    result.is_its_own(site, history, survey)
  }

  Row {
    place: place_of(site, orchard, block),
    outlook: Outlook.of(site, history, survey, block),
    exposure: Exposure.of(history, block, survey.weather.night, survey.weather.now, site.rules),
  }
}

spec fn Row.keeps_rules(self, site: Site, history: History, weather: Weather) -> Bool {
  opaque
  @outlook.keeps_fan_rule(site, history, weather)
    and @outlook.keeps_dead_sensor_rule(site, history, weather)
    and @outlook.is_honest(site, history, weather)
}

// So all that `Outlook.of` and `Exposure.of` claim is true of the row.
spec fn Row.is_its_own(self, site: Site, history: History, survey: Survey) -> Bool {
  opaque
  block = @outlook.block
  identical(@outlook, Outlook.of(site, history, survey, block))
    and @exposure
      == Exposure.of(history, block, survey.weather.night, survey.weather.now, site.rules)
    and any orchard in site.orchards {
      orchard.blocks.has(block) and is_place_of(@place, site, orchard, block)
    }
}

spec fn is_place_of(place: Place, site: Site, orchard: Orchard, block: Block) -> Bool {
  place.block == block.name
    and place.orchard == orchard.name
    and 1 <= place.gate <= site.orchards.size
    and site.orchards[place.gate - 1].name == orchard.name
    and place.minutes_from_gate == (block.minutes_to_fan else 0)
}

fn by_urgency(take rows: List<Row>) -> List<Row> {
  claim is_permutation(result, old rows) and is_by_time_left(result)

  rows.sort_by(row => urgency(row.outlook))
  rows
}

// Blocks that will reach their limit come first, and then those of which nothing is known. Ties,
// and the rest, go by how far the buds are above their limit.
fn urgency(outlook: Outlook) -> (Int, Minute, Int) {
  headroom = if outlook.facts.buds is some(buds) {
    (buds - outlook.block.tolerates).units
  } else {
    0
  }

  if outlook.limit_at is some(limit) { return (0, limit, headroom) }
  if outlook.facts.buds is none { return (1, 0, 0) }
  if outlook.facts.due is some(due) { (2, due, headroom) } else { (3, 0, headroom) }
}

fn machines_to_start(rows: [Row]) -> List<Machine> {
  claim result == fans_to_start(rows)

  rows.filter(row => row.outlook.advice is :start_fan).map(row => Machine {
    place: row.place,
    due: row.outlook.facts.due else panic("a fan to start is due"),
    limit: row.outlook.limit_at,
  })
}

// A block that has no fan is taken to be by the gate.
fn place_of(site: Site, orchard: Orchard, block: Block) -> Place {
  Place {
    block: block.name,
    orchard: orchard.name,
    gate: gate_of(site.orchards, orchard.name) else panic("the orchard is one of the site's"),
    minutes_from_gate: block.minutes_to_fan else 0,
  }
}

pub fn Board.stop_at(self, block: Str) -> Stop? {
  claim (result is none) == not @to_come.any(stop => stop.machine.place.block == block)
  claim if result is some(stop) { @to_come.has(stop) and stop.machine.place.block == block }

  @to_come.first_where(stop => stop.machine.place.block == block)
}
