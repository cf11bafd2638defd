// The whole board at one minute. It depends only on the site, the history and the time.
import ./exposure { Exposure }
import ./history { History }
import ./outlook { Outlook, Weather }
import ./round { Machine, Place, Trip }
import ./site { Block, Orchard, Site, gate_of }
import ./units { Minute }

pub data Row { place: Place, outlook: Outlook, exposure: Exposure }

// `position` is where the adviser is, or none for the base.
pub data Board { weather: Weather, position: Place?, rows: List<Row>, trips: List<Trip> }

pub fn Board.of(site: Site, history: History, now: Minute) -> Board {
  claim result.weather.now == now and identical(result.weather, Weather.of(site, history, now))

  // There's one row for each block, and all of it is that block's own, for tonight.
  claim has_every_block(result.rows, site)
  claim every row in result.rows { row.keeps_rules(site, history, result.weather) }
  claim every row in result.rows { row.is_its_own(site, history, result.weather) }

  // No block is listed above one that has less time left.
  claim is_by_time_left(result.rows)

  // Every fan to start is on the round once, with its own due time, and no other is.
  claim is_permutation(result.trips.map(trip => trip.machine), fans_to_start(result.rows))

  // The round starts now, from where the adviser is.
  claim result.position?.block == history.position(result.weather.night, now)
  claim result.position is none or result.rows.any(row => row.place == result.position)
  claim round.is_timed_from(result.trips, site.drives, result.position, now)
  claim round.is_just_in_time(result.trips)

  weather = Weather.of(site, history, now)
  unordered = every_row(site, history, weather)
  spec before = unordered
  rows = by_urgency(unordered)
  prove every row in rows {
    any given in before { identical(row, given) }
  }

  prove every row in rows { row.keeps_rules(site, history, weather) }
  position = history.position(weather.night, now).map(block => find_place(rows, block))
  trips = round.plan(machines_to_start(rows), site.drives, position, now)
  Board { weather, position, rows, trips }
}

spec fn has_every_block(rows: [Row], site: Site) -> Bool {
  rows.size == site.orchards.sum(orchard => orchard.blocks.size)
    and every orchard in site.orchards {
      every block in orchard.blocks {
        any row in rows { row.outlook.block == block }
      }
    }
}

spec fn is_by_time_left(rows: [Row]) -> Bool {
  every i in 0..rows.size {
    every above in 0..i {
      if rows[i].outlook.limit_at is some(limit) {
        rows[above].outlook.limit_at is some(earlier) and earlier <= limit
      }
    }
  }
}

spec fn fans_to_start(rows: [Row]) -> [Machine] {
  rows.filter(row => row.outlook.advice is :start_fan).map(row => Machine {
    place: row.place,
    due: row.outlook.facts.due else 0,
    limit: row.outlook.limit_at,
  })
}

fn every_row(site: Site, history: History, weather: Weather) -> List<Row> {
  claim has_every_block(result, site)
  claim every row in result { row.keeps_rules(site, history, weather) }
  claim every row in result { row.is_its_own(site, history, weather) }

  site.orchards.flat_map(orchard => {
    orchard.blocks.map(block => Row.of(site, history, weather, orchard, block))
  })
}

fn Row.of(site: Site, history: History, weather: Weather, orchard: Orchard, block: Block) -> Row {
  claim result.outlook.block == block and is_place_of(result.place, site, orchard, block)
  claim result.keeps_rules(site, history, weather)
  claim if site.orchards.has(orchard) and orchard.blocks.has(block) {
    result.is_its_own(site, history, weather)
  }

  Row {
    place: place_of(site, orchard, block),
    outlook: Outlook.of(site, history, weather, block),
    exposure: Exposure.of(history, block, weather.night, weather.now, site.rules),
  }
}

spec fn Row.keeps_rules(self, site: Site, history: History, weather: Weather) -> Bool {
  opaque
  @outlook.keeps_fan_rule(site, history, weather)
    and @outlook.keeps_dead_sensor_rule(site, history, weather)
    and @outlook.is_honest(site, history, weather)
}

// So all that `Outlook.of` and `Exposure.of` claim is true of the row.
spec fn Row.is_its_own(self, site: Site, history: History, weather: Weather) -> Bool {
  opaque
  block = @outlook.block
  identical(@outlook, Outlook.of(site, history, weather, block))
    and @exposure == Exposure.of(history, block, weather.night, weather.now, site.rules)
    and any orchard in site.orchards {
      orchard.blocks.has(block) and is_place_of(@place, site, orchard, block)
    }
}

spec fn is_place_of(place: Place, site: Site, orchard: Orchard, block: Block) -> Bool {
  place.block == block.name
    and place.orchard == orchard.name
    and 1 <= place.gate <= site.orchards.size
    and site.orchards[place.gate - 1].name == orchard.name
    and place.minutes_from_gate == (block.minutes_to_fan else 0)
}

fn by_urgency(take rows: List<Row>) -> List<Row> {
  claim is_permutation(result, old rows) and is_by_time_left(result)

  rows.sort_by(row => urgency(row.outlook))
  rows
}

// Blocks that will reach their limit come first, and then those of which nothing is known. Ties,
// and the rest, go by how far the buds are above their limit.
fn urgency(outlook: Outlook) -> (Int, Minute, Int) {
  headroom = if outlook.facts.buds is some(buds) {
    (buds - outlook.block.tolerates).units
  } else {
    0
  }

  if outlook.limit_at is some(limit) { return (0, limit, headroom) }
  if outlook.facts.buds is none { return (1, 0, 0) }
  if outlook.facts.due is some(due) { (2, due, headroom) } else { (3, 0, headroom) }
}

fn machines_to_start(rows: [Row]) -> List<Machine> {
  claim result == fans_to_start(rows)

  rows.filter(row => row.outlook.advice is :start_fan).map(row => Machine {
    place: row.place,
    due: row.outlook.facts.due else panic("a fan to start is due"),
    limit: row.outlook.limit_at,
  })
}

// A block that has no fan is taken to be by the gate.
fn place_of(site: Site, orchard: Orchard, block: Block) -> Place {
  Place {
    block: block.name,
    orchard: orchard.name,
    gate: gate_of(site.orchards, orchard.name) else panic("the orchard is one of the site's"),
    minutes_from_gate: block.minutes_to_fan else 0,
  }
}

fn find_place(rows: [Row], block: Str) -> Place {
  rows.first_where(row => row.place.block == block)?.place
    else panic("the history only names the site's blocks")
}

pub fn Board.trip_to(self, block: Str) -> Trip? {
  claim (result is none) == not @trips.any(trip => trip.machine.place.block == block)
  claim if result is some(trip) { @trips.has(trip) and trip.machine.place.block == block }

  @trips.first_where(trip => trip.machine.place.block == block)
}
