// The whole board at one minute. It depends only on the site, the history and the time.
import ./exposure { Exposure }
import ./history { History }
import ./outlook { Outlook, Weather }
import ./round { Machine, Place, Trip }
import ./site { Block, Orchard, Site }
import ./units { Minute }

pub data Row { place: Place, outlook: Outlook, exposure: Exposure }

// `position` is where the adviser is, or none for the base.
pub data Board { weather: Weather, position: Place?, rows: List<Row>, trips: List<Trip> }

pub fn Board.of(site: Site, history: History, now: Minute) -> Board {
  claim every orchard in site.orchards {
    every block in orchard.blocks {
      any row in result.rows { row.outlook.block == block }
    }
  }

  claim result.weather.now == now and identical(result.weather, Weather.of(site, history, now))
  claim every row in result.rows { row.keeps_rules(site, history, result.weather) }

  // No block is listed above one that has less time left.
  claim every i in 0..result.rows.size {
    every above in 0..i {
      if result.rows[i].outlook.limit_at is some(limit) {
        result.rows[above].outlook.limit_at is some(earlier) and earlier <= limit
      }
    }
  }

  weather = Weather.of(site, history, now)
  var rows = every_row(site, history, weather)
  rows.sort_by(row => urgency(row.outlook))
  position = history.position(weather.night, now).map(block => find_place(rows, block))
  trips = round.plan(rows.filter_map(row => row.machine_to_start()), position, now)
  Board { weather, position, rows, trips }
}

fn every_row(site: Site, history: History, weather: Weather) -> List<Row> {
  claim every orchard in site.orchards {
    every block in orchard.blocks {
      any row in result { row.outlook.block == block }
    }
  }

  claim every row in result { row.keeps_rules(site, history, weather) }

  site.orchards.flat_map(orchard => {
    orchard.blocks.map(block => Row.of(site, history, weather, orchard, block))
  })
}

fn Row.of(site: Site, history: History, weather: Weather, orchard: Orchard, block: Block) -> Row {
  claim result.outlook.block == block
  claim result.keeps_rules(site, history, weather)

  Row {
    place: place_of(orchard, block),
    outlook: Outlook.of(site, history, weather, block),
    exposure: Exposure.of(history, block, weather.night, weather.now, site.rules.dead_after),
  }
}

spec fn Row.keeps_rules(self, site: Site, history: History, weather: Weather) -> Bool {
  opaque
  @outlook.keeps_fan_rule(history, site.rules, weather.now)
    and @outlook.keeps_dead_sensor_rule(site, history, weather)
    and @outlook.is_honest(history, site.rules, weather.now)
}

// Blocks that will reach their limit come first, and then those of which nothing is known. Ties,
// and the rest, go by how far the buds are above their limit.
fn urgency(outlook: Outlook) -> (Int, Minute, Int) {
  headroom = if outlook.facts.buds is some(buds) {
    (buds - outlook.block.tolerates).units
  } else {
    0
  }

  if outlook.limit_at is some(limit) { return (0, limit, headroom) }
  if outlook.facts.buds is none { return (1, 0, 0) }
  if outlook.facts.due is some(due) { (2, due, headroom) } else { (3, 0, headroom) }
}

fn Row.machine_to_start(self) -> Machine? {
  if @outlook.advice is not :start_fan { return none }
  Machine { place: @place, due: @outlook.facts.due else panic("a fan to start is due") }
}

// A block that has no fan is taken to be by the gate.
fn place_of(orchard: Orchard, block: Block) -> Place {
  Place {
    block: block.name,
    orchard: orchard.name,
    drive_minutes: orchard.drive_minutes,
    minutes_from_gate: block.minutes_to_fan else 0,
  }
}

fn find_place(rows: [Row], block: Str) -> Place {
  rows.first_where(row => row.place.block == block)?.place
    else panic("the history only names the site's blocks")
}

pub fn Board.trip_to(self, block: Str) -> Trip? {
  @trips.first_where(trip => trip.machine.place.block == block)
}
