// The whole board at one minute. It depends only on the site, the history and the time.
import ./exposure { Exposure }
import ./history { History }
import ./outlook { Outlook, Weather }
import ./round { Gate, Machine, Trip }
import ./site { Orchard, Site }
import ./units { Minute }

pub data Row { gate: Gate, outlook: Outlook, exposure: Exposure }

pub data Board { weather: Weather, position: Gate, rows: List<Row>, trips: List<Trip> }

pub fn Board.of(site: Site, history: History, now: Minute) -> Board {
  claim every orchard in site.orchards {
    every block in orchard.blocks {
      any row in result.rows { row.outlook.block == block }
    }
  }

  claim every row in result.rows { row.keeps_rules(site, history, now) }

  // No block is listed above one that has less time left.
  claim every i in 0..result.rows.size {
    every above in 0..i {
      if result.rows[i].outlook.limit_at is some(limit) {
        result.rows[above].outlook.limit_at is some(earlier) and earlier <= limit
      }
    }
  }

  weather = Weather.of(site, history, now)
  var rows = List<Row>()
  for orchard in site.orchards {
    for block in orchard.blocks {
      rows.push(Row {
        gate: gate_of(orchard),
        outlook: Outlook.of(site, history, weather, block),
        exposure: Exposure.of(history, block, weather.night, now, site.rules.dead_after),
      })
    }
  }

  rows.sort_by(row => urgency(row.outlook))
  position = find_gate(site, history.position(weather.night, now))
  trips = round.plan(rows.filter_map(row => row.machine_to_start()), position, now)
  Board { weather, position, rows, trips }
}

spec fn Row.keeps_rules(self, site: Site, history: History, now: Minute) -> Bool {
  @outlook.keeps_fan_rule(history, site.rules, now)
    and @outlook.keeps_dead_sensor_rule(history, site.rules, now)
    and @outlook.is_honest(history, site.rules, now)
}

// Blocks that will reach their limit come first, and then those of which nothing is known. Ties,
// and the rest, go by how far the buds are above their limit.
fn urgency(outlook: Outlook) -> (Int, Minute, Int) {
  headroom = if outlook.facts.buds is some(buds) {
    (buds - outlook.block.tolerates).units
  } else {
    0
  }

  if outlook.limit_at is some(limit) { return (0, limit, headroom) }
  if outlook.facts.buds is none { return (1, 0, 0) }
  if outlook.facts.due is some(due) { (2, due, headroom) } else { (3, 0, headroom) }
}

fn Row.machine_to_start(self) -> Machine? {
  if @outlook.advice is not :start_fan { return none }
  Machine {
    block: @outlook.block.name,
    gate: @gate,
    minutes_from_gate: @outlook.block.minutes_to_fan else panic("a fan to start is there"),
    due: @outlook.facts.due else panic("a fan to start is due"),
  }
}

fn gate_of(orchard: Orchard) -> Gate {
  Gate { orchard: orchard.name, drive_minutes: orchard.drive_minutes }
}

fn find_gate(site: Site, name: Text?) -> Gate {
  wanted = name else return Gate { orchard: none, drive_minutes: 0 }
  orchard = site.orchards.first_where(orchard => orchard.name == wanted)
    else panic("the history only has arrivals at the site's orchards")
  gate_of(orchard)
}

pub fn Board.trip_to(self, block: Str) -> Trip? {
  @trips.first_where(trip => trip.machine.block == block)
}
