// The cold that a block has endured in one night.
import ./history { History }
import ./night { Night }
import ./series { Series }
import ./site { Block, Name, Rules }
import ./stuck
import ./units { Minute, Temperature }

pub data Tally { threshold: Temperature, minutes: Int }

// Only measurements count here. `blind_minutes` is how long in the dark one of the block's bud
// sensors was silent, faulty or stuck, which is how far the tallies could fall short.
pub data Exposure { tallies: List<Tally>, lowest: Temperature?, blind_minutes: Int }

// Returns a block's thresholds, each once, with the warmest first.
fn thresholds(block: Block) -> List<Temperature> {
  claim result.has(block.tolerates) and every other in block.also_count { result.has(other) }

  var all: List<Temperature> = [block.tolerates]
  for other in block.also_count { all.push_unique(other) }
  all.sorted_by(threshold => -threshold.units)
}

// Totals the minutes of the night that were over by `now`.
pub fn Exposure.of(
  history: History,
  block: Block,
  night: Night,
  now: Minute,
  rules: Rules,
) -> Exposure {
  claim any tally in result.tallies { tally.threshold == block.tolerates }
  claim every other in block.also_count {
    any tally in result.tallies { tally.threshold == other }
  }

  claim every tally in result.tallies {
    tally.minutes == range_list(night.start, min(now, night.end())).count(minute => {
      any_reads_below(history, block.sensors, minute, rules.dead_after, tally.threshold)
    })
  }

  // No number of sensors can make the cold last longer than the night has.
  claim every tally in result.tallies { tally.minutes <= max(now - night.start, 0) }

  (until, dead_after) = (min(now, night.end()), rules.dead_after)
  tallies = thresholds(block).map(threshold => Tally {
    threshold,
    minutes: minutes_below(history, block.sensors, night.start, until, dead_after, threshold),
  })

  unseen = stuck_minutes(history, block.sensors, night, now, rules)
  var lowest: Temperature? = none, blind_minutes = 0
  for minute in night.start..min(now + 1, night.end()) {
    measured = block.sensors.filter_map(sensor => history.measured(sensor, minute, dead_after))
    if measured.min() is some(coldest) { lowest = min(coldest, lowest else coldest) }
    is_dark = night.sunset <= minute < min(now, night.coldest())
    if is_dark and (measured.size < block.sensors.size or unseen.has(minute)) { blind_minutes += 1 }
  }

  Exposure { tallies, lowest, blind_minutes }
}

// Returns the minutes in which one of the sensors was stuck, and no reading by hand stood for it.
fn stuck_minutes(
  history: History,
  sensors: [Name],
  night: Night,
  now: Minute,
  rules: Rules,
) -> Set<Minute> {
  through = min(now, night.end() - 1)
  var minutes = Set<Minute>()
  for sensor in sensors {
    for spell in stuck.spells(history, sensor, night.sunset, through, rules.stuck_after) {
      for minute in spell.from..(spell.until else through) {
        if history.read_by_hand(sensor, minute, rules.dead_after) is none { minutes.add(minute) }
      }
    }
  }

  minutes
}

spec fn any_reads_below(
  history: History,
  sensors: [Name],
  minute: Minute,
  dead_after: Int,
  threshold: Temperature,
) -> Bool {
  any sensor in sensors {
    (history.logged.get(sensor) is some(logged)
        and reads_below(logged, minute, dead_after, threshold))
      or (history.by_hand.get(sensor) is some(by_hand)
        and reads_below(by_hand, minute, dead_after, threshold))
  }
}

spec fn reads_below(
  series: Series,
  minute: Minute,
  dead_after: Int,
  threshold: Temperature,
) -> Bool {
  any i in 0..series.readings.size {
    series.is_current(i, minute, dead_after)
      and series.readings[i].temperature is some(shown)
      and shown < threshold
  }
}

// It goes through the minutes and not the readings, so that no minute can be counted twice.
fn minutes_below(
  history: History,
  sensors: [Name],
  from: Minute,
  until: Minute,
  dead_after: Int,
  threshold: Temperature,
) -> Int {
  claim result == range_list(from, until).count(minute => {
    any_reads_below(history, sensors, minute, dead_after, threshold)
  })

  var total = 0
  for minute in from..until {
    invariant total == range_list(from, minute).count(earlier => {
      any_reads_below(history, sensors, earlier, dead_after, threshold)
    })

    is_below = sensors.any(sensor => {
      history.measured(sensor, minute, dead_after) is some(shown) and shown < threshold
    })

    if is_below { total += 1 }
  }

  total
}

pub fn Exposure.minutes_below(self, threshold: Temperature) -> Int? {
  @tallies.first_where(tally => tally.threshold == threshold)?.minutes
}
