// The record of the cold that each block endured, as CSV.
import csv
import ./exposure { Exposure }
import ./fans { fan_runs }
import ./history { History }
import ./night { Night }
import ./site { Site }
import ./units { Minute }

const headings: List<Text> = [
  "night",
  "orchard",
  "block",
  "threshold",
  "minutes_below",
  "lowest",
  "dead_sensor_minutes",
  "fan_minutes",
]

// Has a row for each threshold of each block, in every night that has a reading.
pub fn cold_record(site: Site, history: History, now: Minute) -> Text {
  var out = csv.Writer.for_programs(',', line_ending: :lf)
  out.write_row(headings)
  for night in recorded_nights(site, history, now) {
    for orchard in site.orchards {
      for block in orchard.blocks {
        exposure = Exposure.of(history, block, night, now, site.rules)
        lowest = if exposure.lowest is some(known) { "{known}" } else { "" }
        runs = fan_runs(history, block.name, night, now)
        fan_minutes = runs.sum(run => (run.until else min(now, night.end())) - run.from)
        for tally in exposure.tallies {
          out.write_row([
            "{night.date()}",
            orchard.name,
            block.name,
            "{tally.threshold}",
            "{tally.minutes}",
            lowest,
            "{exposure.blind_minutes}",
            "{fan_minutes}",
          ])
        }
      }
    }
  }

  out.take_text()
}

fn recorded_nights(site: Site, history: History, now: Minute) -> List<Night> {
  var nights = List<Night>(), from = Int.min_value()
  while history.first_reading(from, now) is some(minute) {
    night = Night.containing(site, minute)
    nights.push(night)
    from = night.end()
  }

  nights
}
