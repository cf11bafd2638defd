// Which readings a fan has had a hand in. They say nothing of how the night itself is cooling.
import ./history { FanRun, History }
import ./night { Night }
import ./site { Site }
import ./units { Minute }

// How long the air takes to settle into layers again after a fan stops.
const settling_minutes = 30

// The fan runs of one night, for each bud sensor that they reach.
pub type Stirring { runs: Map<Text, List<FanRun>> }

pub fn Stirring.of(site: Site, history: History, night: Night, now: Minute) -> Stirring {
  var runs = Map<Text, List<FanRun>>()
  for block in site.blocks() {
    block_runs = history.fan_runs(block.name, night, now)
    for sensor in block.sensors { runs.get_or_insert(sensor, []).extend(block_runs) }
  }

  Stirring { runs }
}

pub fn Stirring.covers(self, sensor: Str, minute: Minute) -> Bool {
  runs = @runs.get(sensor) else return false
  runs.any(run => run.from <= minute < (run.until else minute) + settling_minutes)
}
