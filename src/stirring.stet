// Which readings a fan has had a hand in. They say nothing of how the night itself is cooling.
import ./fans { FanRun, fan_runs }
import ./history { History }
import ./night { Night }
import ./site { Site }
import ./units { Minute }

// How long the air takes to settle into layers again after a fan stops.
const settling_minutes = 30

// The fan runs of one night, for each bud sensor that they reach.
pub type Stirring { runs: Map<Text, List<FanRun>> }

pub fn Stirring.of(site: Site, history: History, night: Night, now: Minute) -> Stirring {
  var runs = Map<Text, List<FanRun>>()
  for block in site.blocks() {
    block_runs = fan_runs(history, block.name, night, now)
    for sensor in block.sensors { runs.get_or_insert(sensor, []).extend(block_runs) }
  }

  Stirring { runs }
}

pub fn Stirring.runs_at(self, sensor: Str) -> [FanRun] { @runs.get(sensor) else return [] }

pub fn Stirring.covers(self, sensor: Str, minute: Minute) -> Bool {
  is_stirred(@runs_at(sensor), minute)
}

pub fn is_stirred(runs: [FanRun], minute: Minute) -> Bool {
  runs.any(run => run.from <= minute < settled_at(run, minute))
}

// Returns the minutes in which any fan was started.
pub fn Stirring.starts(self) -> Set<Minute> {
  Set.of(@runs.values().flat_map(runs => runs.map(run => run.from)))
}

// Returns it as it was before any fan was started in this minute.
pub fn Stirring.before(self, minute: Minute) -> Stirring {
  var earlier = copy self
  for _, edit runs in earlier.runs { runs.retain(run => run.from < minute) }
  earlier
}

// The first minute at which the air can be still again, as far as is known `now`.
pub fn settled_at(run: FanRun, now: Minute) -> Minute { (run.until else now) + settling_minutes }
