// Works out where a dead bud sensor is heading. The fit moves on without it, and a fan takes away
// the sensors that it's judged by, so it also keeps to what was projected at earlier minutes.
import ./evidence { Evidence, Testimony }
import ./fans { FanRun, fan_runs }
import ./heading { Heading }
import ./history { History }
import ./past { Look, Past }
import ./site { Block, Site }
import ./stirring { settled_at }
import ./units { Minute }
import ./weather { Weather }

type DeadSensor { name: Str, testimony: read Testimony, present: read Weather }

// A block, and the runs of its fan tonight.
type BlockRuns = (Block, List<FanRun>)

// Returns the headings of each dead sensor.
pub fn of_dead_sensors(
  site: Site,
  history: History,
  evidence: Evidence,
  present: Weather,
  edit past: Past,
) -> Map<Text, List<Heading>> {
  now = present.now
  dead = evidence.keys().filter(sensor => evidence[sensor].is_dead(now))

  // Only an estimate keeps to the fans, and finding their runs is slow if each minute is logged.
  var block_runs = List<BlockRuns>()
  if dead.any(sensor => not evidence[sensor].has_stand_in(now)) {
    block_runs =
      site.blocks().map(block => (block, fan_runs(history, block.name, present.night, now)))
  }

  Map.of(dead, name => {
    (name, DeadSensor { name, testimony: evidence[name], present }.headings(block_runs, edit past))
  })
}

// It's only estimated while no reading by hand stands in for it.
fn DeadSensor.headings(self, block_runs: [BlockRuns], edit past: Past) -> List<Heading> {
  now = @present.now
  var estimates = List<Heading>()
  if not @testimony.has_stand_in(now) {
    for minute in @last_changes() { estimates += @carried(Look { minute }, edit past) }
    for minute in @fan_starts(block_runs) + [now] { estimates += @estimated_at(minute, edit past) }
  }

  var headings = coldest_from(now, estimates)
  if @from_stand_in(edit past) is some(heading) { headings.push(heading) }
  headings
}

// It keeps to where it was heading at its last change until the cooling ends, or until it's read by
// hand.
fn DeadSensor.last_changes(self) -> List<Minute> {
  if @present.now > @present.night.coldest() { return [] }
  read_at = @testimony.last_stand_in(@present.now)?.minute else Int.min_value()
  minutes = Set.of(@testimony.starting_points(@present.now).map(point => point.minute))
  minutes.keys().filter(minute => minute > read_at)
}

// It also keeps to each start of another block's fan since it was last sound. The minute before
// counts too, since the fan may have warmed a reading in its first.
fn DeadSensor.fan_starts(self, block_runs: [BlockRuns]) -> List<Minute> {
  sound_at = @testimony.newest_sound(@present.now)?.minute else Int.min_value()
  var minutes = Set<Minute>()
  for own, (block, own_runs) in block_runs {
    if not block.sensors.any(sensor => sensor == @name) { continue }
    for other, (_, runs) in block_runs {
      for run in runs.filter(run => other != own and is_binding(run, own_runs, @present)) {
        for minute in max(run.from - 1, sound_at)..=run.from { minutes.add(minute) }
      }
    }
  }

  minutes.keys()
}

// A run in the dark binds until the cooling ends, and any run until its air has settled. But in the
// morning, that mustn't send the adviser back to a block whose `own` fan has seen the night out.
fn is_binding(run: FanRun, own: [FanRun], present: Weather) -> Bool {
  (now, night) = (present.now, present.night)
  if now <= night.coldest() { return settled_at(run, now) > min(now, night.sunset) }
  settled_at(run, now) > now and own.all(mine => (mine.until else now) <= night.coldest())
}

// Returns its estimate at a minute, before any fan was started in it: where it was heading, and
// what the other sensors suggested.
fn DeadSensor.estimated_at(self, minute: Minute, edit past: Past) -> List<Heading> {
  look = Look { minute, is_before_fans: true }
  var headings = @carried(look, edit past)
  if past.suggestion(minute, @name) is some(temperature) {
    curve = past.curve(look, @name) else @present.cooling.curve(@name)
    headings.push(Heading { temperature, as_of: minute, curve })
  }

  headings
}

// Carries the readings that it then had down its curve, which says nothing about the morning.
fn DeadSensor.carried(self, look: Look, edit past: Past) -> List<Heading> {
  if look.minute > @present.night.coldest() { return [] }
  curve = past.curve(look, @name) else return []
  @testimony.starting_points(look.minute).map(point => Heading.of(point, curve))
}

// It goes on from its last reading by hand, even once that has lapsed, unless it has worked since.
// A few readings say little of how fast it's cooling, so it takes the steepest curve that the board
// showed for it at any sighting.
fn DeadSensor.from_stand_in(self, edit past: Past) -> Heading? {
  now = @present.now
  if now > @present.night.coldest() { return none }
  stand_in = try @testimony.last_stand_in(now)
  if not @testimony.has_stand_in(now) and @testimony.newest_sound(now) != stand_in { return none }

  curves = @testimony.sightings(now).flat_map(minute => {
    [true, false].filter_map(is_before_fans => {
      past.curve(Look { minute, is_before_fans, has_hindsight: false }, @name)
    })
  })

  Heading.of(stand_in, try curves.max_by(curve => curve.rate))
}

// Begins each heading now, at the tenths that the board would show. It drops those that are no
// colder and no steeper than another.
fn coldest_from(now: Minute, headings: [Heading]) -> List<Heading> {
  var kept = List<Heading>()
  begun = headings.map(heading => Heading { ..heading, temperature: heading.at(now), as_of: now })
  for heading in begun.sorted_by(heading => (heading.temperature, -steepness(heading))) {
    if kept.last() is some(colder) and steepness(colder) >= steepness(heading) { continue }
    kept.push(heading)
  }

  kept
}

// Any curve is better than none.
fn steepness(heading: Heading) -> F64 { heading.curve?.rate else -1.0 }
