// The orchards, their blocks and the adviser's rules, as orchards.json describes them.
import json { Json }
import system
import ./drives { Drives, Gate, Link }
import ./units { Degrees, Minutes, Temperature, Unit }

// A name has to fit in one cell of a log's line, and cells are trimmed.
pub type Name = Text where is_name(it), "can't be blank, have a space at an end or a line break"

fn is_name(text: Str) -> Bool {
  not text.is_empty() and text.trim() == text and not text.has('\n') and not text.has('\r')
}

// Beyond these latitudes, some days have no sunset to measure the cooling from.
pub type Latitude = F64 where -65.0 <= it <= 65.0, "must be from -65 to 65"
pub type Longitude = F64 where -180.0 <= it <= 180.0, "must be from -180 to 180"
pub type Inversion = Degrees where 0 < it <= 100, "must be above 0 and at most 100"
pub type Margin = Degrees where 0 <= it <= 100, "must be from 0 to 100"
pub type Silence = Int where 1 <= it <= 1440
pub type Repetition = Int where 30 <= it <= 1440, "must be from 30 to 1440"
pub type Sensors = List<Name> where it.size > 0, "needs at least one sensor"

pub data Block {
  name: Name,
  tolerates: Temperature,
  // Other thresholds, whose minutes are recorded but which start no fan.
  also_count: List<Temperature> = [],
  // The sensors at bud height.
  sensors: Sensors,
  pole: Name? = none,
  // How long it takes from the orchard's gate until the fan is running, or none if there's no fan.
  minutes_to_fan: Minutes? = none,
}

// `drive_minutes` is the drive from the adviser's base to the gate.
pub data Orchard { name: Name, drive_minutes: Minutes, blocks: List<Block> }

// A road runs both ways, between the gates of two orchards.
pub data Road { from: Name, to: Name, minutes: Minutes }

pub data Rules {
  // A fan needs the pole to be at least this much warmer than the buds.
  min_inversion: Inversion,
  // A fan should be running by the time that the buds are this close to what they tolerate.
  margin: Margin,
  // A sensor that has been silent for longer than this is dead.
  dead_after: Silence,
  // A sensor that has logged one number for this long is dead too.
  stuck_after: Repetition,
}

pub data Site {
  unit: Unit,
  latitude: Latitude,
  longitude: Longitude,
  rules: Rules,
  orchards: List<Orchard>,
  drives: Drives,
}

data SiteFile {
  unit: Unit,
  latitude: Latitude,
  longitude: Longitude,
  min_inversion: Inversion? = none,
  margin: Margin? = none,
  dead_after_minutes: Silence = 15,
  stuck_after_minutes: Repetition = 120,
  orchards: List<Orchard>,
  roads: List<Road> = [],
}

pub Block is Json
pub Orchard is Json
pub Road is Json
SiteFile is Json

pub data InvalidSite { reason: Text }

pub InvalidSite is Shown {
  fn text(self) -> LogLine { system.unquoted_line(@reason) }
}

// An unknown field is refused, since a misspelled "pole" would quietly switch a fan's advice off.
pub fn Site.parse(source: [u8]) -> Site {
  // Logs, stops and alerts all name a block, so no two blocks may share a name.
  claim if succeeds {
    has_no_repeats(result.blocks().map(block => Text(block.name)))
  }

  file = json.decode_strict<SiteFile>(source) catch e { fail InvalidSite { reason: "{e}" } }
  rules = Rules {
    min_inversion: file.min_inversion else file.unit.min_inversion,
    margin: file.margin else file.unit.margin,
    dead_after: file.dead_after_minutes,
    stuck_after: file.stuck_after_minutes,
  }

  site = Site {
    unit: file.unit,
    latitude: file.latitude,
    longitude: file.longitude,
    rules,
    orchards: file.orchards,
    drives: Drives.of(file.orchards.size + 1, links(file.orchards, file.roads)),
  }

  if site.naming_mistake() is some(reason) { fail InvalidSite { reason } }
  site
}

// Returns each orchard's drive from the base, and each road, in both directions.
fn links(orchards: [Orchard], roads: [Road]) -> List<Link> {
  claim if succeeds {
    every link in result {
      is_given(orchards, roads, link.from, link.to, link.minutes)
        or is_given(orchards, roads, link.to, link.from, link.minutes)
    }
  }

  claim if succeeds {
    every link: Link {
      if is_given(orchards, roads, link.from, link.to, link.minutes) {
        result.has(link) and result.has(Link { ..link, from: link.to, to: link.from })
      }
    }
  }

  var one_way = List.filled_by(orchards.size, i => {
    Link { from: drives.base, to: i + 1, minutes: orchards[i].drive_minutes }
  })

  var joined = Set<(Gate, Gate)>()
  for done, road in roads {
    invariant every link in one_way {
      is_given(orchards, roads[..done], link.from, link.to, link.minutes)
    }

    invariant every link: Link {
      if is_given(orchards, roads[..done], link.from, link.to, link.minutes) { one_way.has(link) }
    }

    from =
      gate_of(orchards, road.from) else fail bad_road(road, "names an unknown orchard, {road.from}")
    to = gate_of(orchards, road.to) else fail bad_road(road, "names an unknown orchard, {road.to}")
    if from == to { fail bad_road(road, "joins an orchard to itself") }
    if joined.has((from, to)) or joined.has((to, from)) { fail bad_road(road, "is given twice") }
    joined.add((from, to))
    one_way.push(Link { from, to, minutes: road.minutes })
  }

  one_way + one_way.map(link => Link { ..link, from: link.to, to: link.from })
}

spec fn is_given(orchards: [Orchard], roads: [Road], from: Int, to: Int, minutes: Int) -> Bool {
  (from == 0 and 1 <= to <= orchards.size and orchards[to - 1].drive_minutes == minutes)
    or any road in roads {
      gate_of(orchards, road.from) == from
        and gate_of(orchards, road.to) == to
        and road.minutes == minutes
    }
}

fn bad_road(road: Road, mistake: Str) -> InvalidSite {
  InvalidSite { reason: "the road from {road.from} to {road.to} {mistake}" }
}

pub fn gate_of(orchards: [Orchard], name: Str) -> Gate? {
  claim if result is some(gate) {
    1 <= gate <= orchards.size and orchards[gate - 1].name == name
  }

  (try orchards.find_where(orchard => orchard.name == name)) + 1
}

fn Site.naming_mistake(self) -> Text? {
  blocks = @blocks()
  if blocks.is_empty() { return "there are no blocks" }
  if repeated(@orchards.map(orchard => Text(orchard.name))) is some(name) {
    return "two orchards are called {name}"
  }

  if repeated(blocks.map(block => Text(block.name))) is some(name) {
    return "two blocks are called {name}"
  }

  buds = @bud_sensors()
  for block in blocks {
    if block.pole is some(pole) and buds.has(pole) {
      return "the sensor {pole} is both on a pole and at bud height"
    }
  }

  none
}

spec fn has_no_repeats(names: [Text]) -> Bool {
  every i in 0..names.size {
    every j in 0..i { names[j] != names[i] }
  }
}

fn repeated(names: [Text]) -> Text? {
  claim (result is none) == has_no_repeats(names)

  var seen = Set<Text>()
  for at, name in names {
    invariant has_no_repeats(names[..at])
      and every other: Text { seen.has(other) == names[..at].has(other) }

    if seen.has(name) { return name }
    seen.add(name)
  }

  none
}

pub fn Site.blocks(self) -> List<Block> { @orchards.flat_map(orchard => orchard.blocks) }

// Blocks may share a sensor, and it's here once.
pub fn Site.bud_sensors(self) -> Set<Text> {
  var names = Set<Text>()
  for block in @blocks() {
    for name in block.sensors { names.add(name) }
  }

  names
}
