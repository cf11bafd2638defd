// These tests follow a night with no fan to start, from its readings to the headline on the screen.
import extra/tui { Frame, Style }
import ./entry { Entry }
import ./fixtures/nights { by_hand, clear_night, clock, fan_switch, reading, steady }
import ./fixtures/screens { Screen, screen_at }
import ./fixtures/sites { block_named, site_of }
import ./site { Block, Site }
import ./units { Degrees, Temperature }

fn three_blocks() -> Site {
  site_of([block_named("A"), block_named("B"), block_named("C")])
}

// A block's readings in a clear night, with its pole this far `above` its buds.
fn falling(name: Str, at_sunset: F64, rate: F64, above: F64 = 0.5) -> List<Entry> {
  clear_night("{name}-bud", at_sunset, rate, clock("04:00"))
    + clear_night("{name}-pole", at_sunset + above, rate, clock("04:00"))
}

// The table's rows, from the top.
fn Screen.blocks(edit self) -> List<Text> { @lines()[3..6] }

// At 01:00, A is to reach its limit at 03:10 and B at 02:40.
fn frost(above_a: F64 = 0.5) -> List<Entry> {
  falling("A", 7.62, 0.43, above_a) + falling("B", 7.29, 0.43) + falling("C", 13.65, 0.43)
}

const b_is_next = "No fan to start, but B reaches its limit at 02:40."

test "with no fan to start, the headline names the block with the least time left" {
  var screen = screen_at(clock("01:00"), three_blocks(), frost())
  expect screen.blocks() == [
    "B -1.1 -2.2 -3.9 1h40 +0.5 0m fan would do no good",
    "A -0.8 -2.2 -3.6 2h10 +0.5 0m fan would do no good",
    "C 5.3 -2.2 2.5 - +0.5 0m safe",
  ]

  expect screen.headline() == b_is_next
  expect screen.style_of(b_is_next)?.color == screen.style_of("fan would do no good")?.color
  expect screen.style_of(b_is_next) == Style { color: :magenta }
}

test "it's named if it has no fan, or its fan is running, or a sensor of its is dead" {
  fanless = site_of([
    block_named("A"),
    Block { ..block_named("B"), minutes_to_fan: none },
    block_named("C"),
  ])
  expect screen_at(clock("01:00"), fanless, frost()).headline() == b_is_next

  news = each(fan_switch("B", clock("01:00"), true), reading("B-pole", clock("01:00"), none))
  expect screen_at(clock("01:00"), three_blocks(), frost() + [news]).headline() == b_is_next
}

test "once its time left is NONE, the block has reached its limit" {
  // The readings since 01:00 have put it off by four minutes.
  readings = frost().filter(entry => entry.minute < clock("02:40"))
  var before = screen_at(clock("02:43"), three_blocks(), readings)
  expect before.blocks()[0].contains(" 1m ")
  expect before.headline() == "No fan to start, but B reaches its limit at 02:44."

  var screen = screen_at(clock(each("02:44", "04:00")), three_blocks(), readings)
  expect screen.blocks()[0].contains(" NONE ")
  expect screen.headline() == "No fan to start, but B has reached its limit."
  expect screen.style_of("No fan to start") == Style { color: :magenta }
}

test "a block can be at its limit before there's a fit" {
  var screen = screen_at(clock("01:00"), three_blocks(), [reading("A-bud", clock("01:00"), -2.2)])
  expect screen.headline() == "No fan to start, but A has reached its limit."
}

test "a fan to start comes before a block that no fan can help" {
  expect screen_at(clock("01:00"), three_blocks(), frost(above_a: 4.0)).headline()
    == "Leave by 01:06 (in 6m) to start the fan in A, 25m away."
}

// A block's readings from midnight in a night that has stopped cooling, so its Low is its `buds`.
fn level(name: Str, buds: Temperature, above: Degrees = 4.0) -> List<Entry> {
  steady("{name}-bud", buds, "00:00", "01:30")
    + steady("{name}-pole", buds + above, "00:00", "01:30")
}

fn mild() -> List<Entry> { level("A", 1.0) + level("B", -0.4) + level("C", 2.5) }

const b_is_closest = "All safe. The closest is B, with a low 1.8° above its limit."
const undecided = "No fan to start for now."

test "on a harmless night, the headline says in green which block is the closest" {
  var screen = screen_at(clock("01:00"), three_blocks(), mild())
  expect screen.headline() == b_is_closest
  expect screen.style_of(b_is_closest) == Style { color: :green }
}

test "the closest goes by the Low, and not by the buds or the table" {
  readings = falling("A", 4.75, 0.1) + falling("B", 15.2, 0.6) + falling("C", 6.25, 0.1)
  var screen = screen_at(clock("01:00"), three_blocks(), readings)
  expect screen.blocks() == [
    "A 2.8 -2.2 1.0 - +0.5 0m safe",
    "B 3.5 -2.2 -0.4 - +0.5 0m safe",
    "C 4.3 -2.2 2.5 - +0.5 0m safe",
  ]

  expect screen.headline() == b_is_closest
}

test "each Low is measured from its own block's limit" {
  site = site_of([block_named("A"), block_named("B"), block_named("C", tolerates: 1.0)])
  expect screen_at(clock("01:00"), site, mild()).headline()
    == "All safe. The closest is C, with a low 1.5° above its limit."
}

test "of two that are as close, it's the one that's higher in the table" {
  readings = falling("A", 9.85, 0.4) + falling("B", 7.45, 0.3) + falling("C", 6.15, 0.1)
  var screen = screen_at(clock("01:00"), three_blocks(), readings)
  expect screen.blocks() == [
    "B 1.6 -2.2 -0.4 - +0.5 0m safe",
    "A 2.1 -2.2 -0.4 - +0.5 0m safe",
    "C 4.2 -2.2 2.5 - +0.5 0m safe",
  ]

  expect screen.headline() == b_is_closest
}

test "a Low has to be more than the margin above the limit" {
  (low, headline): (Temperature, Str) =
    each((-1.1, "All safe. The closest is B, with a low 1.1° above its limit."), (-1.2, undecided))

  readings = level("A", 1.0) + level("B", low, above: 0.5) + level("C", 2.5)
  expect screen_at(clock("01:00"), three_blocks(), readings).headline() == headline
}

test "it isn't all safe while a fan runs, or for 30 minutes after" {
  running = mild() + [fan_switch("C", clock("00:45"), true)]
  expect screen_at(clock("01:00"), three_blocks(), running).headline() == undecided

  stopped = running + [fan_switch("C", clock("01:00"), false)]
  expect screen_at(clock("01:29"), three_blocks(), stopped).headline() == undecided
  expect screen_at(clock("01:30"), three_blocks(), stopped).headline() == b_is_closest
}

test "a slip of f doesn't hold it back" {
  (keys, headline) = each(("f", undecided), ("ff", b_is_closest))
  var screen = screen_at(clock("01:00"), three_blocks(), mild())
  _ = screen.press(keys)
  expect screen.headline() == headline
}

// Every block's buds are at 9.0 at this time.
fn all_at_nine(time: Str) -> List<Entry> {
  ["A", "B", "C"].flat_map(name => {
    [reading("{name}-bud", clock(time), 9.0), reading("{name}-pole", clock(time), 12.0)]
  })
}

test "it isn't all safe without the Lows, just after sunset or once the cooling is over" {
  (time, row) =
    each(("18:58", "A 9.0 -2.2 ? ? +3.0 0m+ keep watch"), ("07:00", "A 9.0 -2.2 ? - +3.0 0m+ safe"))

  var screen = screen_at(clock(time), three_blocks(), all_at_nine(time))
  expect screen.blocks()[0] == row and screen.headline() == undecided
}

test "the 30 minutes hold after the cooling is over, though the row says safe" {
  run = [fan_switch("C", clock("06:00"), true), fan_switch("C", clock("06:31"), false)]
  entries = mild() + run + all_at_nine("07:00")
  var screen = screen_at(clock("07:00"), three_blocks(), entries)
  expect screen.blocks().all(row => row.ends_with(" safe")) and screen.headline() == undecided
  expect screen_at(clock("07:01"), three_blocks(), entries).headline()
    == "All safe. The closest is A, with a low 11.2° above its limit."
}

test "a trip under way keeps its headline, until it's called off" {
  entries = mild() + [Entry { minute: clock("01:00"), event: :departure("A") }]
  var screen = screen_at(clock("01:10"), three_blocks(), entries)
  expect screen.headline() == "On the way to A, but don't start its fan."
  _ = screen.press("b")
  expect screen.headline() == b_is_closest
}

test "the figure is in the site's unit" {
  site = site_of([block_named("A", tolerates: 28.0)], unit: :fahrenheit)
  expect screen_at(clock("01:00"), site, level("A", 31.5)).headline()
    == "All safe. The closest is A, with a low 3.5° above its limit."
  expect screen_at(clock("01:00"), site, level("A", 30.0)).headline()
    == "All safe. The closest is A, with a low 2.0° above its limit."
  expect screen_at(clock("01:00"), site, level("A", 29.8, above: 0.5)).headline() == undecided
}

test "it isn't all safe while a sensor is dead, however high the Lows" {
  sensor = each("C-bud", "C-pole")
  var screen =
    screen_at(clock("01:01"), three_blocks(), mild() + [reading(sensor, clock("01:01"), none)])
  expect screen.blocks().any(row => row.contains(" est ")) and screen.headline() == undecided
}

test "nor on a fit of stuck sensors, even if they've been read by hand" {
  stuck = clear_night("A-bud", 5.0, 0.0, clock("01:00"))
    + clear_night("A-pole", 12.0, 0.1, clock("01:00"))
  var screen = screen_at(
    clock("01:00"),
    site_of([block_named("A")]),
    stuck + [by_hand("A-bud", clock("01:00"), 5.0)],
  )
  expect screen.lines()[3] == "A 5.0 -2.2 5.0 - +5.1 0m+ keep watch"
    and screen.headline() == undecided
}

type Clearance = Degrees where -0.2 <= it <= 3.0
type Ago = Int where 0 <= it <= 40

// Its buds hold steady, `clearance` above their limit, under a pole that's no warmer.
data Patch { clearance: Clearance, fan_stopped: Ago?, is_pole_dead: Bool }

fn Patch.entries(self, name: Str) -> List<Entry> {
  now = clock("01:00")
  var entries = level(name, @clearance - 2.2, above: 0.0)
  if @is_pole_dead {
    entries.retain(entry => entry.event is not :reading(sensor, _) or sensor != "{name}-pole")
  }

  if @fan_stopped is some(ago) {
    entries += [fan_switch(name, now - ago - 1, true), fan_switch(name, now - ago, false)]
  }

  entries
}

test "on any steady night, the headline is the first of the three that fits" (a: Patch, b: Patch) {
  var screen = screen_at(
    clock("01:00"),
    site_of([block_named("A"), block_named("B")]),
    a.entries("A") + b.entries("B"),
  )
  (name, least) = if b.clearance < a.clearance { ("B", b.clearance) } else { ("A", a.clearance) }
  is_settled = [a, b].all(patch => not patch.is_pole_dead and (patch.fan_stopped else 30) >= 30)
  expect screen.headline()
    == if least <= 0 {
      "No fan to start, but {name} has reached its limit."
    } else if least > 1.0 and is_settled {
      "All safe. The closest is {name}, with a low {least}° above its limit."
    } else {
      undecided
    }
}
