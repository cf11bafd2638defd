// These tests follow a round from the logs to the screen. The advice is worked out from readings,
// but each fan's times are given, so that they stay put as the clock moves.
import system { FakeDisk }
import ./entry { Entry }
import ./fixtures/nights { clock, fan_switch, reading }
import ./fixtures/screens { Screen, log, watching }
import ./fixtures/sites { block_named, site_of_orchards }
import ./site { Orchard }

with Fs, Disk, FileInfo, FileControl = FakeDisk.new()

data Fan { block: Text, is_north: Bool, due: Minute, limit: Minute }

fn fan(block: Str, is_north: Bool, due: Minute) -> Fan {
  Fan { block, is_north, due, limit: due + 100 }
}

fn four_fans() -> List<Fan> {
  [
    fan("A", true, clock("02:40")),
    fan("B", false, clock("02:48")),
    fan("C", true, clock("02:56")),
    fan("D", false, clock("03:04")),
  ]
}

// Each block has its own pole, and is 5 minutes from its gate.
fn two_orchards(fans: [Fan], to_south: Int = 20, roads: Str = "") -> Site {
  orchards = [("North", 20, true), ("South", to_south, false)].map(((name, drive, is_north)) => {
    own = fans.filter(one => one.is_north == is_north)
    Orchard { name, drive_minutes: drive, blocks: own.map(one => block_named(one.block, -2.0)) }
  })

  site_of_orchards(orchards, "\"dead_after_minutes\": 1440, \"roads\": [{roads}],")
}

fn going(block: Str, time: Str) -> Entry { Entry { minute: clock(time), event: :departure(block) } }

// Works out the board, and then gives each fan its times.
fn refresh_with_times(edit app: App, history: History, now: Minute, fans: List<Fan>) {
  Board { weather, rows, .. } = Board.of(app.site, history, now)
  var given = copy rows
  for edit row in given {
    times = fans.first_where(one => one.block == row.place.block) else panic("it has a fan")
    row.outlook.facts.due = times.due
    row.outlook.limit_at = times.limit
  }

  app.board = Board.of_rows(app.site, history, weather, given)
  app.alarm.update(app.board)
}

// It's 01:00, the adviser is at base, and every fan is one to start.
fn screen_with(fans: [Fan], site: Site) -> Screen {
  for one in fans {
    log([reading("{one.block}-bud", clock("01:00"), -1.5)])
    log([reading("{one.block}-pole", clock("01:00"), 3.0)])
  }

  watching(clock("01:00"), site, refresh_with_times(_, _, _, fans))
}

fn screen_of(fans: [Fan]) -> Screen { screen_with(fans, two_orchards(fans)) }

fn Screen.wait_until(edit self, time: Str) { @catch_up(clock(time)) }

fn Screen.press_on(edit self, block: Str, keys: Str) {
  @choose(block)
  _ = @press(keys)
}

fn Screen.advises(edit self, block: Str, advice: Str) -> Bool { @row(block).ends_with(" {advice}") }

fn Screen.expect_the_same_after_a_restart(edit self) {
  var restarted = @restarted()
  expect restarted.press("") == @press("")
  expect restarted.app.board.stops() == @app.board.stops()
}

fn set_out_for_a() -> Screen {
  var screen = screen_of(four_fans())
  screen.wait_until("01:23")
  screen.press_on("A", "g")
  screen
}

const first_headline = "Leave by 01:23 (in 23m) to start the fan in A, 25m away."

test "one orchard is finished first, and the table is still by time left" {
  var screen = screen_of(four_fans())
  expect screen.headline() == first_headline
  expect screen.app.board.rows.map(row => row.place.block).join("") == "ABCD"
}

test "on the way, the adviser isn't called late" {
  var screen = set_out_for_a()
  expect Fs.files["logs/board.csv"].ends_with("T01:23:00+00:00,A,going\n")
  screen.wait_until("01:35")
  expect screen.headline() == "On the way to A, fan on at 01:48."
  expect screen.lines()[0].ends_with("· on the way to A") and not screen.shows("ALARM")
  expect screen.advises("A", "on the way") and screen.advises("C", "fan: leave by 01:48")
  expect screen.shows("You're on the way")
  screen.expect_the_same_after_a_restart()
}

test "after the expected minute they're at the block, and its fan is still to start" {
  var screen = set_out_for_a()
  screen.wait_until("01:48")
  expect screen.headline() == "On the way to A, fan on at 01:48."
    and not screen.shows("A needs its fan")
  screen.wait_until("01:49")
  expect screen.shows("you're at A") and screen.shows("ALARM (s silences): A needs its fan")
  expect screen.headline() == "GO NOW to start the fan in A, 5m away. 1 fan will be late."
  screen.expect_the_same_after_a_restart()
}

test "the next trip is from where the last one ended" {
  var screen = set_out_for_a()
  log([going("D", "01:48")])
  screen.wait_until("01:49")
  screen.press_on("B", "g")
  expect screen.headline().starts_with("On the way to B, fan on at 02:39.")
}

test "going back to base calls a trip off" {
  var screen = screen_of(four_fans())
  screen.press_on("B", "g")
  expect screen.headline() == "On the way to B, fan on at 01:25."
  _ = screen.press("b")
  expect screen.headline() == first_headline and screen.shows("you're at base")
  screen.expect_the_same_after_a_restart()
}

test "setting out late doesn't hide the fans that will be late, even the first" {
  (time, headline) = each(
    ("01:30", "On the way to A, fan on at 01:55. 2 fans will be late."),
    ("02:16", "On the way to A, fan on at 02:41. 3 fans will be late."),
  )

  var screen = screen_of(four_fans())
  screen.wait_until(time)
  screen.press_on("A", "g")
  expect screen.headline() == headline
}

test "g is only for a fan to start, and not while a trip is under way" {
  var screen = screen_of(four_fans())
  expect screen.shows("g go")
  log([each(reading("A-pole", clock("01:30"), -1.0), going("B", "01:30"))])
  screen.wait_until("01:30")
  before = screen.press("")
  expect screen.press("g") == before and not screen.shows("g go")
  expect not Fs.files.has("logs/board.csv")
}

test "a slip of f and a second departure leave a trip alone, and a start ends it" {
  var screen = set_out_for_a()
  screen.wait_until("01:30")
  screen.press_on("C", "ff")
  log([going("B", "01:30")])
  screen.wait_until("01:30")
  expect screen.headline() == "On the way to A, fan on at 01:48."
  screen.expect_the_same_after_a_restart()

  screen.wait_until("01:45")
  screen.press_on("A", "f")
  expect screen.shows("you're at A") and screen.advises("A", "fan running")
  expect screen.headline() == "Leave by 01:48 (in 3m) to start the fan in C, 10m away."
  screen.expect_the_same_after_a_restart()
}

test "the night's end ends a trip" {
  var screen = screen_of(four_fans())
  log([going("A", "11:50")])
  screen.wait_until("11:59")
  expect screen.shows("on the way to A")
  screen.catch_up(clock("11:59") + 1)
  expect screen.shows("you're at base")
}

const called_off = "On the way to A, but don't start its fan."

test "the alarm rings if the fan that the adviser is going to is no longer one to start" {
  (news, advice) = each(
    (reading("A-pole", clock("01:30"), -1.0), "fan would do no good"),
    (fan_switch("A", clock("01:30"), true), "fan running"),
  )

  var screen = set_out_for_a()
  log([news])
  screen.wait_until("01:30")
  expect screen.headline() == called_off and screen.advises("A", advice)
  expect screen.shows("ALARM (s silences): A shouldn't have its fan started")
  expect screen.advises("C", "fan: leave by 01:48")
  screen.press_on("C", "")
  expect screen.details()[0].ends_with("It's 10m from A.")
  screen.expect_the_same_after_a_restart()
}

test "the fan is first again if it's again one to start, and a dead pole keeps its own alert" {
  var screen = set_out_for_a()
  log([reading("A-pole", clock("01:30"), none)])
  screen.wait_until("01:30")
  expect screen.app.alarm.ringing().map(alert => alert.cause) == [:not_to_start, :pole_is_dead]
  log([reading("A-pole", clock("01:35"), 3.1)])
  screen.wait_until("01:35")
  expect screen.headline() == "On the way to A, fan on at 01:48." and not screen.shows("ALARM")
}

test "a trip to a fan that isn't to start doesn't hide the others that will be late" {
  var screen = screen_of(four_fans())
  log([fan_switch("A", clock("01:30"), true)])
  log([going("A", "01:30")])
  screen.wait_until("01:30")
  expect screen.headline() == "{called_off} 2 fans will be late."
}

type Doing = presses_g | presses_f | presses_h | presses_b | logs_going | logs_on | loses_its_pole
type Which = Int where 0 <= it <= 3

table Wait | minutes: Int {
  a_minute | 1
  nine     | 9
  ten      | 10
  a_drive  | 25
  long     | 51
}

data Deed { wait: Wait, doing: Doing, which: Which }
type Deeds = List<Deed> where it.size <= 8

fn minutes_between(from: Fan?, to: Fan) -> Int {
  start = from else return 25
  if start == to { 5 } else if start.is_north == to.is_north { 10 } else { 50 }
}

// Whether some order of these fans has each on by the time that it's due.
fn can_reach(fans: [Fan], from: Fan?, now: Minute) -> Bool {
  fans.is_empty() or fans.any(next => {
    on = now + minutes_between(from, next)
    on <= next.due and can_reach(fans.filter(other => other != next), next, on)
  })
}

test "whatever is done, the board follows the adviser, and says just when a fan must be late" (
  deeds: Deeds,
) {
  set_time_limit(120s)
  fans = four_fans()
  var screen = screen_of(fans), now = clock("01:00")
  var at: Fan? = none, expected: Minute? = none, running = List<Fan>(), unmeasured = List<Fan>()
  for deed in deeds {
    now += deed.wait.minutes
    if expected is some(minute) and now > minute { expected = none }
    screen.catch_up(now)

    one = fans[deed.which]
    var sets_out = false
    match deed.doing {
      :presses_g => {
        screen.press_on(one.block, "g")
        sets_out = not running.has(one) and not unmeasured.has(one)
      }
      :logs_going => {
        log([Entry { minute: now, event: :departure(one.block) }])
        sets_out = true
      }
      :presses_f => {
        screen.press_on(one.block, "f")
        if running.has(one) {
          running.retain(other => other != one)
        } else {
          running.push(one)
          (at, expected) = (one, none)
        }
      }
      :presses_h => {
        screen.press_on(one.block, "h")
        (at, expected) = (one, none)
      }
      :presses_b => {
        _ = screen.press("b")
        (at, expected) = (none, none)
      }
      :logs_on => {
        log([fan_switch(one.block, now, true)])
        running.push(one)
      }
      :loses_its_pole => {
        log([reading("{one.block}-pole", now, none)])
        unmeasured.push(one)
      }
    }

    if sets_out and expected is none { (at, expected) = (one, now + minutes_between(at, one)) }
    screen.catch_up(now)
    lines = screen.lines()
    place = at?.block else "base"
    expect lines[0].ends_with(if expected is none { "at {place}" } else { "the way to {place}" })
    expect screen.app.board.trip?.expected == expected

    to_start = fans.filter(other => not running.has(other) and not unmeasured.has(other))
    expect screen.app.board.stops().map(stop => stop.machine.place.block).sorted()
      == to_start.map(other => other.block)
    is_on_time = match (at, expected) {
      (some(first), some(on)) => (on <= first.due or not to_start.has(first))
        and can_reach(to_start.filter(other => other != first), first, on)
      else => can_reach(to_start, at, now)
    }

    expect lines[1].ends_with("will be late.") == not is_on_time
  }

  screen.expect_the_same_after_a_restart()
}

// Returns the lines in the round's panel.
fn Screen.round(edit self) -> List<Text> {
  if not @app.is_showing_round { _ = @press("v") }
  lines = @lines()
  top = lines.find_where(line => line.contains("The round")) else panic("v shows the round")
  lines[top + 1..]
    .filter(line => line.starts_with("│"))
    .map(line => Text(line.trim_prefix("│").trim_suffix("│").trim()))
    .filter(line => not line.is_empty())
}

test "v shows the round, and then the block again" {
  var screen = screen_of(four_fans())
  expect screen.round() == [
    "A leave 01:23 25m on 01:48 due 02:40",
    "C leave 01:48 10m on 01:58 due 02:56",
    "B leave 01:58 50m on 02:48 due 02:48",
    "D leave 02:54 10m on 03:04 due 03:04",
  ]

  expect not screen.shows("A, North")
  _ = screen.press("\x1b[Bv")
  expect screen.shows("B, South") and not screen.shows("The round")
}

test "a road shortens the round, and can be the quickest way from the base" {
  (fans, road) = (four_fans(), `{"from": "South", "to": "North", "minutes": 8}`)
  var screen = screen_with(fans, two_orchards(fans, roads: road))
  expect screen.headline() == "Leave by 01:55 (in 55m) to start the fan in A, 25m away."
  expect screen.round().map(line => line[..1]).join("") == "ACBD"
  expect screen.round()[2] == "B leave 02:30 18m on 02:48 due 02:48"

  var farther = screen_with(fans, two_orchards(fans, to_south: 40, roads: road))
  farther.press_on("B", "g")
  expect farther.round()[0] == "B left 01:00 33m on 01:33 due 02:48"
}

fn two_fans(limit_in_b: Str) -> Screen {
  screen_of([
    Fan { block: "A", is_north: true, due: clock("01:10"), limit: clock("03:00") },
    Fan { block: "B", is_north: false, due: clock("01:30"), limit: clock(limit_in_b) },
  ])
}

test "a block that's near its limit comes before a fan that's due sooner" {
  var screen = two_fans("01:45")
  expect screen.headline() == "GO NOW to start the fan in B, 25m away. 1 fan will be late."
  expect screen.round()
    == ["B leave 01:00 25m on 01:25 due 01:30", "A leave 01:25 50m on 02:15 due 01:10 65m late"]
}

test "with no limit in reach, the fewest minutes late count, and not the fewest fans" {
  var screen = two_fans("03:00")
  expect screen.headline() == "GO NOW to start the fan in A, 25m away. 2 fans will be late."
  expect screen.round() == [
    "A leave 01:00 25m on 01:25 due 01:10 15m late",
    "B leave 01:25 50m on 02:15 due 01:30 45m late",
  ]
}

test "the fan that's set out for is the first stop, and keys work beside the round" {
  var screen = screen_of(four_fans())
  before = screen.round()
  screen.press_on("B", "g")
  expect screen.round() == [
    "B left 01:00 25m on 01:25 due 02:48",
    "D leave 01:40 10m on 01:50 due 03:04",
    "A leave 01:50 50m on 02:40 due 02:40",
    "C leave 02:46 10m on 02:56 due 02:56",
  ]

  _ = screen.press("b")
  expect screen.round() == before
  screen.wait_until("01:30")
  screen.press_on("A", "g")
  expect screen.round() == [
    "A left 01:30 25m on 01:55 due 02:40",
    "C leave 01:55 10m on 02:05 due 02:56",
    "B leave 02:05 50m on 02:55 due 02:48 7m late",
    "D leave 02:55 10m on 03:05 due 03:04 1m late",
  ]
}

test "the round says which fan a trip that overran makes late" {
  var screen = set_out_for_a()
  screen.wait_until("01:49")
  expect screen.round().filter(line => line.ends_with("late"))
    == ["B leave 02:04 50m on 02:54 due 02:48 6m late"]
}

test "a fan that's no longer one to start is off the round" {
  var screen = set_out_for_a()
  log([reading("A-pole", clock("01:30"), -1.0)])
  screen.wait_until("01:30")
  expect screen.round().size == 3 and screen.round()[0] == "C leave 01:48 10m on 01:58 due 02:56"
}

test "an empty round says so" {
  var screen = two_fans("03:00")
  for block in ["A", "B"] { screen.press_on(block, "f") }
  expect screen.round() == ["The round is empty: no fan to start."]
}

// They fall due two minutes apart, North's and South's by turns.
fn many_fans(count: Int) -> Screen {
  screen_of(List.filled_by(count, i => fan("F{i}", i % 2 == 0, clock("04:00") + 2 * i)))
}

test "twelve fans are reached in time, and the stops that don't fit are counted" {
  var screen = many_fans(12)
  expect screen.headline() == "Leave by 01:27 (in 27m) to start the fan in F0, 25m away."
  expect screen.round().size == 10 and screen.round()[9] == "3 more"
  expect screen.round()[8].starts_with("F5 ") and not screen.shows("late")
}

test "a round that just fits is shown whole" {
  var screen = many_fans(10)
  expect screen.round().size == 10 and screen.round()[9].starts_with("F9 ")
}

test "a long name doesn't push a stop's times off its line" {
  var screen = screen_of([fan("Long ".repeat(20).trim(), true, clock("01:10"))])
  expect screen.round()[0].ends_with("… leave 01:00 25m on 01:25 due 01:10 15m late")
}
