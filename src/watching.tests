// These tests follow a night from the loggers' files to the screen.
import system { FakeDisk }
import ./entry { Entry }
import ./fans { fan_runs }
import ./fixtures/boards { board_at, expect_to_leave, is_about, low_of, outlook_of }
import ./fixtures/nights {
  by_hand, clear_night, clearing_night, clock, equator_clear, fan_switch, holding, northern_night,
  reading, steady, through,
}
import ./fixtures/screens { Screen, log, screen_at, watching }
import ./fixtures/sites { block_with, equator_site, site_of }
import ./report
import ./site { Block, Site }
import ./units { Minute, Temperature }

with Fs, Disk, FileInfo, FileControl = FakeDisk.new()

// The blocks A and C share the pole p. `settings` goes among the fields of orchards.json.
fn two_blocks(settings: Str = "") -> Site {
  site_of(["a1", "c1"].map(sensor => Block { ..block_with(sensor), pole: "p" }), settings)
}

// Returns a working sensor's readings in a night that cools slowly.
fn cooling(sensor: Str, at_sunset: F64, through: Str) -> List<Entry> {
  clear_night(sensor, at_sunset, 0.2, clock(through))
}

fn started_at(time: Str, site: Site = two_blocks()) -> Screen { watching(clock(time), site) }

fn Screen.is_measured(edit self, block: Str) -> Bool { not @row(block).contains(" est ") }

fn Screen.is_safe(edit self, block: Str) -> Bool { @row(block).ends_with(" safe") }

// a1 cools to 0.5 at 00:55, and the others work until 03:05.
fn log_the_evening() {
  log(cooling("a1", 4.4, "00:50") + [reading("a1", clock("00:55"), 0.5)])
  log(cooling("c1", 9.0, "03:05") + cooling("p", 9.0, "03:05"))
}

type Holding = plainly | across_a_fault | under_its_fan

test "a sensor is dead once it has held one number for two hours, until it logs another" {
  log_the_evening()
  var held = steady("a1", 0.4, "01:00", "03:00")
  match each(Holding.all) {
    :plainly => {}
    :across_a_fault => held[12] = reading("a1", clock("02:00"), none)
    :under_its_fan => held.push(fan_switch("A", clock("01:30"), true))
  }

  log(held)
  var watch = started_at("02:59")
  expect watch.is_measured("A")
  watch.catch_up(clock("03:00"))
  expect not watch.is_measured("A") and not watch.is_safe("A") and watch.is_safe("C")
  log([reading("a1", clock("03:05"), 0.3)])
  watch.catch_up(clock("03:05"))
  expect watch.is_measured("A")
}

test "a site's only bud sensor isn't safe on a number that it has logged since dusk" {
  log(steady("a1", 5.0, "18:40", "02:00") + cooling("p", 9.0, "02:00"))
  var watch = started_at("02:00")
  expect not watch.is_measured("A") and not watch.is_safe("A")
}

test "a stuck pole sends nobody to a fan, until it's read by hand" {
  log(steady("p", each(9.0, -3.0), "18:40", "03:35"))
  log(cooling("a1", 3.65, "03:38") + cooling("c1", 9.0, "03:38"))
  var watch = started_at("03:38")
  expect watch.row("A").starts_with("A -1.0 est ")
  expect watch.row("A").ends_with(" ? 0m no fan: air unmeasured")
  expect watch.shows("A needs a reading from its pole")

  _ = watch.press("r\x1b[B3.0\r")
  expect watch.is_measured("A") and watch.row("A").contains(" +4.0 ")
  expect watch.shows("to start the fan in A, 25m away")
}

test "the adviser can let a sensor hold one number for longer" {
  log_the_evening()
  log(steady("a1", 0.4, "01:00", "03:00"))
  var watch = started_at("03:00", two_blocks(`"stuck_after_minutes": 180,`))
  expect watch.is_measured("A")
}

test "the count begins with the first reading at or after sunset" {
  log(steady("p", 9.0, "12:03", "20:38") + cooling("a1", 9.0, "20:38"))
  var watch = started_at("20:37")
  expect watch.is_measured("A")
  watch.catch_up(northern_night().sunset + 120)
  expect not watch.is_measured("A")
}

// Returns the report's rows, without the night's date and the orchard.
fn Screen.report(self) -> List<Text> {
  record = report.cold_record(@app.site, @history(), @app.now())
  record.lines()[1..].map(line => Text(line.trim_prefix("2027-04-10,Home,")))
}

test "a stuck sensor's minutes are on record as dead, from its first repeat until it moves" {
  log_the_evening()
  log(steady("a1", 0.4, "01:00", "03:00") + [reading("a1", clock("03:05"), 0.3)])
  var watch = started_at("03:10")
  expect watch.report() == ["A,-2.2,0,0.3,125,0", "C,-2.2,0,4.5,0,0"]
  expect watch.row("A").contains(" 0m+ ") and watch.shows("dead for 125m")
}

test "a sensor that moves just in time leaves no mark on the record" {
  log_the_evening()
  log(steady("a1", 0.4, "01:00", "02:55") + [reading("a1", clock("03:00"), 0.3)])
  expect started_at("03:10").report()[0] == "A,-2.2,0,0.3,0,0"
}

// The adviser is at base, and A's fan is due in 24 minutes.
fn with_a_fan_due() -> Screen {
  log(cooling("a1", 3.65, "03:38") + cooling("c1", 9.0, "03:38") + cooling("p", 9.0, "03:38"))
  watch = started_at("03:50")
  expect watch.app.board.to_come[0].machine.due == clock("03:50") + 24
  watch
}

// Checks this board, and one that's started afresh.
fn Screen.expect_to_show(edit self, texts: [Str]) {
  var restarted = @restarted()
  for text in texts { expect @shows(text) and restarted.shows(text) }
}

test "a logger's fan start leaves the adviser where they are" {
  var watch = with_a_fan_due()
  log([fan_switch("C", clock("03:50"), true)])
  watch.catch_up(clock("03:50"))
  expect watch.row("C").ends_with("fan running")
  watch.expect_to_show(["you're at base", "GO NOW to start the fan in A, 25m away"])
}

test "the adviser's own fan start puts them at it" {
  var watch = with_a_fan_due()
  _ = watch.press("\x1b[Bf")
  watch.expect_to_show(["you're at C", "the fan in A, 10m away"])
}

test "a start that's undone in the same minute leaves the adviser where they were" {
  var watch = with_a_fan_due()
  _ = watch.press("ff")
  watch.expect_to_show(["you're at base", "the fan in A, 25m away"])
  expect fan_runs(watch.history(), "A", northern_night(), clock("03:50")).is_empty()

  _ = watch.press("\x1b[Bh\x1b[Aff")
  watch.expect_to_show(["you're at C", "the fan in A, 10m away"])
}

test "so does a stop that's undone" {
  var watch = with_a_fan_due()
  log([
    fan_switch("C", clock(each("03:00", "03:50")), true),
    Entry { minute: clock("03:50"), event: :arrival(none) },
  ])
  watch.catch_up(clock("03:50"))
  _ = watch.press("\x1b[Bff")
  expect watch.row("C").ends_with("fan running")
  watch.expect_to_show(["you're at base", "the fan in A, 25m away"])
}

const clock_warning = "Dead, as a logger's clock is ahead: a1"

test "a sensor whose logger is an hour ahead is dead, whenever the board was started" {
  var watch = started_at("18:40")
  log(cooling("a1", 9.0, "03:00") + cooling("c1", 9.0, "02:00") + cooling("p", 12.0, "02:00"))
  watch.catch_up(clock("02:00"))
  for board in [watch, started_at("02:00")] {
    var shown = copy board
    expect not shown.is_measured("A") and not shown.is_safe("A") and shown.is_safe("C")
    expect shown.app.warnings == [clock_warning] and shown.shows(clock_warning)
  }
}

test "a stray line that's dated next year is warned of, and kills nothing" {
  log([reading("a1", clock("02:00") + 365 * 1440, -9.0)])
  log(cooling("a1", 9.0, "02:00") + cooling("c1", 9.0, "02:00") + cooling("p", 12.0, "02:00"))
  var watch = started_at("02:00")
  expect watch.is_safe("A")
  expect watch.app.warnings == ["Skipped 1 line: line 1 of home.csv is dated in the future"]
}

test "a line that's dated ahead kills its sensor until it's nearly due, and then counts" {
  evening = cooling("a1", 9.0, "02:30") + cooling("c1", 9.0, "02:30") + cooling("p", 12.0, "02:30")
  log(evening.filter(entry => entry.minute < clock("02:00")))
  var watch = started_at("01:59")
  log([reading("a1", clock("02:30"), -3.0)])
  for now in clock("02:00")..=clock("02:30") {
    log(evening.filter(entry => entry.minute == now))
    watch.catch_up(now)
    expect watch.is_measured("A") == (now >= clock("02:25"))
    expect watch.app.warnings.is_empty() == (now >= clock("02:25"))
    expect watch.row("A").starts_with("A -3.0 ") == (now == clock("02:30"))
  }

  watch.expect_to_show(["A -3.0 -2.2"])
}

test "a reading by hand stands alone for a pole or a bud sensor that's ahead" {
  log(cooling("a1", 1.0, "03:00") + cooling("c1", 9.0, "02:00") + cooling("p", 1.0, "03:00"))
  var watch = started_at("02:00")
  expect watch.row("A").ends_with("no fan: air unmeasured")
  expect watch.app.warnings == ["{clock_warning}, p"]
  _ = watch.press("r-1.5\rr\x1b[B3.0\r")
  expect watch.row("A").starts_with("A -1.5 -2.2 ") and watch.row("A").contains(" +4.5 ")
}

test "the record of a sensor that's ahead goes by its lines' own times" {
  log(cooling("a1", 1.0, "02:00") + cooling("c1", 9.0, "02:00"))
  on_time = started_at("02:00").report()
  log([reading("a1", clock("03:00"), -9.0)])
  expect started_at("02:00").report() == on_time
}

table Span  | minutes: Int {
  no_time   | 0
  a_minute  | 1
  five      | 5
  six       | 6
  half_hour | 30
  a_day     | 1440
  just_over | 1441
  well_over | 1470
}

type Said = from_a1 | from_p | a1_fault | a1_by_hand | fan_on | here
data Dated { said: Said, lead: Span, wait: Span }
type DatedLines = List<Dated> where it.size <= 4

fn Dated.entry(self, now: Minute, shown: Temperature) -> Entry {
  Entry {
    minute: now + @lead.minutes,
    event: match @said {
      :from_a1 => :reading("a1", shown)
      :from_p => :reading("p", shown)
      :a1_fault => :reading("a1", none)
      :a1_by_hand => :hand_reading("a1", shown)
      :fan_on => :fan("C", true)
      :here => :arrival("C")
    },
  }
}

test "however lines are dated, just the sensors that are ahead are dead, as after a restart" (
  lines: DatedLines,
) {
  // No number comes twice, so that no sensor is dead for being stuck.
  numbers: List<(Temperature, Temperature)> = [(4.0, 8.0), (4.1, 9.0), (4.2, 8.1), (4.3, 9.1)]
  var watch = started_at("22:00"), written = List<Entry>()
  for i, line in lines {
    written.push(line.entry(watch.app.now(), numbers[i].0))
    log(written[i..])
    watch.catch_up(watch.app.now())

    // Both sensors have just logged a new number.
    now = watch.app.now() + line.wait.minutes
    log(["a1", "p"].map(sensor => reading(sensor, now, numbers[i].1)))
    watch.catch_up(now)

    ahead = ["a1", "p"].filter(sensor => {
      written.any(entry => {
        entry.event is :reading(name, _) and name == sensor and 5 < entry.minute - now <= 1440
      })
    })

    is_read_by_hand =
      written.any(entry => entry.event is :hand_reading(_, _) and 0 <= now - entry.minute <= 15)
    is_dead = ahead.has("p") or (ahead.has("a1") and not is_read_by_hand)
    expect watch.is_measured("A") == not is_dead
    expect watch.shows("clock is ahead: {ahead.join(", ")}") == not ahead.is_empty()
    expect watch.shows("is dated in the future") == written.any(entry => {
      entry.minute - now > if entry.event is :reading(_, _) { 1440 } else { 5 }
    })

    var restarted = watch.restarted()
    expect watch.history() == restarted.history()
    expect watch.app.warnings == restarted.app.warnings
  }
}

test "the estimate for a sensor that's ahead goes on from a colder reading by hand" {
  log(cooling("a1", 9.0, "03:00") + cooling("c1", 9.0, "02:00") + cooling("p", 12.0, "02:00"))
  log([by_hand("a1", clock("01:40"), -1.5)])
  var watch = started_at("02:00")

  // The night's fit alone gives -1.6, but that reading also steepens a1's own last 90 minutes, and
  // it keeps to the curve of 01:40.
  expect started_at("01:40").app.board.rows[0].outlook.projected(clock("02:00")) == -1.9
  expect watch.row("A").starts_with("A -1.9 est ") and watch.row("A").ends_with("start fan")
}

test "a stuck sensor's flat fit doesn't make safe a block whose own sensor has only just begun" {
  log(steady("a1", 5.0, "18:40", "02:00") + cooling("p", 9.0, "02:00"))
  log([reading("c1", clock("02:00"), -1.0)])
  var watch = started_at("02:00")
  expect watch.row("C").ends_with("keep watch")
  expect watch.press("\x1b[B").contains("The fit has only dead sensors")
}

test "nor does one that flattens the fit of a night whose cooling has only paused" {
  // It seems to move in whole degrees, so its repeats are taken for a cloudy night's.
  log([reading("a1", clock("18:39"), 6.0)] + steady("a1", 5.0, "18:40", "01:00"))
  log(clear_night("c1", 6.6, 0.4, clock("23:25")) + cooling("p", 9.0, "01:00"))
  log(steady("c1", 0.0, "23:30", "00:55") + [reading("c1", clock("01:00"), 0.1)])
  var watch = started_at("01:00")
  expect watch.row("C").contains("fan: leave by")
}

test "a stuck sensor's repeats don't hide the fall that's being read by hand" {
  log(
    steady("a1", 5.0, "18:40", "02:00") + cooling("c1", 9.0, "02:00") + cooling("p", 9.0, "02:00")
  )
  readings: List<(Text, Temperature)> = [("00:30", 2.5), ("01:15", 1.5), ("02:00", 0.5)]
  log(readings.map(((time, shown)) => by_hand("a1", clock(time), shown)))

  var watch = started_at("02:00")
  expect watch.is_measured("A") and watch.row("A").contains("fan: leave by")
}

test "a site's only bud sensor still gets its fan when a stray line kills it" {
  log(
    cooling("a1", 2.5, "02:00") + cooling("p", 9.0, "02:00") + [reading("a1", clock("09:00"), 9.0)]
  )
  var watch = started_at("02:00")
  expect watch.row("A").starts_with("A -1.7 est ") and watch.row("A").ends_with("GO NOW: start fan")
}

test "a line that was dated ahead counts toward being stuck, once its time has come" {
  log([reading("a1", clock("22:00"), 8.0), reading("a1", clock("22:05"), 4.0)])
  var watch = started_at("21:59")
  log([reading("a1", clock("22:30"), 4.0), reading("p", clock("22:30"), 9.0)])
  watch.catch_up(clock("22:30"))

  // These three readings fit a fall of over 2 degrees since 22:05.
  expect not watch.is_measured("A") and watch.app.warnings.is_empty()
}

test "a log that's rotated, hidden or in a subfolder isn't read, or warned of" {
  now = clock("01:00")
  log(through(now, clearing_night()))
  for file in ["a.csv.1", ".b.csv", "old/c.csv"] { log([reading("a1", now, -9.0)], file) }
  watch = watching(now, equator_site(["a1"]))
  expect outlook_of(watch.app.board, "A").facts.buds == 1.0 and watch.app.warnings.is_empty()
  expect_to_leave(watch.app.board, "A", about: "03:46", low: -2.6)
}

test "in Fahrenheit, a sensor is stuck once it has missed a fall of 3.6 degrees" {
  blocks = ["a1", "b1"].map(sensor => block_with(sensor, tolerates: 28.0))
  site = site_of(blocks, `"stuck_after_minutes": 1440,`, :fahrenheit, :equator)
  night = [("a1", 52.0), ("ap", 59.0), ("b1", 52.0), ("bp", 59.0)].flat_map(
    ((sensor, at_sunset)) => equator_clear(sensor, at_sunset, 0.9)
  )
  entries = holding("a1", 36.7, clock("23:00"), clock("08:00"), night)

  var early = screen_at(clock("01:00"), site, entries)
  expect early.row("A").starts_with("A 36.7 28.0 ") and early.is_safe("A")

  board = board_at(clock("01:45"), site, entries)
  facts = outlook_of(board, "A").facts
  expect facts.is_estimated and is_about(facts.buds, 32.8) and is_about(low_of(board, "A"), 27.4)
  expect board.stop_at("A") is not none
}
