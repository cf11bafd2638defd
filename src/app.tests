// These tests follow a round from the logs to the screen. The advice is worked out from readings,
// but each fan's times are given, so that they stay put as the clock moves.
import system { FakeDisk }
import extra/term_ui as ui
import ./fixtures { clock, fan_switch, reading }
import ./history { Entry }
import ./log_line
import ./logs { Logs }
import ./view

with Fs, Disk, FileInfo, FileControl = FakeDisk.new()

data Fan { block: Text, is_north: Bool, due: Minute, limit: Minute }

fn fan(block: Str, is_north: Bool, due: Minute) -> Fan {
  Fan { block, is_north, due, limit: due + 100 }
}

fn four_fans() -> List<Fan> {
  [
    fan("A", true, clock("02:40")),
    fan("B", false, clock("02:48")),
    fan("C", true, clock("02:56")),
    fan("D", false, clock("03:04")),
  ]
}

// Each block has its own pole, and is 5 minutes from its gate.
fn site_of(fans: [Fan], to_south: Int = 20, roads: Str = "") -> Site {
  orchards = [("North", 20, true), ("South", to_south, false)].map(((name, drive, is_north)) => {
    blocks = fans.filter(one => one.is_north == is_north).map(one => """
      \{"name": "{one.block}", "tolerates": -2, "sensors": ["{one.block}-bud"],
        "pole": "{one.block}-pole", "minutes_to_fan": 5}
      """)
    "\{\"name\": \"{name}\", \"drive_minutes\": {drive}, \"blocks\": [{blocks.join(",")}]}"
  })

  source = """
    \{"unit": "C", "latitude": 45, "longitude": 0, "dead_after_minutes": 1440,
      "orchards": [{orchards.join(",")}], "roads": [{roads}]}
    """

  Site.parse(source) catch e { panic("{e.reason}") }
}

fn log(entry: Entry) {
  Fs.files.get_or_insert("logs/home.csv", []).extend(log_line.write(entry, Zone.new_utc()))
}

fn going(block: Str, time: Str) -> Entry { Entry { minute: clock(time), event: :departure(block) } }

type Desk { app: App, logs: Logs, fans: List<Fan> }

fn Desk.new(site: Site, fans: [Fan], now: Minute) -> Desk {
  logs = Logs.new("logs", site, Zone.new_utc())
  var desk = Desk { app: App.new(site, Zone.new_utc(), logs.history, now), logs, fans }
  desk.catch_up(now)
  desk
}

// It's 01:00, the adviser is at base, and every fan is one to start.
fn desk_with(fans: [Fan], site: Site) -> Desk {
  for one in fans {
    log(reading("{one.block}-bud", clock("01:00"), -1.5))
    log(reading("{one.block}-pole", clock("01:00"), 3.0))
  }

  Desk.new(site, fans, clock("01:00"))
}

fn desk_of(fans: [Fan]) -> Desk { desk_with(fans, site_of(fans)) }

fn Desk.catch_up(edit self, now: Minute) {
  @logs.sync(now)
  Board { weather, rows, .. } = Board.of(@app.site, @logs.history, now)
  var given = copy rows
  for edit row in given {
    times = @fans.first_where(one => one.block == row.place.block) else panic("it has a fan")
    row.outlook.facts.due = times.due
    row.outlook.limit_at = times.limit
  }

  @app.board = Board.of_rows(@app.site, @logs.history, weather, given)
  @app.alarm.update(@app.board)
}

fn Desk.wait_until(edit self, time: Str) { @catch_up(clock(time)) }

// Returns the lines on the screen after these keys are typed, with single spaces.
fn Desk.press(edit self, keys: Str) -> List<Text> {
  var session = ui.Session.new((80, 24))
  session.send_keys(keys)
  frame = session.render((edit provider) => with ui.View = edit provider {
    if view.show(edit @app, @logs.history) is some(event) {
      @logs.record(Entry { minute: @app.now(), event })
      @catch_up(@app.now())
    }
  })

  frame.text().lines().map(line => line.words().list().join(" "))
}

fn Desk.press_on(edit self, block: Str, keys: Str) {
  @app.select(@app.board.rows.find_where(row => row.place.block == block) else panic("no block"))
  _ = @press(keys)
}

fn Desk.headline(edit self) -> Text { @press("")[1] }

fn Desk.shows(edit self, text: Str) -> Bool { @press("").any(line => line.contains(text)) }

fn Desk.advises(edit self, block: Str, advice: Str) -> Bool {
  @press("").any(line => line.starts_with("{block} ") and line.ends_with(" {advice}"))
}

fn Desk.expect_the_same_after_a_restart(edit self) {
  var restarted = Desk.new(@app.site, @fans, @app.now())
  restarted.app.select(@app.selected)
  expect restarted.press("") == @press("")
  expect restarted.app.board.stops() == @app.board.stops()
}

fn set_out_for_a() -> Desk {
  var desk = desk_of(four_fans())
  desk.wait_until("01:23")
  desk.press_on("A", "g")
  desk
}

const first_headline = "Leave by 01:23 (in 23m) to start the fan in A, 25m away."

test "one orchard is finished first, and the table is still by time left" {
  var desk = desk_of(four_fans())
  expect desk.headline() == first_headline
  expect desk.app.board.rows.map(row => row.place.block).join("") == "ABCD"
}

test "on the way, the adviser isn't called late" {
  var desk = set_out_for_a()
  expect Fs.files["logs/board.csv"].ends_with("T01:23:00+00:00,A,going\n")
  desk.wait_until("01:35")
  expect desk.headline() == "On the way to A, fan on at 01:48."
  expect desk.press("")[0].ends_with("· on the way to A") and not desk.shows("ALARM")
  expect desk.advises("A", "on the way") and desk.advises("C", "fan: leave by 01:48")
  expect desk.shows("You're on the way")
  desk.expect_the_same_after_a_restart()
}

test "after the expected minute they're at the block, and its fan is still to start" {
  var desk = set_out_for_a()
  desk.wait_until("01:48")
  expect desk.headline() == "On the way to A, fan on at 01:48."
    and not desk.shows("A needs its fan")
  desk.wait_until("01:49")
  expect desk.shows("you're at A") and desk.shows("ALARM (s silences): A needs its fan")
  expect desk.headline() == "GO NOW to start the fan in A, 5m away. 1 fan will be late."
  desk.expect_the_same_after_a_restart()
}

test "the next trip is from where the last one ended" {
  var desk = set_out_for_a()
  log(going("D", "01:48"))
  desk.wait_until("01:49")
  desk.press_on("B", "g")
  expect desk.headline().starts_with("On the way to B, fan on at 02:39.")
}

test "going back to base calls a trip off" {
  var desk = desk_of(four_fans())
  desk.press_on("B", "g")
  expect desk.headline() == "On the way to B, fan on at 01:25."
  _ = desk.press("b")
  expect desk.headline() == first_headline and desk.shows("you're at base")
  desk.expect_the_same_after_a_restart()
}

test "setting out late doesn't hide the fans that will be late, even the first" {
  (time, headline) = each(
    ("01:30", "On the way to A, fan on at 01:55. 2 fans will be late."),
    ("02:16", "On the way to A, fan on at 02:41. 3 fans will be late."),
  )

  var desk = desk_of(four_fans())
  desk.wait_until(time)
  desk.press_on("A", "g")
  expect desk.headline() == headline
}

test "g is only for a fan to start, and not while a trip is under way" {
  var desk = desk_of(four_fans())
  expect desk.shows("g going")
  log(each(reading("A-pole", clock("01:30"), -1.0), going("B", "01:30")))
  desk.wait_until("01:30")
  before = desk.press("")
  expect desk.press("g") == before and not desk.shows("g going")
  expect not Fs.files.has("logs/board.csv")
}

test "a slip of f and a second departure leave a trip alone, and a start ends it" {
  var desk = set_out_for_a()
  desk.wait_until("01:30")
  desk.press_on("C", "ff")
  log(going("B", "01:30"))
  desk.wait_until("01:30")
  expect desk.headline() == "On the way to A, fan on at 01:48."
  desk.expect_the_same_after_a_restart()

  desk.wait_until("01:45")
  desk.press_on("A", "f")
  expect desk.shows("you're at A") and desk.advises("A", "fan running")
  expect desk.headline() == "Leave by 01:48 (in 3m) to start the fan in C, 10m away."
  desk.expect_the_same_after_a_restart()
}

test "the night's end ends a trip" {
  var desk = desk_of(four_fans())
  log(going("A", "11:50"))
  desk.wait_until("11:59")
  expect desk.shows("on the way to A")
  desk.catch_up(clock("11:59") + 1)
  expect desk.shows("you're at base")
}
