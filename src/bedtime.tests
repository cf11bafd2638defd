// These tests follow a night with no fan to start, from its readings to the headline on the screen.
import zone { Zone }
import extra/term_ui as ui
import extra/tui { Frame, Style }
import ./app { App }
import ./fixtures { clear_night, clock, fan_switch, history_of, reading }
import ./history { Entry, History }
import ./site { Site }
import ./view

// Its sensors are named after it. Its fan, if it has one, is 25 minutes from base.
fn block(name: Str, tolerates: Str = "-2.2", has_fan: Bool = true) -> Text {
  fan = if has_fan { `, "minutes_to_fan": 5` } else { "" }
  """
    \{"name": "{name}", "tolerates": {tolerates}, "sensors": ["{name}-bud"],
      "pole": "{name}-pole"{fan}}
    """
}

fn site_of(blocks: [Text], unit: Str = "C") -> Site {
  source = """
    \{"unit": "{unit}", "latitude": 45, "longitude": 0,
      "orchards": [\{"name": "Home", "drive_minutes": 20, "blocks": [{blocks.join(",")}]}]}
    """

  Site.parse(source) catch e { panic("{e.reason}") }
}

fn three_blocks() -> Site { site_of([block("A"), block("B"), block("C")]) }

// A block's readings in a clear night, with its pole this far `above` its buds.
fn falling(name: Str, at_sunset: F64, rate: F64, above: F64 = 0.5) -> List<Entry> {
  clear_night("{name}-bud", at_sunset, rate, clock("04:00"))
    + clear_night("{name}-pole", at_sunset + above, rate, clock("04:00"))
}

type Screen { frame: Frame }

// Returns the screen at this time, after these keys are typed. Later entries aren't logged yet.
fn screen_at(time: Str, site: Site, entries: [Entry], keys: Str = "") -> Screen {
  now = clock(time)
  var history = history_of(entries.filter(entry => entry.minute <= now))
  var app = App.new(site, Zone.new_utc(), history, now), session = ui.Session.new((80, 24))
  session.send_keys(keys)
  frame = session.render((edit provider) => with ui.View = edit provider {
    if view.show(edit app, history) is some(event) {
      history.add(Entry { minute: now, event })
      app.refresh(history, now)
    }
  })

  Screen { frame }
}

fn Screen.line(self, number: Int) -> Text { @frame.text().lines()[number].words().list().join(" ") }

fn Screen.headline(self) -> Text { @line(1) }

// The table's rows, from the top.
fn Screen.blocks(self) -> List<Text> { List.filled_by(3, i => @line(3 + i)) }

fn Screen.style_of(self, text: Str) -> Style? {
  @frame.runs().flat_map(line => line).first_where(run => run.text.contains(text))?.style
}

// At 01:00, A is to reach its limit at 03:10 and B at 02:40.
fn frost(above_a: F64 = 0.5) -> List<Entry> {
  falling("A", 7.62, 0.43, above_a) + falling("B", 7.29, 0.43) + falling("C", 13.65, 0.43)
}

const b_is_next = "No fan to start, but B reaches its limit at 02:40."

test "with no fan to start, the headline names the block with the least time left" {
  screen = screen_at("01:00", three_blocks(), frost())
  expect screen.blocks() == [
    "B -1.1 -2.2 -3.9 1h40 +0.5 0m fan would do no good",
    "A -0.8 -2.2 -3.6 2h10 +0.5 0m fan would do no good",
    "C 5.3 -2.2 2.5 - +0.5 0m safe",
  ]

  expect screen.headline() == b_is_next
  expect screen.style_of(b_is_next)?.color == screen.style_of("fan would do no good")?.color
  expect screen.style_of(b_is_next) == Style { color: :magenta }
}

test "it's named if it has no fan, or its fan is running, or a sensor of its is dead" {
  fanless = site_of([block("A"), block("B", has_fan: false), block("C")])
  expect screen_at("01:00", fanless, frost()).headline() == b_is_next

  news = each(fan_switch("B", clock("01:00"), true), reading("B-pole", clock("01:00"), none))
  expect screen_at("01:00", three_blocks(), frost() + [news]).headline() == b_is_next
}

test "once its time left is NONE, the block has reached its limit" {
  // The readings since 01:00 have put it off by four minutes.
  readings = frost().filter(entry => entry.minute < clock("02:40"))
  before = screen_at("02:43", three_blocks(), readings)
  expect before.blocks()[0].contains(" 1m ")
  expect before.headline() == "No fan to start, but B reaches its limit at 02:44."

  screen = screen_at(each("02:44", "04:00"), three_blocks(), readings)
  expect screen.blocks()[0].contains(" NONE ")
  expect screen.headline() == "No fan to start, but B has reached its limit."
  expect screen.style_of("No fan to start") == Style { color: :magenta }
}

test "a block can be at its limit before there's a fit" {
  screen = screen_at("01:00", three_blocks(), [reading("A-bud", clock("01:00"), -2.2)])
  expect screen.headline() == "No fan to start, but A has reached its limit."
}

test "a fan to start comes before a block that no fan can help" {
  expect screen_at("01:00", three_blocks(), frost(above_a: 4.0)).headline()
    == "Leave by 01:06 (in 6m) to start the fan in A, 25m away."
}
