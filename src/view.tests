import ./entry { Entry }
import ./fixtures/nights {
  clear_night, clearing, clearing_night, equator_clear, fan_switch, reading, rounded,
}
import ./fixtures/screens { Screen, screen_at }
import ./fixtures/sites { equator_site, site_json, site_of, small_site }
import ./site { Block, Site }
import ./units { Degrees, Minute, Temperature }

// The Hollow is under a strong inversion, the Ridge is under none, and the Bench is mild.
fn frosty_night(now: Minute) -> List<Entry> {
  curves = [
    ("h1", 6.0, 0.4),
    ("h2", 7.0, 0.4),
    ("hp", 7.0, 0.2),
    ("b1", 12.0, 0.4),
    ("r1", 8.0, 0.4),
    ("rp", 8.5, 0.4),
  ]

  curves.flat_map(((sensor, start, rate)) => clear_night(sensor, start, rate, now))
}

fn frosty_screen(time: Str, more: [Entry] = [], site: Site = small_site()) -> Screen {
  now = nights.clock(time)
  screen_at(now, site, frosty_night(now) + more)
}

test "the board gives the time left and the advice for each block" {
  var screen = frosty_screen("22:23")
  expect screen.lines()[..6] == [
    "Sat 10 Apr 22:23 · sunrise 05:22 · falling 0.8°C in 1h · you're at base",
    "Leave by 23:30 (in 1h07) to start the fan in Hollow, 9m away.",
    "Block Buds Limit Low Left Above Below Advice",
    "Hollow 0.0 -2.0 -4.5 2h47 +4.0 0m fan: leave by 23:30",
    "Ridge 2.0 -1.0 -2.5 4h31 +0.5 0m fan would do no good",
    "Bench 6.0 -2.0 1.5 - - 0m safe",
  ]
}

test "a fan that's overdue is called for at once" {
  var screen = frosty_screen("01:58")
  expect screen.lines()[1] == "GO NOW to start the fan in Hollow, 9m away. 1 fan will be late."
  expect screen.lines()[3].contains("NONE") and screen.lines()[3].ends_with("GO NOW: start fan")
}

// The Hollow is due in 76 minutes, and its fan is 4 from the gate.
test "the headline and the alarm turn at the time to leave, and a minute later the fan is late" {
  for (drive, headline, is_ringing) in [
    (71, "Leave by 22:24 (in 1m) to start the fan in Hollow, 1h15 away.", false),
    (72, "GO NOW to start the fan in Hollow, 1h16 away.", true),
    (73, "GO NOW to start the fan in Hollow, 1h17 away. 1 fan will be late.", true),
  ] {
    site = Site.parse(site_json.replace(`"drive_minutes": 5`, "\"drive_minutes\": {drive}"))
    var screen = frosty_screen("22:23", site: site)
    expect screen.lines()[1] == headline and screen.press("").contains("ALARM") == is_ringing
    expect screen.lines()[3].ends_with("GO NOW: start fan") == is_ringing
    expect screen.details()[0].ends_with("can have the fan on is 23:40.") == (drive == 73)
  }
}

test "a block with a dead sensor is marked, and the word safe is gone" {
  var screen = frosty_screen("22:23", [reading("b1", nights.clock("22:20"), none)])
  screen.catch_up(nights.clock("22:20"))
  expect screen.lines()[5].contains(" est ") and not screen.press("").contains("safe")
}

test "the selection follows its block when the order changes" {
  var screen = frosty_screen("22:23")
  _ = screen.press("\x1b[B")
  screen.record([reading("b1", screen.app.now(), -9.0)])
  screen.catch_up(screen.app.now())
  expect screen.app.selected == 2 and screen.app.selected_row().outlook.block.name == "Ridge"
}

test "f marks the selected fan as started, and then as stopped" {
  var screen = frosty_screen("22:23")
  started = screen.press("f")
  expect started.contains("fan running") and started.contains("No fan to start")
  expect screen.press("fb").contains("fan: leave by 23:30")
  expect not screen.press("\x1b[Ff").contains("fan running")  // The Bench has no fan.
}

test "h and b move the adviser, which changes when to leave" {
  var screen = frosty_screen("22:23")
  expect screen.press("\x1b[Bh").contains("you're at Ridge")
  expect screen.lines()[1] == "Leave by 23:04 (in 41m) to start the fan in Hollow, 35m away."
  expect screen.press("b").contains("Leave by 23:30")
}

test "a reading by hand stands in for a dead sensor" {
  var screen = frosty_screen("22:23")
  screen.catch_up(nights.clock("23:00"))
  expect screen.press("").contains("air unmeasured")
  expect screen.press("r\x1b[B\x1b[B3.5\r").contains("fan: leave by")
  expect screen.history().measured("hp", nights.clock("23:00"), 0) == 3.5
}

test "a reading that isn't a temperature is refused" {
  var screen = frosty_screen("22:23")
  expect screen.press("r{each("", "q", "99", "1,5")}\r").contains("Type a number from -60 to 60.")
  expect not screen.press("\x1b").contains("A reading in")
  expect screen.history() == frosty_screen("22:23").history()
}

test "no keys and no size of screen cause a panic" (choices: List<u8>, columns: u8, rows: u8) {
  var screen = frosty_screen("22:23")
  screen.session.resize((Int(columns), Int(rows) / 4))
  _ = screen.press("")
  for choice in choices.first_items(12) {
    events = screen.session.active_events()
    screen.session.send_event(events[choice % events.size])
    _ = screen.press("")
  }

  expect screen.app.selected < 3
}

test "the details give the reason for the advice" {
  var screen = frosty_screen("22:23")
  expect screen.press("").contains("Hollow, Home")
  expect screen.details() == [
    "The buds reach their limit at 01:10. Have the fan on by 23:39. It's 9m from you.",
    "h1 0.0, h2 1.0, hp 4.0",
    "Runs 2.2° colder than the average.",  // 6 against a mean of 8.25
    "Lowest 0.0; 0m below 0.0, 0m below -2.0, 0m below -4.0.",
  ]

  _ = screen.press("\x1b[B")
  expect screen.details()[0].ends_with("A fan needs the air above to be 1.5° warmer, and it isn't.")
}

test "the details name a dead sensor, and give the night's record" {
  var screen = frosty_screen("22:23")
  _ = screen.press("f")
  screen.catch_up(nights.clock("22:50"))
  expect screen.details()[1] == "h1 DEAD (estimated -0.4), h2 DEAD (estimated 0.6), hp DEAD"
  expect screen.details()[3].ends_with("A sensor was dead for 11m.")
  expect screen.details()[4] == "Fan on since 22:23."
}

test "the chart has the readings, the projection and the limit" {
  screen = frosty_screen("22:23")
  var frame = tui.Frame.new((36, 6))
  chart.draw(edit frame, screen.app, screen.history(), screen.app.selected_row().outlook)
  expect frame.text().lines() == [
    "      buds  projected  pole  limit",
    "  6.9  ⠠⡀⠒⠤⠤⠤⣀⣀⣀",
    "        ⠈⠑⠒⠤⢄⣀",
    "      ⣀⣀⣀⣀⣀⣀⣀⣀⠉⠉⠒⠒⠢⠤⠤⣀⣀⣀⣀⣀⣀⣀⣀⣀⣀⣀⣀⣀⣀⣀",
    " -4.9                   ⠉⠉⠉⠑⠒⠒⠒⠤⠄",
    "       19:00  22:00  01:00  04:00",
  ]
}

// Moves on to a later time, with every sensor still reporting.
fn Screen.wait_until(edit self, time: Str) {
  @record(frosty_night(nights.clock(time)))
  @catch_up(nights.clock(time))
}

test "the alarm rings when it's time to leave, until it's silenced or the fan is started" {
  var screen = frosty_screen("22:23")
  expect not screen.press("").contains("ALARM")
  screen.wait_until("23:38")
  expect screen.press("").contains("ALARM (s silences): Hollow needs its fan")
  _ = screen.press(each("s", "f"))
  screen.wait_until("23:48")
  expect not screen.press("").contains("ALARM")
}

test "silencing one alert doesn't silence the next" {
  var screen = frosty_screen("23:38")
  _ = screen.press("s")
  for sensor in ["hp", "b1"] {
    screen.record([reading(sensor, nights.clock("23:39"), none)])
  }

  screen.wait_until("23:39")
  expect screen.press("").contains("Hollow needs a reading from its pole, Bench has no")
  _ = screen.press("s")
  screen.wait_until("23:43")
  expect screen.press("").contains("Hollow needs its fan")
}

test "? explains the columns and the keys" {
  var screen = frosty_screen("22:23")
  expect screen.press("?").contains("What its buds tolerate.")
  expect not screen.press(each("?", "\x1b")).contains("What its buds tolerate.")
}

test "all of the help fits the screen, with no line broken" {
  var screen = frosty_screen("22:23")
  shown = screen.press("?")
  for line in help_text.lines() { expect shown.contains(line) }
  for key in ["g      Record", "v      Show", "close"] { expect shown.contains(key) }
}

test "every key that's offered is in sight" {
  var screen = frosty_screen("22:23")
  expect screen.lines()[23].contains("g go") and screen.lines()[23].ends_with("q quit")
}

test "a block that its fan will carry through the night has no time left to show" {
  var screen = frosty_screen("22:23", [fan_switch("Hollow", nights.clock("22:00"), true)])
  for sensor in ["h1", "h2", "hp"] { screen.record([reading(sensor, nights.clock("22:24"), 5.0)]) }

  screen.wait_until("22:24")
  expect screen.lines()[4] == "Hollow 5.0 -2.0 0.5 - 0.0 0m fan running"
}

test "before there's a fit, an estimated block gets no reassurance" {
  screen = frosty_screen("18:50", [reading("h2", nights.clock("18:49"), none)])
  expect screen.app.selected_row().outlook.facts.is_estimated
  expect screen.details()[0] == "A fit needs half an hour of readings after sunset."
}

test "a dead pole marks its block as estimated too" {
  var screen = frosty_screen("22:23")
  screen.record([reading("hp", nights.clock("22:24"), none)])
  screen.wait_until("22:24")
  expect screen.row("Hollow").starts_with("Hollow 0.0 est ")
  expect screen.row("Hollow").ends_with("? 0m no fan: air unmeasured")
}

test "Below is the minutes under the block's own limit, with a plus if some went unseen" {
  // From 22:13 to 22:18 the Hollow is under its limit, and until 22:23 it's under 0.
  cold = [reading("h1", nights.clock("22:13"), -3.0), reading("h1", nights.clock("22:18"), -1.0)]
  var screen = frosty_screen("22:23", cold[..] + [reading("b1", nights.clock("22:20"), none)])
  expect screen.row("Hollow").contains(" 5m ") and screen.row("Bench").contains(" 0m+ ")
}

test "time left is unknown, and not ample, until there's a fit" {
  var screen = frosty_screen("18:50")
  expect screen.row("Bench") == "Bench 10.7 -2.0 ? ? - 0m keep watch"
}

test "the table tells a fan to check, a fan to stop and a cold block with none apart" {
  now = nights.clock("07:00")
  cases: List<(Temperature, Temperature, Text)> = [
    (3.0, 2.0, "fan can stop"),
    (-9.0, -8.0, "CHECK FAN: cold above"),
  ]
  for (pole, buds, expected) in cases {
    var entries = ["h1", "h2"].map(sensor => reading(sensor, now, buds))
    entries += [reading("hp", now, pole), reading("b1", now, -5.0)]
    var screen = screen_at(now, small_site(), entries + [fan_switch("Hollow", now - 60, true)])
    expect screen.row("Hollow").ends_with(expected)
    expect screen.row("Bench").ends_with("at risk, has no fan")
  }
}

test "with two fans to start, the headline has the first, and counts each that will be late" {
  now = nights.clock("22:23")
  entries = frosty_night(now).filter(entry => entry.event is not :reading("rp", _))
  var screen = screen_at(now, small_site(), entries + [reading("rp", now, 9.0)])
  expect screen.lines()[1] == "Leave by 23:30 (in 1h07) to start the fan in Hollow, 9m away."
  _ = screen.press("\x1b[B")
  expect screen.details()[0].ends_with("It's 35m from the fan before it.")

  // Both are past their limits, for 9 and 44 minutes this way round, and for 26 and 61 the other.
  for sensor in ["h1", "r1"] { screen.record([reading(sensor, now, -3.0)]) }
  screen.catch_up(now)
  expect screen.lines()[1] == "GO NOW to start the fan in Hollow, 9m away. 2 fans will be late."
}

// A site whose blocks are "Row 0" and so on, each with a sensor that's named by its number.
fn screen_of_rows(count: Int) -> Screen {
  site =
    site_of(List.filled_by(count, i => Block { name: "Row {i}", tolerates: -2, sensors: ["{i}"] }))
  screen_at(nights.clock("22:23"), site, [])
}

// Lets a minute pass, in which this block is reported to be colder than any has been.
fn Screen.chill(edit self, block: Int) {
  now = @app.now() + 1
  colder = rounded(F64(nights.clock("22:23") - now))
  @record([reading("{block}", now, colder)])
  @catch_up(now)
}

test "the coldest of many blocks stays at the top when the selected one sinks" {
  var screen = screen_of_rows(12)
  for block in 0..12 {
    screen.chill(block)
    _ = screen.press("")
  }

  expect screen.lines()[3].starts_with("Row 11 ")
}

test "logs that can't be read don't crowd the blocks off the screen" {
  var screen = frosty_screen("22:23")
  screen.app.warnings = List.filled_by(10, i => "Can't read {i}.csv")
  expect screen.lines()[3].starts_with("Hollow ")
}

type Few = Int where 1 <= it <= 16
type Height = Int where 20 <= it <= 30
type Happening = cools(Few) | warns(Few) | up | down | home | end | page_up | page_down
type Happenings = List<Happening> where it.size <= 12

test "whatever happens, the table begins with the most urgent blocks, and has the selected one" (
  count: Few,
  height: Height,
  happenings: Happenings,
) {
  var screen = screen_of_rows(count)
  screen.session.resize((80, height))
  for happening in happenings {
    match happening {
      :cools(block) => screen.chill(block % count)
      :warns(times) => screen.app.warnings = List.filled_by(times, i => "Can't read {i}.csv")
      :up => _ = screen.press("\x1b[A")
      :down => _ = screen.press("\x1b[B")
      :home => _ = screen.press("\x1b[H")
      :end => _ = screen.press("\x1b[F")
      :page_up => _ = screen.press("\x1b[5~")
      :page_down => _ = screen.press("\x1b[6~")
    }

    shown = screen.lines().filter(line => line.starts_with("Row "))
    expect shown.size >= min(count, 2)
    expect shown.any(line => line.starts_with("{screen.app.selected_row().place.block} "))
    for i in 0..shown.size - 1 {
      expect shown[i].starts_with("{screen.app.board.rows[i].place.block} ")
    }
  }
}

test "a block that doesn't fit is counted, and the arrows bring it to the last line" {
  var screen = screen_of_rows(12)
  expect screen.lines()[2].starts_with("7 of 12 blocks")
  for block in 1..12 {
    expect screen.press("\x1b[B").contains("Row {block}, Home")
    expect screen.lines()[3 + min(block, 6)].starts_with("Row {block} ")
  }

  expect screen.press("\x1b[A").contains("Row 10, Home")
}

test "warnings that don't fit are counted" {
  var screen = frosty_screen("22:23")
  screen.app.warnings = ["one", "two", "three"]
  expect screen.lines()[20..23] == ["one", "two", "three"]
  screen.app.warnings.push("four")
  expect screen.lines()[20..23] == ["one", "two", "2 more warnings, which --report lists"]
}

test "the top line follows the night from before sunset until the cooling is over" {
  (time, expected) = each(
    ("17:00", "sunset 18:11 · no fit yet, °C"),
    ("06:33", "sunrise 06:04 · falling 0.0°C in 1h"),
    ("06:34", "sunrise 06:04 · cooling is over, °C"),
  )

  var screen = screen_at(nights.clock(time), equator_site(["a1"]), clearing_night())
  expect screen.lines()[0].contains(expected)
}

test "after a fan has run, the details say that the air is settling, and when it ran" {
  entries = equator_clear("a1", 11.1, 0.3)
    + equator_clear("ap", 15.1, 0.3)
    + [fan_switch("A", nights.clock("01:00"), true), fan_switch("A", nights.clock("02:00"), false)]
  var settling = screen_at(nights.clock("02:15"), equator_site(["a1"]), entries)
  expect settling.row("A").ends_with(" keep watch")
  expect settling.details().has("The air is still settling after the fan.")
  expect settling.details().has("Fan on 01:00 to 02:00.")

  var settled = screen_at(nights.clock("02:30"), equator_site(["a1"]), entries)
  expect settled.row("A").ends_with(" safe")
}

test "a click on a row chooses its block" {
  entries = clearing_night() + clearing("b1", 3.0) + clearing("bp", 7.0)
  var screen = screen_at(nights.clock("01:00"), equator_site(["a1", "b1"]), entries)
  expect screen.lines()[4].starts_with("B ") and screen.shows("A, Home")

  // The left button goes down and up in the second column of the fifth line.
  expect screen.press("\x1b[<0;2;5M\x1b[<0;2;5m").contains("B, Home")
  expect screen.details().has("Runs 1.5° warmer than the average.")
}
