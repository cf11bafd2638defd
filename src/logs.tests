import system { FakeDisk }
import tasks
import ./fans { fan_runs }
import ./fixtures/nights { clock, fan_switch, northern_night }
import ./fixtures/screens { append, log }
import ./fixtures/sites { small_site }
import ./units { Temperature }
import ./whereabouts { last_arrival }
import ./wording

with Fs, Disk, FileInfo, FileControl = FakeDisk.new()

fn opened() -> Logs {
  var logs = Logs.new("logs", small_site(), Zone.new_utc())
  logs.catch_up()
  logs
}

fn Logs.catch_up(edit self) { @sync(clock("22:10")) }

fn Logs.shows(self, sensor: Str) -> Temperature? { @history.measured(sensor, clock("22:10"), 15) }

fn Logs.has_heard_of(self, sensor: Str) -> Bool {
  @history.logged.has(sensor) or @history.by_hand.has(sensor)
}

fn Logs.is_fan_on(self) -> Bool {
  fan_runs(@history, "Hollow", northern_night(), clock("22:10")).any(run => run.until is none)
}

test "every CSV file is followed as it grows" {
  var logs = opened()
  append("home.csv", "time,name,value\n2027-04-10T22:00Z,h1,1.0\n")
  append("FAR.CSV", "2027-04-10T22:00Z,r1,3.0\n")
  append("notes.txt", "2027-04-10T22:00Z,b1,3.0\n")
  logs.catch_up()
  append("home.csv", "2027-04-10T22:05Z,h1,0.5\n")
  logs.catch_up()
  expect logs.shows("h1") == 0.5 and logs.shows("r1") == 3.0 and logs.shows("b1") is none
  expect logs.warnings().is_empty()
}

test "half a line waits for the rest" {
  append("home.csv", "2027-04-10T22:00Z,h1,-1")
  var logs = opened()
  expect logs.shows("h1") is none and logs.warnings().is_empty()
  expect logs.unfinished_files() == ["home.csv"]
  append("home.csv", "2.5\n")
  logs.catch_up()
  expect logs.shows("h1") == -12.5 and logs.unfinished_files().is_empty()
}

test "a bad line is reported once, and the rest are used" {
  append("home.csv", "oops\n2027-04-10T22:00Z,h9,1.0\n2027-04-10T22:00Z,h1,1.0\n")
  var logs = opened()
  logs.catch_up()
  expect logs.shows("h1") == 1.0
  expect logs.warnings() == ["Skipped 2 lines: line 2 of home.csv names no sensor, fan or block"]
}

test "a file that's corrected or removed is read afresh" {
  append("home.csv", "2027-04-10T22:00Z,h1,-9.0\n")
  var logs = opened()
  io.save("logs/home.csv", "2027-04-10T22:00Z,h1,{each("9", "+9.0", "9.000")}\n")
  logs.catch_up()
  expect logs.shows("h1") == 9.0
  io.remove("logs/home.csv")
  logs.catch_up()
  expect logs.shows("h1") is none
}

test "so is one that's overwritten in place with more" {
  append("home.csv", "2027-04-10T22:00Z,h1,-9.0\n")
  var logs = opened()
  io.open_to_write("logs/home.csv")
    .write_at(0, "2027-04-10T22:00Z,h2,1.0\n2027-04-10T22:00Z,b1,2.0\n")
  logs.catch_up()
  expect logs.shows("h1") is none and logs.shows("h2") == 1.0 and logs.warnings().is_empty()
}

test "one unreadable file doesn't hide the others" {
  append("a.csv", "2027-04-10T22:00Z,h1,1.0\n")
  append("b.csv", "2027-04-10T22:00Z,h2,2.0\n")
  Fs.denied = ["logs/a.csv"]
  logs = opened()
  expect logs.shows("h2") == 2.0 and logs.warnings()[0].contains("a.csv")
}

test "what's recorded survives a power cut" {
  var logs = opened()
  logs.record(fan_switch("Hollow", clock("22:05"), true))
  logs.catch_up()
  Disk.restart(each(0..10))
  expect Fs.files["logs/board.csv"] == "time,name,value\n2027-04-10T22:05:00+00:00,Hollow,on\n"
  expect opened().is_fan_on()
}

test "on a full disk an entry still counts, and is saved once there's room" {
  append("home.csv", "\n")
  var logs = opened()
  Fs.free_bytes = 0
  logs.record(fan_switch("Hollow", clock("22:05"), true))
  io.remove("logs/home.csv")
  logs.catch_up()
  expect logs.is_fan_on() and logs.warnings()[0].starts_with("Not saved")

  Fs.free_bytes = 10_000
  logs.catch_up()
  expect logs.warnings().is_empty() and opened().is_fan_on()
}

test "two boards that save at the same time both get both entries" {
  boards = tasks.map(["Hollow", "Ridge"], block => {
    var logs = opened()
    logs.record(fan_switch(block, clock("22:05"), true))
    logs.catch_up()
    logs
  })

  for taken in boards {
    var logs = copy taken
    logs.catch_up()
    expect logs.is_fan_on() and logs.warnings().is_empty()
    expect fan_runs(logs.history, "Ridge", northern_night(), clock("22:10")).size == 1
  }
}

test "a line that a power cut left short never counts, whatever is saved after it" {
  line = "2027-04-10T22:00:00+00:00,h1,-12.5 by hand"
  append("board.csv", log_line.header + line[..each(1..=line.size)])
  var logs = opened()
  logs.record(fan_switch("Hollow", clock("22:05"), true))
  logs.catch_up()
  for board in [logs, opened()] {
    expect board.is_fan_on() and not board.has_heard_of("h1")
    expect board.warnings() == ["Skipped 1 line: line 2 of board.csv was cut short"]
  }
}

test "nor does it if the power fails again while it's being marked" {
  ending = log_line.cut_ending
  append("board.csv", "2027-04-10T22:00:00+00:00,h1,-1{ending[..each(0..ending.size)]}")
  var logs = opened()
  logs.record(fan_switch("Hollow", clock("22:05"), true))
  logs.catch_up()
  restarted = opened()
  expect restarted.is_fan_on() and not restarted.has_heard_of("h1")
}

// What the logs say of the fans and the adviser, and of one sensor, at each of the last minutes.
fn Logs.night_so_far(self) -> List<Text> {
  [clock("22:04"), clock("22:05"), clock("22:10")].map(now => {
    runs = ["Hollow", "Ridge"].map(block => fan_runs(@history, block, northern_night(), now))
    position = last_arrival(@history, northern_night(), now) else "base"
    "{runs} at {position}, {wording.degrees(@history.measured("h1", now, 15))}"
  })
}

test "in the same minute as a logger's line, what the adviser said stands, and after a restart" {
  var logs = opened()
  append(each("a.csv", "home.csv"), "2027-04-10T22:05Z,Hollow,off\n2027-04-10T22:05Z,Ridge,on\n")
  if each(true, false) { logs.catch_up() }
  logs.record(fan_switch("Hollow", clock("22:05"), true))
  logs.catch_up()
  for board in [logs, opened()] {
    expect board.is_fan_on()
      and last_arrival(board.history, northern_night(), clock("22:10")) == "Hollow"
  }
}

// With two minutes and few lines, the steps often clash.
type Writer = adviser | second_board | early_logger | late_logger
type Said = hollow_on | hollow_off | ridge_on | at_bench | at_base | cold | colder_by_hand | fault
data Step { writer: Writer, said: Said, is_earlier: Bool, is_read_at_once: Bool }
type Steps = List<Step> where it.size <= 12

fn Step.entry(self) -> Entry {
  Entry {
    minute: clock(if @is_earlier { "22:04" } else { "22:05" }),
    event: match @said {
      :hollow_on => :fan("Hollow", true)
      :hollow_off => :fan("Hollow", false)
      :ridge_on => :fan("Ridge", true)
      :at_bench => :arrival("Bench")
      :at_base => :arrival(none)
      :cold => :reading("h1", -1.0)
      :colder_by_hand => :hand_reading("h1", -2.0)
      :fault => :reading("h1", none)
    },
  }
}

test "whoever wrote what, and in whatever order, a restart shows the same night" (steps: Steps) {
  var logs = opened(), second = opened()
  for step in steps {
    match step.writer {
      :adviser => logs.record(step.entry())
      :second_board => second.record(step.entry())
      :early_logger => log([step.entry()], "a.csv")
      :late_logger => log([step.entry()], "z.csv")
    }

    second.catch_up()
    if step.is_read_at_once { logs.catch_up() }
  }

  logs.catch_up()
  second.catch_up()
  expected = opened().night_so_far()
  expect logs.night_so_far() == expected and second.night_so_far() == expected
  expect logs.warnings().is_empty()
}

type File = a | board | z
data Line { step: Step, file: File }
type Lines = List<Line> where it.size <= 8

test "lines that are read together count as if they'd been added one at a time" (
  looks: [Lines; 2],
) {
  var logs = opened(), expected = History.new()
  for lines in looks {
    for line in lines {
      name = "{line.file.name}.csv"
      log([line.step.entry()], name)
      expected.add(line.step.entry(), if line.file is :board { none } else { name })
    }

    logs.catch_up()
    expect logs.history == expected
  }
}

test "a correction is read even if the file grows in the same save" {
  last = "2027-04-10T22:00Z,h2,1.0\n"
  append("home.csv", "2027-04-10T22:00Z,h1,+4.0\n{last}")
  var logs = opened()
  io.open_to_write("logs/home.csv")
    .write_at(0, "2027-04-10T22:00Z,h1,-4.0\n{last}2027-04-10T22:00Z,b1,2.0\n")
  logs.catch_up()
  expect logs.shows("b1") == 2.0 and logs.shows("h1") == -4.0
}

type Digit = Int where 0 <= it <= 9
type Edit = add(Digit) | correct(line: Digit, value: Digit) | remove(line: Digit)
data Save { edits: [Edit; 2], is_in_place: Bool, is_during_a_look: Bool }
type Saves = List<Save> where it.size <= 6

fn Save.apply(self, edit values: List<Digit>) {
  for change in @edits {
    match change {
      :add(value) => values.push(value)
      :correct(line, value) if line < values.size => values[line] = value
      :remove(line) if line < values.size => _ = values.remove(line)
      else => {}
    }
  }
}

fn save_log(values: [Digit], is_in_place: Bool) {
  var text = ""
  for i, value in values { text.add("2027-04-10T21:{i.zero_pad(2)}Z,h1,{value}\n") }
  if not is_in_place { return io.save("logs/home.csv", text) }
  var file = io.open_to_write("logs/home.csv")
  file.resize(0)
  file.write_at(0, text)
}

test "however a log is edited, a running board has what a fresh one does" (saves: Saves) {
  var values: List<Digit> = [0, 0, 0]
  io.make_folders("logs")
  save_log(values, is_in_place: false)
  var logs = opened()
  for save in saves {
    _ = tasks.sleep(2s)
    save.apply(edit values)
    if save.is_during_a_look {
      _ = tasks.all(() => logs.catch_up(), () => save_log(values, save.is_in_place))
    } else {
      save_log(values, save.is_in_place)
    }

    logs.catch_up()
    expect logs.history == opened().history and logs.warnings().is_empty()
  }
}

type Doing = presses_f | presses_h | presses_b | logs_on | logs_off | logs_here | a_minute_passes
data Deed { doing: Doing, is_at_ridge: Bool, is_read_at_once: Bool }
type Deeds = List<Deed> where it.size <= 16

// `slip` is the block of an f that another in this minute would take back.
data Move { to: Text?, is_a_stop: Bool = false, slip: Text? = none }

test "only an arrival, or the adviser's own start that stands, moves them" (deeds: Deeds) {
  var logs = opened(), now = clock("21:00"), moves = List<Move>()
  for deed in deeds {
    block: Text = if deed.is_at_ridge { "Ridge" } else { "Hollow" }

    // A logger's "here" gets a new minute, since in the same one the adviser has the last word.
    if deed.doing is :a_minute_passes | :logs_here {
      now += 1
      for edit move in moves { move.slip = none }
    }

    match deed.doing {
      :presses_f => {
        is_on = fan_runs(logs.history, block, northern_night(), now).any(run => run.until is none)
        logs.record(fan_switch(block, now, not is_on))
        if moves.find_where(move => move.slip == block) is some(undone) {
          _ = moves.remove(undone)
        } else {
          moves.push(Move { to: block, is_a_stop: is_on, slip: block })
        }
      }
      :presses_h | :presses_b => {
        to: Text? = if deed.doing is :presses_h { block } else { none }
        logs.record(Entry { minute: now, event: :arrival(to) })
        moves.push(Move { to })
      }
      :logs_on | :logs_off => log([fan_switch(block, now, deed.doing is :logs_on)], "z.csv")
      :logs_here => {
        log([Entry { minute: now, event: :arrival(block) }], "z.csv")
        moves.push(Move { to: block })
      }
      :a_minute_passes => {}
    }

    if deed.is_read_at_once { logs.catch_up() }
  }

  logs.catch_up()
  expected = moves.last_where(move => not move.is_a_stop)?.to
  for board in [logs, opened()] {
    expect last_arrival(board.history, northern_night(), now) == expected
  }
}

test "a start that undoes another board's unread stop moves nobody, as after a restart" {
  var logs = opened(), second = opened()
  second.record(fan_switch("Hollow", clock("22:05"), false))
  second.catch_up()
  logs.record(fan_switch("Hollow", clock("22:05"), true))
  logs.catch_up()
  for board in [logs, opened()] {
    expect board.is_fan_on()
      and last_arrival(board.history, northern_night(), clock("22:10")) is none
  }
}

test "presses that a failed save wrote twice count as they would once" {
  (on, off) = ("2027-04-10T22:05Z,Hollow,on\n", "2027-04-10T22:05Z,Hollow,off\n")
  (lines, is_moved) = each((on + on, true), (on + on + off, false), (off + on + off + on, false))
  append("board.csv", lines)
  expect (last_arrival(opened().history, northern_night(), clock("22:10")) == "Hollow") == is_moved
}

test "lines from the future are counted with the bad ones, until they're nearly due" {
  (bad, early) = ("oops\n", "2027-04-10T22:16Z,Hollow,on\n")
  (lines, last, bad_line) = each(
    (bad + early, "is dated in the future", 1),
    (early + bad, "isn't a time, a name and a value", 2),
  )

  append("home.csv", lines)
  var logs = opened()
  expect logs.warnings() == ["Skipped 2 lines: line 2 of home.csv {last}"]
  logs.sync(clock("22:11"))
  expect logs.warnings()
    == ["Skipped 1 line: line {bad_line} of home.csv isn't a time, a name and a value"]
  expect fan_runs(logs.history, "Hollow", northern_night(), clock("22:16")).size == 1
}

test "a logger's many sensors are named a few to a warning" {
  for sensor in ["rp", "r1", "hp", "h2", "h1"] {
    append("home.csv", "2027-04-10T23:10Z,{sensor},1.0\n")
  }

  expect opened().warnings()
    == ["h1, h2, hp", "r1, rp"].map(names => "Dead, as a logger's clock is ahead: {names}")
}
