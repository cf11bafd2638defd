// frost FOLDER [--report] | --demo
//
// Shows the overnight board for the orchards that FOLDER describes.
import cli
import io
import screen_io { ScreenIo }
import system
import terminal
import zone { Zone }
import extra/term_ui as ui
import ./app { App }
import ./demo { Demo }
import ./entry { Entry }
import ./logs { Logs }
import ./report
import ./site { Site }
import ./units { minute_of }
import ./view

// Projects tonight's cooling in each orchard block, and says when to start wind machines.
data Options {
  folder: cli.File?,  // holds orchards.json, and the CSV files in logs/
  demo: Bool,         // play a made-up night, and save nothing
  report: Bool,       // print the cold that each block endured in each night, as CSV
} where demo == (folder is none) and not (demo and report), "give FOLDER, FOLDER --report or --demo"

Options is cli.Cli { folder as "FOLDER" }

// How long the program has to finish after a signal such as SIGTERM.
const time_to_stop = 5s
const sync_interval = 2s
const bell_interval = 3s
const demo_minute = 250ms

type Failure { message: LogLine }

fn load_site(folder: Path) -> Site {
  source = io.read("{folder}/orchards.json") catch e { fail Failure { message: "{e}" } }
  Site.parse(source) catch e { fail Failure { message: "orchards.json: {e}" } }
}

// Takes over the terminal, runs `show` until the user quits, and then puts the terminal back.
// `show` returns whether to ring the bell, and this returns the exit code.
fn run_on_screen(show: fn(edit ui.ViewProvider) -> Bool) -> u8 {
  (ending, received) = terminal.full_screen(time_to_stop, screen => with ScreenIo = screen.io() {
    ui.run_without_undo(view: (edit provider) => if show(edit provider) { ScreenIo.write("\x07") })
  }) catch e {
    fail Failure { message: "can't use the terminal: {e}" }
  }

  // If a signal stopped the program, it exits by that signal once main has returned.
  if received is some(signal) { Signals.exit_with_signal(signal) }
  match ending {
    :quit => 0
    :interrupted => 130  // as a shell reports Ctrl-C
  }
}

fn local_zone() -> Zone {
  zone.local(system.time_zone()) catch e { fail Failure { message: "{e}" } }
}

fn is_bell_due(app: App) -> Bool {
  not app.alarm.ringing().is_empty() and ui.every("bell", bell_interval)
}

fn catch_up(edit app: App, edit logs: Logs) {
  now = minute_of(Clock.now())
  logs.sync(now)
  app.refresh(logs.history, now)
  app.warnings = logs.warnings()
}

fn watch(site: Site, local: Zone, edit logs: Logs) -> u8 {
  var app = App.new(site, local, logs.history, minute_of(Clock.now()))
  app.warnings = logs.warnings()
  exit_code = run_on_screen((edit provider) => with ui.View = edit provider {
    event = view.show(edit app, logs.history)
    if event is some(told) {
      logs.record(Entry { minute: minute_of(Clock.now()), event: told })
    }

    if ui.every("sync", sync_interval) or event is not none { catch_up(edit app, edit logs) }
    is_bell_due(app)
  })

  logs.sync(minute_of(Clock.now()))
  if not logs.unsaved.is_empty() {
    Console.print(logs.unsaved_lines().trim_end())
    fail Failure { message: "the lines above couldn't be saved in logs/board.csv" }
  }

  exit_code
}

fn play_demo() -> u8 {
  var night = Demo.new(), is_paused = false
  var app = App.new(night.site, demo.local_zone(), night.history, night.now)
  run_on_screen((edit provider) => with ui.View = edit provider {
    event = view.show(edit app, night.history)
    if event is some(told) { night.record(told) }
    if ui.is_pressed(:char('p'), help: if is_paused { "play" } else { "pause" }) {
      is_paused = not is_paused
    }

    is_playing = not is_paused and app.form is none and not night.is_over()
    has_ticked = is_playing and ui.every("minute", demo_minute)
    if has_ticked { night.advance() }
    if has_ticked or event is not none { app.refresh(night.history, night.now) }
    is_bell_due(app)
  })
}

// A record that lacks a whole file isn't a success, but a stray line is only worth a warning.
fn print_report(site: Site, logs: Logs) -> u8 {
  record = report.cold_record(site, logs.history, minute_of(Clock.now()))
  io.write_stdout(record) catch e { fail Failure { message: "the report was lost: {e}" } }
  for warning in logs.warnings() { io.print_error("frost: {warning}") }
  for name in logs.unfinished_files() {
    io.print_error("frost: Left out the end of {name}, which has no line ending (LF or CR LF)")
  }

  if logs.failures.is_empty() { 0 } else { 1 }
}

fn run(options: Options) -> u8 {
  folder = options.folder else return play_demo()
  site = load_site(folder.path())
  local = local_zone()
  var logs = Logs.new("{folder.path()}/logs", site, local)
  logs.sync(minute_of(Clock.now()))
  if options.report { print_report(site, logs) } else { watch(site, local, edit logs) }
}

pub fn main() -> u8 {
  options = cli.read<Options>("frost") catch e { return cli.report(e) }
  run(options) catch e { io.report(1, "frost: {e.message}") }
}
