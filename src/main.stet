// frost FOLDER
//
// Shows the overnight board for the orchards that FOLDER describes.
import cli
import io
import screen_io { ScreenIo }
import system
import terminal
import zone { Zone }
import extra/term_ui as ui
import ./app { App }
import ./history { Entry }
import ./logs { Logs }
import ./site { Site }
import ./units { minute_of }
import ./view

// Projects tonight's cooling in each orchard block, and says when to start wind machines.
data Options {
  folder: cli.File,  // holds orchards.json, and the CSV files in logs/
}

Options is cli.Cli { folder as "FOLDER" }

// How long the program has to finish after a signal such as SIGTERM.
const time_to_stop = 5s
const sync_interval = 2s

type Failure { message: LogLine }

fn load_site(folder: Path) -> Site {
  source = io.read("{folder}/orchards.json") catch e { fail Failure { message: "{e}" } }
  Site.parse(source) catch e { fail Failure { message: "orchards.json: {e}" } }
}

// Takes over the terminal, runs `show` until the user quits, and then puts the terminal back.
// Returns the exit code.
fn run_on_screen(show: fn(edit ui.ViewProvider)) -> u8 {
  (ending, received) = terminal.full_screen(time_to_stop, screen => with ScreenIo = screen.io() {
    ui.run_without_undo(view: show)
  }) catch e {
    fail Failure { message: "can't use the terminal: {e}" }
  }

  // If a signal stopped the program, it exits by that signal once main has returned.
  if received is some(signal) { Signals.exit_with_signal(signal) }
  match ending {
    :quit => 0
    :interrupted => 130  // as a shell reports Ctrl-C
  }
}

fn local_zone() -> Zone {
  zone.local(system.time_zone()) catch e { fail Failure { message: "{e}" } }
}

fn catch_up(edit app: App, edit logs: Logs) {
  now = minute_of(Clock.now())
  logs.sync(now)
  app.refresh(logs.history, now)
  app.warnings = logs.warnings()
}

fn watch(folder: Path) -> u8 {
  site = load_site(folder)
  local = local_zone()
  now = minute_of(Clock.now())
  var logs = Logs.new("{folder}/logs", site, local)
  logs.sync(now)
  var app = App.new(site, local, logs.history, now)
  app.warnings = logs.warnings()
  exit_code = run_on_screen((edit provider) => with ui.View = edit provider {
    event = view.show(edit app, logs.history)
    if event is some(told) {
      logs.record(Entry { minute: minute_of(Clock.now()), event: told })
    }

    if ui.every("sync", sync_interval) or event is not none { catch_up(edit app, edit logs) }
  })

  logs.sync(minute_of(Clock.now()))
  if not logs.unsaved.is_empty() {
    Console.print(logs.unsaved_lines().trim_end())
    fail Failure { message: "the lines above couldn't be saved in logs/board.csv" }
  }

  exit_code
}

pub fn main() -> u8 {
  options = cli.read<Options>("frost") catch e { return cli.report(e) }
  watch(options.folder.path()) catch e { io.report(1, "frost: {e.message}") }
}
