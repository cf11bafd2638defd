// frost FOLDER
//
// Shows the overnight board for the orchards that FOLDER describes.
import cli
import io
import screen_io { ScreenIo }
import terminal
import extra/term_ui as ui
import ./site { Site }
import ./view

// Projects tonight's cooling in each orchard block, and says when to start wind machines.
data Options {
  folder: cli.File,  // holds orchards.json
}

Options is cli.Cli { folder as "FOLDER" }

// How long the program has to finish after a signal such as SIGTERM.
const time_to_stop = 5s

type Failure { message: LogLine }

fn load_site(folder: Path) -> Site {
  source = io.read("{folder}/orchards.json") catch e { fail Failure { message: "{e}" } }
  Site.parse(source) catch e { fail Failure { message: "orchards.json: {e}" } }
}

// Takes over the terminal, runs `show` until the user quits, and then puts the terminal back.
// Returns the exit code.
fn run_on_screen(show: fn(edit ui.ViewProvider)) -> u8 {
  (ending, received) = terminal.full_screen(time_to_stop, screen => with ScreenIo = screen.io() {
    ui.run_without_undo(view: show)
  }) catch e {
    fail Failure { message: "can't use the terminal: {e}" }
  }

  // If a signal stopped the program, it exits by that signal once main has returned.
  if received is some(signal) { Signals.exit_with_signal(signal) }
  match ending {
    :quit => 0
    :interrupted => 130  // as a shell reports Ctrl-C
  }
}

fn watch(folder: Path) -> u8 {
  site = load_site(folder)
  run_on_screen((edit provider) => with ui.View = edit provider { view.show(site) })
}

fn main() -> u8 {
  options = cli.read<Options>("frost") catch e { return cli.report(e) }
  watch(options.folder.path()) catch e { io.report(1, "frost: {e.message}") }
}
