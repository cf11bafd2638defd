// These tests run the real main on a fake terminal. Time is simulated, so waiting takes no time.
import sockets { FakeSignals }
import system { FakeDisk, FakeEnv, FakeLog, FakeStdin, FakeStdout }
import unix { FakeTerminal }
import ./fixtures/sites { site_json }

fn disk_with_site() -> FakeDisk {
  var disk = FakeDisk.new()
  disk.files["farm/orchards.json"] = copy site_json.bytes
  disk
}

with Env = FakeEnv { vars: Map.of_pairs([("TZ", "UTC")]), arguments: ["farm"] },
  Fs, Disk, FileInfo, FileControl = disk_with_site(),
  Log = FakeLog.new(),
  Signals = FakeSignals.new(),
  Stdin = FakeStdin { input: [], stays_open: true },
  Stdout, Console = FakeStdout.new(),
  Terminal = FakeTerminal.new()

test "q quits, and the terminal is put back" {
  // If the q were lost, the program would rightly keep running.
  run_as_written()
  Stdin.after(2s, "q")
  expect main() == 0 and Terminal.mode is :normal
  expect Stdout.out.contains("Hollow")
}

test "Ctrl-C isn't a success" {
  run_as_written()
  Stdin.after(1s, "\x03")
  expect main() == 130
}

test "the terminal is put back after SIGTERM" {
  run_as_written()  // If the signal were lost, the program would rightly keep running.
  Signals.after(1s, :term)
  _ = main()
  expect Terminal.mode is :normal and Signals.exit_signal == :term
}

test "it says so if there's no terminal" {
  run_as_written()
  Terminal.attached = false
  expect main() == 1 and Log.lines.any(line => line.contains("can't use the terminal"))
}

test "it says what's wrong with the site" {
  run_as_written()
  Fs.files["farm/orchards.json"] = copy site_json.replace("Bench", "Ridge").bytes
  expect main() == 1 and Log.lines == ["frost: orchards.json: two blocks are called Ridge"]
}

test "entries that can't be saved are printed at the end" {
  run_as_written()
  Fs.free_bytes = 0
  Stdin.after(1s, "f")
  Stdin.after(5s, "q")
  expect main() == 1
  expect Stdout.out.contains("Not saved") and Stdout.out.contains(",Hollow,on\n")
}

test "the bell rings for a fan that's due" {
  run_as_written()
  lines = ["h1,-5", "h2,-5", "hp,0"].map(cells => "{Clock.now()},{cells}\n")
  Fs.files["farm/logs/home.csv"] = copy lines.join("").bytes
  Stdin.after(7s, "s")
  Stdin.after(60s, "q")
  expect main() == 0 and Stdout.out.count(byte => byte == 7) == 2
}

test "an entry shows at once, and doesn't wait for the next look at the logs" {
  run_as_written()
  Stdin.after(500ms, "f")
  Stdin.after(1s, "q")
  expect main() == 0 and Stdout.out.contains("running")
}

test "a report that couldn't read a log isn't a success" {
  run_as_written()
  Env.arguments = ["farm", "--report"]
  Fs.files["farm/logs/home.csv"] = []
  Fs.denied = ["farm/logs/home.csv"]
  expect main() == 1 and Stdout.out.starts_with("night,")
}
