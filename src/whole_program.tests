// These tests run the real main as processes on a simulated machine.
import extra/tui
import server/scenarios {
  HostProcess, becomes_true, main_host, power_loss, run_command, start_command, wait, write_file,
}
import ./fixtures/sites { site_json }
import ./main

fn screen(board: HostProcess) -> Text {
  var pane = tui.Pane.new(80, 24, 0)
  _ = pane.push(board.terminal_output().bytes)
  pane.frame(0).text()
}

// Types the keys, and waits for the screen to show the text.
fn press(board: HostProcess, keys: Str, expected: Str) {
  board.type_text(keys)
  expect becomes_true(5s, () => screen(board).contains(expected))
}

test "a second board, and one that starts after a power cut, know what the first was told"
    with scenarios {
  scenarios.run(main.main, autostart: false, () => {
    write_file("farm/orchards.json", site_json)
    first = start_command("farm", has_terminal: true)
    second = start_command("farm", has_terminal: true)
    press(first, "f", "fan running")
    press(second, "\x1b[Fh", "you're at Ridge")
    press(second, "", "fan running")
    press(first, "r-7.5\r", "-7.5")
    power_loss()

    third = start_command("farm", has_terminal: true)
    for told in ["fan running", "you're at Ridge", "-7.5"] { press(third, "", told) }
  })
}

test "a trip that's under way is the same after a power cut" with scenarios {
  scenarios.run(main.main, autostart: false, () => {
    write_file("farm/orchards.json", site_json)
    now = Clock.now()
    readings = ["h1,-1.5", "h2,-1.5", "hp,3.0", "b1,5.0", "r1,5.0"]
    write_file("farm/logs/home.csv", readings.map(reading => "{now},{reading}\n").join(""))
    first = start_command("farm", has_terminal: true)
    press(first, "gv", "The round")
    before = screen(first)
    expect before.contains("On the way to Hollow, fan on at ")
    power_loss()

    second = start_command("farm", has_terminal: true)
    press(second, "v", "The round")
    expect screen(second) == before
  })
}

test "a bad road is refused at the start" with scenarios {
  scenarios.run(main.main, autostart: false, () => {
    road = `"C", "roads": [{"from": "Home", "to": "Nowhere", "minutes": 8}]`
    write_file("farm/orchards.json", site_json.replace(`"C"`, road))
    result = run_command(each("farm", "farm --report"))
    expect result.exit_code == 1 and result.stderr.contains("an unknown orchard, Nowhere")
  })
}

fn hollow_buds(board: HostProcess) -> Text? {
  shown = screen(board)
  (try shown.lines().first_where(line => line.starts_with("Hollow"))).words().get(1)
}

test "whatever fails during a save, a reading is kept whole or not at all" with scenarios {
  scenarios.run(main.main, autostart: false, () => {
    write_file("farm/orchards.json", site_json)
    first = start_command("farm", has_terminal: true)
    press(first, "r-12.5", "A reading in Hollow")
    simulate(() => {
      first.type_text("\r")
      wait(1s)
    })

    is_saved = hollow_buds(first) == "-12.5" and not screen(first).contains("Not saved")
    power_loss()

    // This entry comes after whatever was left of the first.
    press(start_command("farm", has_terminal: true), "f", "fan running")
    power_loss()

    third = start_command("farm", has_terminal: true)
    press(third, "", "fan running")
    expect hollow_buds(third) == "-12.5" or (hollow_buds(third) == "?" and not is_saved)
  })
}

test "an entry that a full disk held up is saved at the end, if there's room by then"
    with scenarios {
  scenarios.run(main.main, autostart: false, () => {
    write_file("farm/orchards.json", site_json)
    board = start_command("farm", has_terminal: true)
    main_host().edit_disk(disk => { disk.free_bytes = 0 })
    press(board, "f", "Not saved")
    main_host().edit_disk(disk => { disk.free_bytes = 10_000 })
    if each(true, false) { board.type_text("q") } else { board.signal(:term) }
    _ = board.wait_for_exit(1s)
    press(start_command("farm", has_terminal: true), "", "fan running")
  })
}

test "the demo needs no files, and can be paused" with scenarios {
  scenarios.run(main.main, autostart: false, () => {
    board = start_command("--demo", has_terminal: true)
    press(board, "", "Creek cherries")
    press(board, "p", "p play")
    press(board, "f", "fan running")
    board.type_text("q")
    expect board.wait_for_exit(1s) == 0
  })
}

test "the report needs no terminal, and warns of what it skipped" with scenarios {
  scenarios.run(main.main, autostart: false, () => {
    write_file("farm/orchards.json", site_json)
    write_file("farm/logs/home.csv", "1969-04-11T01:00Z,b1,-3\n1969-04-11T01:07Z,b1,0\noops\n")
    result = run_command("farm --report")
    expect result.exit_code == 0 and result.stdout.contains("\n1969-04-10,Home,Bench,-2.0,7,-3.0,")
    expect result.stderr.contains("line 3 of home.csv isn't a time, a name and a value")
  })
}

test "the report names each file whose end it left out" with scenarios {
  scenarios.run(main.main, autostart: false, () => {
    write_file("farm/orchards.json", site_json)
    write_file("farm/logs/a.csv", "1969-04-11T01:00Z,b1,-1.0\n")
    whole = run_command("farm --report")

    write_file("farm/logs/a.csv", "1969-04-11T01:00Z,b1,-1.0\n1969-04-11T01:05Z,b1,-5.0")
    write_file("farm/logs/b.csv", "1969-04-11T01:00Z,r1,-3.0\r1969-04-11T01:05Z,r1,-4.0\r")
    write_file("farm/logs/empty.csv", "")
    result = run_command("farm --report")
    expect result.exit_code == 0 and result.stdout == whole.stdout and whole.stderr == ""
    expect result.stderr.lines() == [
      "frost: Left out the end of a.csv, which has no line ending (LF or CR LF)",
      "frost: Left out the end of b.csv, which has no line ending (LF or CR LF)",
    ]
  })
}

table Ending | text: Str {
  lf         | "\n"
  cr_lf      | "\r\n"
  cr         | "\r"
  nothing    | ""
}

type Endings = List<Ending> where it.size <= 3

test "however its lines end, a file is all in the report, or else it's named" (endings: Endings)
    with scenarios {
  scenarios.run(main.main, autostart: false, () => {
    // Each line is in a night of its own.
    var text = ""
    for i, ending in endings {
      text.add("1969-04-1{i + 1}T01:00Z,b1,-3.0 by hand{ending.text}")
    }

    write_file("farm/orchards.json", site_json)
    write_file("farm/logs/home.csv", text)
    result = run_command("farm --report")
    is_whole = result.stdout.count(",Bench,-2.0,16,-3.0,") == endings.size
    expect result.exit_code == 0 and result.stderr.contains("home.csv") == not is_whole
  })
}

test "a command line has to ask for one thing" with scenarios {
  scenarios.run(main.main, autostart: false, () => {
    for arguments in ["", "farm --demo", "--report", "--demo --report"] {
      expect run_command(arguments).exit_code == 2
    }
  })
}
