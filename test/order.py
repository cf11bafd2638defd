#!/usr/bin/env python3
"""Gives the built program, $PROGRAM, the same lines in different orders and files. Each has to give
the same report, and take about as long for that, for the first screen, and after an edit."""
import fcntl
import json
import os
import pty
import random
import select
import shutil
import struct
import subprocess
import sys
import termios
import time

# The cost of a bad order grows with the days, so the gate makes do with few blocks.
BLOCKS = int(sys.argv[1]) if len(sys.argv) > 1 else 3
DAYS = 60
now = int(time.time()) // 60
minutes = range(now // 1440 * 1440 - (DAYS + 2) * 1440, now // 1440 * 1440 - 2 * 1440)
blocks = [
    {"name": f"B{n}", "tolerates": -2.2, "sensors": [f"{n}a", f"{n}b"], "pole": f"{n}p",
     "minutes_to_fan": 5}
    for n in range(BLOCKS)
]
os.makedirs("farm")
with open("farm/orchards.json", "w") as file:
    orchards = [{"name": "Home", "drive_minutes": 5, "blocks": blocks}]
    json.dump({"unit": "C", "latitude": 0, "longitude": 0, "orchards": orchards}, file)

lines, with_fans = [], []
for minute in minutes:
    stamp = time.strftime("%Y-%m-%dT%H:%MZ", time.gmtime(minute * 60))
    buds = 11.1 - 0.5 * ((minute - 18 * 60) % 1440) ** 0.5
    for n in range(BLOCKS):
        lines += [f"{stamp},{n}{sensor},{buds + warmer:.1f}\n"
                  for sensor, warmer in (("a", 0), ("b", 1), ("p", 4))]
        with_fans += [lines[-3], f"{stamp},B{n},{'on' if buds < -1 else 'off'}\n",
                      f"{stamp},{n}b,{buds:.1f} by hand\n"]


def time_report():
    started = time.time()
    result = subprocess.run([os.environ["PROGRAM"], "farm", "--report"], capture_output=True)
    assert (result.returncode, result.stderr) == (0, b""), result.stderr
    return time.time() - started, result.stdout


def time_board():
    """Returns the seconds until the first screen, and until an edit of a log is shown."""
    keyboard, terminal = pty.openpty()
    fcntl.ioctl(terminal, termios.TIOCSWINSZ, struct.pack("4H", 24, 80, 0, 0))

    def wait_for(text):
        output, started = b"", time.time()
        while text not in output:
            assert time.time() < started + 300, (text, output)
            if select.select([keyboard], [], [], 1)[0]:
                output += os.read(keyboard, 65536)
        return time.time() - started

    with open("farm/logs/board.csv", "w") as file:
        file.write("time,name,value\n")
    program = subprocess.Popen([os.environ["PROGRAM"], "farm"], stdin=terminal, stdout=terminal)
    try:
        first_screen = wait_for(b"Advice")
        with open("farm/logs/board.csv", "w") as file:
            file.write("oops\n")
        os.write(keyboard, b"b")  # An entry has the logs read at once.
        return first_screen, wait_for(b"Skipped")
    finally:
        program.kill()
        program.wait()
        os.remove("farm/logs/board.csv")


def compare(layouts):
    """Takes the lines of each file, for each layout. The best of up to four tries counts, since other
    tests are sharing the machine."""
    reports, times = set(), {}
    for _ in range(4):
        for name, files in layouts.items():
            shutil.rmtree("farm/logs", ignore_errors=True)
            os.makedirs("farm/logs")
            for file_name, part in files.items():
                with open(f"farm/logs/{file_name}", "w") as file:
                    file.writelines(part)
            seconds, report = time_report()
            reports.add(report)
            times.setdefault(name, []).append((seconds, *time_board()))

        best = {name: [min(tries) for tries in zip(*taken)] for name, taken in times.items()}
        is_even = all(max(column) <= 3 * min(column) for column in zip(*best.values()))
        if is_even:
            break

    for name, taken in best.items():
        print("{}: report {:.1f} s, first screen {:.1f} s, edit {:.1f} s".format(name, *taken))
    assert len(reports) == 1 and reports.pop().count(b"\n") == 1 + (DAYS + 1) * BLOCKS
    assert is_even


half = len(lines) // 2
compare({
    "by date": {"1.csv": lines[:half], "2.csv": lines[half:]},
    "by month's name": {"march.csv": lines[:half], "april.csv": lines[half:]},
    "newest first": {"all.csv": lines[::-1]},
})


def share(lines, file_of):
    files = {}
    for line in lines:
        files.setdefault(f"{file_of(line)}.csv", []).append(line)
    return files


# Lines of every kind, in any order and any files.
rng = random.Random(1)
shuffled = rng.sample(with_fans, len(with_fans))
compare({
    "with fans": {"all.csv": with_fans},
    "newest first": {"all.csv": with_fans[::-1]},
    "a file for each name": share(with_fans, lambda line: line.split(",")[1]),
    "a file for each hour of each day": share(with_fans, lambda line: line[:13][::-1]),
    "shuffled among files": share(shuffled, lambda _: rng.randrange(50)),
})
