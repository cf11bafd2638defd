#!/usr/bin/env python3
"""Gives the built program, $PROGRAM, the same lines in different orders and files. Each has to give
the same report, and take about as long for that, for the first screen, and after an edit."""
import os
import random
import shutil
import sys

import farm

# The cost of a bad order grows with the days, so the gate makes do with few blocks.
BLOCKS = int(sys.argv[1]) if len(sys.argv) > 1 else 3
DAYS = 60
now = farm.this_minute()
minutes = range(now // 1440 * 1440 - (DAYS + 2) * 1440, now // 1440 * 1440 - 2 * 1440)
farm.make([farm.orchard([farm.block(f"B{n}", [f"{n}a", f"{n}b"], f"{n}p") for n in range(BLOCKS)])])

lines, with_fans = [], []
for minute in minutes:
    stamp = farm.stamp(minute)
    buds = 11.1 - 0.5 * ((minute - 18 * 60) % 1440) ** 0.5
    for n in range(BLOCKS):
        lines += [f"{stamp},{n}{sensor},{buds + warmer:.1f}\n"
                  for sensor, warmer in (("a", 0), ("b", 1), ("p", 4))]
        with_fans += [lines[-3], f"{stamp},B{n},{'on' if buds < -1 else 'off'}\n",
                      f"{stamp},{n}b,{buds:.1f} by hand\n"]


def time_board():
    """Returns the seconds until the first screen, and until an edit of a log is shown."""
    with open("farm/logs/board.csv", "w") as file:
        file.write("time,name,value\n")
    with farm.Board(patience=300) as board:
        first_screen = board.wait_for(b"Advice")
        with open("farm/logs/board.csv", "w") as file:
            file.write("oops\n")
        return first_screen, board.wait_for(b"Skipped", b"b")  # An entry has the logs read at once.


def compare(layouts):
    """Takes the lines of each file, for each layout. The best of up to four tries counts, since other
    tests are sharing the machine."""
    reports, times = set(), {}
    for _ in range(4):
        for name, files in layouts.items():
            shutil.rmtree("farm/logs", ignore_errors=True)
            os.makedirs("farm/logs")
            for file_name, part in files.items():
                with open(f"farm/logs/{file_name}", "w") as file:
                    file.writelines(part)
            seconds, report = farm.report()
            reports.add(report)
            times.setdefault(name, []).append((seconds, *time_board()))

        best = {name: [min(tries) for tries in zip(*taken)] for name, taken in times.items()}
        is_even = all(max(column) <= 3 * min(column) for column in zip(*best.values()))
        if is_even:
            break

    for name, taken in best.items():
        print("{}: report {:.1f} s, first screen {:.1f} s, edit {:.1f} s".format(name, *taken))
    assert len(reports) == 1 and reports.pop().count("\n") == 1 + (DAYS + 1) * BLOCKS
    assert is_even


half = len(lines) // 2
compare({
    "by date": {"1.csv": lines[:half], "2.csv": lines[half:]},
    "by month's name": {"march.csv": lines[:half], "april.csv": lines[half:]},
    "newest first": {"all.csv": lines[::-1]},
})


def share(lines, file_of):
    files = {}
    for line in lines:
        files.setdefault(f"{file_of(line)}.csv", []).append(line)
    return files


# Lines of every kind, in any order and any files.
rng = random.Random(1)
shuffled = rng.sample(with_fans, len(with_fans))
compare({
    "with fans": {"all.csv": with_fans},
    "newest first": {"all.csv": with_fans[::-1]},
    "a file for each name": share(with_fans, lambda line: line.split(",")[1]),
    "a file for each hour of each day": share(with_fans, lambda line: line[:13][::-1]),
    "shuffled among files": share(shuffled, lambda _: rng.randrange(50)),
})
