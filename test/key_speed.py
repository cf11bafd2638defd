#!/usr/bin/env python3
"""Times the keys of the built program, $PROGRAM, with 100 fans to start. Each is in an orchard of
its own, every two orchards have a road, and the logs hold the eight nights that the board uses.
Then it times them with half of the bud sensors dead and most fans started, each at its own time, and
again once each of those sensors has been read by hand."""
import itertools
import os
import random
import statistics

import farm

FANS, NIGHTS, STEP = 100, 8, 5
now = farm.this_minute()
rng = random.Random(1)

# At this longitude it's 04:00 by the sun, whenever the test is run.
longitude = ((4 * 60 - now % 1440) / 4 + 180) % 360 - 180
orchards = [
    farm.orchard([farm.block(f"B{n}", [f"{n}a", f"{n}b"], f"{n}p", tolerates=-2)], f"O{n}",
                 drive_minutes=rng.randrange(20, 60))
    for n in range(FANS)
]
roads = [{"from": f"O{a}", "to": f"O{b}", "minutes": rng.randrange(1, 90)}
         for a, b in itertools.combinations(range(FANS), 2)]
farm.make(orchards, longitude=longitude, roads=roads)


def write_log(silent_after, started, read_at):
    with open("home.csv", "w") as file:
        for minute in range(now - NIGHTS * 1440, now + 1, STEP):
            stamp = farm.stamp(minute)
            since_sunset = (minute - now + 600) % 1440
            for n in range(FANS):
                buds = 8 + n / 200 - 0.4 * since_sunset ** 0.5
                if minute <= silent_after.get(n, now):
                    file.write(f"{stamp},{n}a,{buds:.1f}\n")
                file.write(f"{stamp},{n}b,{buds + 1:.1f}\n{stamp},{n}p,{buds + 4:.1f}\n")
                if started.get(n) == minute:
                    file.write(f"{stamp},B{n},on\n")
        for n, minute in read_at.items():
            file.write(f"{farm.stamp(minute)},{n}a,-7.7 by hand\n")
    os.replace("home.csv", "farm/logs/home.csv")


def press(board, key, text):
    """Returns the seconds until the text is shown. Ctrl-L has the whole screen drawn again."""
    return board.wait_for(text, key + b"\x0c")


def time_moves(board):
    moves = [(b"h", b"you're at B"), (b"b", b"you're at base")]
    return [press(board, key, text) for key, text in moves * 15]


write_log({}, {}, {})
with farm.Board(patience=60) as board:
    board.wait_for(b"GO NOW")
    press(board, b"v", b"91 more")
    times = []
    for _ in range(15):
        times += [press(board, b"g", b"On the way"), press(board, b"b", b"GO NOW to")]

    silent_after = {n: now - STEP * (n + 4) for n in range(FANS)}
    started = {n: now - STEP * n for n in range(10, FANS)}
    write_log(silent_after, started, {})
    board.wait_for(b"est")
    estimated_times = time_moves(board)

    write_log(silent_after, started, {n: now - 3 * n for n in range(FANS)})
    read_times = time_moves(board)  # An entry has the logs read at once.

# The median isn't moved by other tests that are sharing the machine.
for taken, limit in ((times, 0.25), (estimated_times, 0.5), (read_times, 0.5)):
    print(f"keys took {statistics.median(taken):.3f} s, and at most {max(taken):.3f} s")
    assert statistics.median(taken) < limit
