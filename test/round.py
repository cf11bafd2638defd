#!/usr/bin/env python3
"""Times the keys of the built program, $PROGRAM, with 100 fans to start. Each is in an orchard of
its own, every two orchards have a road, and the logs hold the eight nights that the board uses.
Then it times them with half of the bud sensors dead and most fans started, each at its own time, and
again once each of those sensors has been read by hand."""
import fcntl
import itertools
import json
import os
import pty
import random
import select
import statistics
import struct
import subprocess
import termios
import time

FANS, NIGHTS, STEP = 100, 8, 5
now = int(time.time()) // 60
rng = random.Random(1)

# At this longitude it's 04:00 by the sun, whenever the test is run.
longitude = ((4 * 60 - now % 1440) / 4 + 180) % 360 - 180
orchards = [
    {"name": f"O{n}", "drive_minutes": rng.randrange(20, 60), "blocks": [
        {"name": f"B{n}", "tolerates": -2, "sensors": [f"{n}a", f"{n}b"], "pole": f"{n}p",
         "minutes_to_fan": 5}]}
    for n in range(FANS)
]
roads = [{"from": f"O{a}", "to": f"O{b}", "minutes": rng.randrange(1, 90)}
         for a, b in itertools.combinations(range(FANS), 2)]
os.makedirs("farm/logs")
with open("farm/orchards.json", "w") as file:
    site = {"unit": "C", "latitude": 0, "longitude": longitude, "orchards": orchards, "roads": roads}
    json.dump(site, file)


def write_log(silent_after, started, read_at):
    with open("home.csv", "w") as file:
        for minute in range(now - NIGHTS * 1440, now + 1, STEP):
            stamp = time.strftime("%Y-%m-%dT%H:%MZ", time.gmtime(minute * 60))
            since_sunset = (minute - now + 600) % 1440
            for n in range(FANS):
                buds = 8 + n / 200 - 0.4 * since_sunset ** 0.5
                if minute <= silent_after.get(n, now):
                    file.write(f"{stamp},{n}a,{buds:.1f}\n")
                file.write(f"{stamp},{n}b,{buds + 1:.1f}\n{stamp},{n}p,{buds + 4:.1f}\n")
                if started.get(n) == minute:
                    file.write(f"{stamp},B{n},on\n")
        for n, minute in read_at.items():
            stamp = time.strftime("%Y-%m-%dT%H:%MZ", time.gmtime(minute * 60))
            file.write(f"{stamp},{n}a,-7.7 by hand\n")
    os.replace("home.csv", "farm/logs/home.csv")


write_log({}, {}, {})
keyboard, terminal = pty.openpty()
fcntl.ioctl(terminal, termios.TIOCSWINSZ, struct.pack("4H", 24, 80, 0, 0))
program = subprocess.Popen([os.environ["PROGRAM"], "farm"], stdin=terminal, stdout=terminal)


def press(keys, text):
    """Returns the seconds until the text is shown. Ctrl-L has the whole screen drawn again."""
    output, started = b"", time.time()
    os.write(keyboard, keys + b"\x0c" if keys else b"")
    while text not in output:
        assert time.time() < started + 60, (text, output)
        if select.select([keyboard], [], [], 1)[0]:
            output += os.read(keyboard, 65536)
    return time.time() - started


def time_moves():
    moves = [(b"h", b"you're at B"), (b"b", b"you're at base")]
    return [press(key, text) for key, text in moves * 15]


try:
    press(b"", b"GO NOW")
    press(b"v", b"91 more")
    times = []
    for _ in range(15):
        times += [press(b"g", b"On the way"), press(b"b", b"GO NOW to")]

    silent_after = {n: now - STEP * (n + 4) for n in range(FANS)}
    started = {n: now - STEP * n for n in range(10, FANS)}
    write_log(silent_after, started, {})
    press(b"", b"est")
    estimated_times = time_moves()

    write_log(silent_after, started, {n: now - 3 * n for n in range(FANS)})
    read_times = time_moves()  # An entry has the logs read at once.
finally:
    program.kill()

# The median isn't moved by other tests that are sharing the machine.
for taken, limit in ((times, 0.25), (estimated_times, 0.5), (read_times, 0.5)):
    print(f"keys took {statistics.median(taken):.3f} s, and at most {max(taken):.3f} s")
    assert statistics.median(taken) < limit
