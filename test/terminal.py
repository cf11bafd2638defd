#!/usr/bin/env python3
"""Types into the built program, $PROGRAM, on a pseudo-terminal, while a logger adds readings."""
import fcntl
import json
import os
import pty
import select
import struct
import subprocess
import termios
import time

block = {"name": "Creek", "tolerates": -2, "sensors": ["bud"], "pole": "pole", "minutes_to_fan": 4}
orchards = [{"name": "Home", "drive_minutes": 5, "blocks": [block]}]
os.makedirs("farm/logs")
with open("farm/orchards.json", "w") as file:
    json.dump({"unit": "C", "latitude": 45, "longitude": 0, "orchards": orchards}, file)

keyboard, terminal = pty.openpty()
fcntl.ioctl(terminal, termios.TIOCSWINSZ, struct.pack("4H", 24, 80, 0, 0))
program = subprocess.Popen([os.environ["PROGRAM"], "farm"], stdin=terminal, stdout=terminal)


def wait_for(text):
    output, deadline = b"", time.time() + 30
    while text not in output:
        assert time.time() < deadline, (text, output)
        if select.select([keyboard], [], [], 1)[0]:
            output += os.read(keyboard, 4096)


try:
    wait_for(b"NO DATA")
    now = time.strftime("%Y-%m-%dT%H:%M:%SZ", time.gmtime())
    with open("farm/logs/home.csv", "a") as file:
        file.write(f"{now},bud,-1.5\n{now},pole,2.0\n")
    wait_for(b"GO NOW")
    wait_for(b"\a")
    os.write(keyboard, b"f")
    wait_for(b"running")
    os.write(keyboard, b"q")
    wait_for(b"\x1b[?1049l")  # It leaves the full screen.
    assert program.wait(30) == 0
finally:
    program.kill()

with open("farm/logs/board.csv") as file:
    assert file.read().endswith(",Creek,on\n")
