"""What the scripts share: a farm in the working folder, and the built program, $PROGRAM, run on it."""
import fcntl
import json
import os
import pty
import select
import struct
import subprocess
import termios
import time


def block(name, sensors, pole, **more):
    return {"name": name, "tolerates": -2.2, "sensors": sensors, "pole": pole, "minutes_to_fan": 5,
            **more}


def orchard(blocks, name="Home", drive_minutes=5):
    return {"name": name, "drive_minutes": drive_minutes, "blocks": blocks}


def make(orchards, latitude=0, longitude=0, **more):
    os.makedirs("farm/logs")
    site = {"unit": "C", "latitude": latitude, "longitude": longitude, "orchards": orchards, **more}
    with open("farm/orchards.json", "w") as file:
        json.dump(site, file)


def this_minute():
    return int(time.time()) // 60


def stamp(minute):
    return time.strftime("%Y-%m-%dT%H:%MZ", time.gmtime(minute * 60))


def report():
    """Returns the seconds that the report took, and its text. It has to give no warning."""
    started = time.time()
    command = [os.environ["PROGRAM"], "farm", "--report"]
    result = subprocess.run(command, capture_output=True, text=True)
    assert (result.returncode, result.stderr) == (0, ""), result.stderr
    return time.time() - started, result.stdout


class Board:
    """The board on a pseudo-terminal, for a `with` block. `patience` is the seconds for each wait."""

    def __init__(self, patience):
        self.patience = patience
        self.keyboard, self.terminal = pty.openpty()
        fcntl.ioctl(self.terminal, termios.TIOCSWINSZ, struct.pack("4H", 24, 80, 0, 0))
        command = [os.environ["PROGRAM"], "farm"]
        self.program = subprocess.Popen(command, stdin=self.terminal, stdout=self.terminal)

    def __enter__(self):
        return self

    def __exit__(self, *_):
        self.program.kill()
        self.program.wait()
        os.close(self.keyboard)
        os.close(self.terminal)

    def wait_for(self, text, keys=b""):
        """Types the keys, and returns the seconds until the text is drawn."""
        output, started = b"", time.time()
        os.write(self.keyboard, keys)
        while text not in output:
            assert time.time() < started + self.patience, (text, output)
            if select.select([self.keyboard], [], [], 1)[0]:
                output += os.read(self.keyboard, 65536)
        return time.time() - started
