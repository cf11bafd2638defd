#!/usr/bin/env python3
"""Types into the built program, $PROGRAM, on a pseudo-terminal, while a logger adds readings."""
import farm

creek = farm.block("Creek", ["bud"], "pole", tolerates=-2, minutes_to_fan=4)
farm.make([farm.orchard([creek])], latitude=45)

with farm.Board(patience=30) as board:
    board.wait_for(b"NO DATA")
    now = farm.stamp(farm.this_minute())
    with open("farm/logs/home.csv", "a") as file:
        file.write(f"{now},bud,-1.5\n{now},pole,2.0\n")
    board.wait_for(b"GO NOW")
    board.wait_for(b"\a")
    board.wait_for(b"running", b"f")
    board.wait_for(b"\x1b[?1049l", b"q")  # It leaves the full screen.
    assert board.program.wait(30) == 0

with open("farm/logs/board.csv") as file:
    assert file.read().endswith(",Creek,on\n")
