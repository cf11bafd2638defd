#!/usr/bin/env python3
"""Runs the built program, $PROGRAM, on a large site with a season of readings, and compares its
report with minutes that are counted here from the raw readings."""
import csv
import io
import random

import farm

BLOCKS, DAYS, STEP, DEAD_AFTER = 40, 45, 5, 15
FIRST_NOON = 1_772_366_400 // 60  # 2026-03-01T12:00Z, which starts a night at longitude 0
THRESHOLDS = (0, -22)  # in tenths, like the readings

blocks = [farm.block(f"Block {n}", [f"{n}a", f"{n}b"], f"{n}p", also_count=[0])
          for n in range(BLOCKS)]
farm.make([farm.orchard(blocks)], latitude=45)

rng = random.Random(1)
minutes = range(FIRST_NOON, FIRST_NOON + DAYS * 1440)
stamps = {minute: farm.stamp(minute) for minute in minutes}
cold_minutes = {(n, threshold): set() for n in range(BLOCKS) for threshold in THRESHOLDS}
for n in range(BLOCKS):
    with open(f"farm/logs/{n}.csv", "w") as file:
        for sensor in "abp":
            # Each sensor keeps its own beat, and loses some of its readings.
            beats = [minute for minute in minutes[rng.randrange(STEP)::STEP] if rng.random() < 0.7]
            for minute, following in zip(beats, beats[1:] + [minutes.stop]):
                tenths = 100 - (minute - FIRST_NOON) % 1440 // 10 + rng.randrange(-15, 15)
                is_fault = rng.random() < 0.02
                file.write(f"{stamps[minute]},{n}{sensor},{-127 if is_fault else tenths / 10}\n")
                for threshold in THRESHOLDS:
                    if sensor != "p" and not is_fault and tenths < threshold:
                        stood = range(minute, min(following, minute + DEAD_AFTER + 1))
                        cold_minutes[n, threshold].update(stood)

expected = {}
for (n, threshold), cold in cold_minutes.items():
    for day in range(DAYS):
        noon = FIRST_NOON + day * 1440
        key = (stamps[noon][:10], f"Block {n}", f"{threshold / 10}")
        expected[key] = len(cold.intersection(range(noon, noon + 1440)))

seconds, report = farm.report()
print(f"the report took {seconds:.1f} s")
rows = csv.DictReader(io.StringIO(report))
found = {(row["night"], row["block"], row["threshold"]): int(row["minutes_below"]) for row in rows}
assert found == expected
