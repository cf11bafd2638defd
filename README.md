# The Orchard's Frost Night

This is an overnight board for a crop adviser who watches several orchards on a frost night. It reads their
thermometers, fits the night's cooling, and projects it for each block. It says when to leave to start each wind
machine, and where one would do no good. It also keeps a record of the cold that each block endured.

     Sun 11 Apr 03:07 · sunrise 06:22 · falling 0.5°C in 1h · you're at Creek cherries
    GO NOW to start the fan in Swale apricots, 27m away. 1 fan will be late.
    Block            Buds     Limit   Low  Left Above Below  Advice
    Swale apricots   -1.7 est  -2.2  -3.6   49m  +4.0   0m+  GO NOW: start fan
    Gap cherries     -1.0      -2.2  -2.9  2h11  +0.6    0m  fan would do no good
    Creek cherries   -0.2      -2.2  -2.1     -  +2.3    0m  fan running
    House apples      0.1      -2.2  -1.8     -  +3.3    0m  fan: leave by 05:03
    Bench pears       2.4      -2.8   0.5     -     -    0m  safe

Below the table are the chosen block's reasons, record and chart. The bell rings when it's time to go.

## Running it

Build the program, and watch it play a made-up night in three minutes. Press `p` to pause, and `q` to quit.

    stet release -o out/frost
    out/frost --demo

A real site is a folder that holds orchards.json and logs/. This example makes one, with a few lines from one night,
and asks for the report of each night's minutes below each threshold.

```sh
mkdir -p farm/logs
cp example/orchards.json farm
cat > farm/logs/home.csv <<'END'
2026-04-11T03:00-07:00,creek-1,-1.9
2026-04-11T03:10-07:00,creek-1,-2.4
2026-04-11T03:15-07:00,creek-2,-2.3
2026-04-11T03:20-07:00,Creek cherries,on
2026-04-11T03:25-07:00,creek-1,0.4
2026-04-11T03:25-07:00,creek-2,0.6
2026-04-11T06:50-07:00,Creek cherries,off
END
out/frost farm --report
```

It prints this. Creek cherries was below -2.2 from 03:10 until 03:25, and the ten minutes that both of its sensors
reported are counted once.

```csv
night,orchard,block,threshold,minutes_below,lowest,dead_sensor_minutes,fan_minutes
2026-04-10,Home Ranch,Creek cherries,0.0,25,-2.4,642,210
2026-04-10,Home Ranch,Creek cherries,-2.2,15,-2.4,642,210
2026-04-10,Home Ranch,Creek cherries,-3.9,0,-2.4,642,210
2026-04-10,Home Ranch,House apples,-2.2,0,,668,0
2026-04-10,Home Ranch,Bench pears,-2.8,0,,668,0
2026-04-10,Ortega's,Swale apricots,-2.2,0,,668,0
2026-04-10,Ortega's,Swale apricots,-5.6,0,,668,0
2026-04-10,Ortega's,Pond peaches,-2.5,0,,668,0
2026-04-10,Windy Gap,Gap cherries,-2.2,0,,668,0
2026-04-10,Windy Gap,Hilltop apples,-2.8,0,,668,0
```

Run `out/frost farm` to see tonight's board. Each block says NO DATA until a logger adds a reading from tonight.
Read [the limits](#limits) before you rely on it.

### The keys

| Key | What it does |
|-|-|
| ↑ ↓ | Chooses a block. If they don't all fit, the most urgent stay put, and the chosen one takes the last line |
| f | Records that you've started its fan, which also puts you there, or that the fan has stopped. Pressed again in the same minute, it leaves you where you were |
| g | Records that you've left for its fan, if that's one to start. Until you're expected there, that fan is first and the others are timed from it. After that you're taken to be there. `h`, `b` or a start ends the trip sooner |
| h, b | Records that you're at that block, or back at base |
| r | Enters a thermometer that you've read by hand |
| v | Shows the round in place of the block, and back: when to leave for each fan, the travel, when it will be on, when it's due, and any minutes late |
| s | Silences the alarm |
| ?, q | Explains the columns, and quits |

### Describing a site

orchards.json describes the site, as in [the example](example/orchards.json). The program reads it at the start.

| Field | Meaning |
|-|-|
| `unit` | `"C"` or `"F"`, for every temperature |
| `latitude`, `longitude` | For sunset and sunrise. South and west are negative |
| `min_inversion` | How much warmer the pole has to be for a fan. The default is 1.5 °C or 2.7 °F |
| `margin` | How far above the buds' limit a fan should be running. The default is 1 °C or 1.8 °F |
| `dead_after_minutes` | How long a sensor may be silent. The default is 15 |
| `stuck_after_minutes` | How long a sensor may log one number, from 30 to 1440. The default is 120 |
| An orchard's `drive_minutes` | From your base to its gate |
| `roads` | Optional, as in `[{"from": "North", "to": "South", "minutes": 8}]`. Each runs gate to gate, both ways, in 0 to 1440 minutes. Every drive takes the quickest chain of these and `drive_minutes` |
| A block's `tolerates`, `also_count` | The grower's limit, and any other thresholds to total |
| A block's `sensors`, `pole` | The names of its thermometers at bud height, and of the one overhead, if any |
| A block's `minutes_to_fan` | From the gate until the fan is running. Leave it out if there's no fan |

### The logs

logs/ holds any number of .csv files, to which loggers add lines of `time,sensor,temperature`. A time is in ISO 8601,
and is local unless it has an offset. A line counts once it ends in LF or CR LF, and the report warns of each file
whose last line doesn't.

The board follows the files as they grow, and saves what you tell it in logs/board.csv. To correct a mistake, edit
the file. A line of `time,block,going` in any log counts as a press of `g`, for any block with a fan.

### The headline

With no fan to start and no trip under way, the headline is the first of these that fits:

| Headline | When |
|-|-|
| No fan to start, but B reaches its limit at 02:40. | A block will reach its limit. It names the one that's highest in the table, in magenta. Once its time left is NONE, it says "B has reached its limit" |
| All safe. The closest is B, with a low 1.8° above its limit. | Every block has a Low that's more than the margin above its limit, and no fan is running or stopped less than 30 minutes ago. Every row has to say "safe" too, so **one estimated block holds it back.** It's in green, and names the block whose Low is least above its own limit, or of equals, the higher in the table |
| No fan to start for now. | Otherwise: it's too soon to tell, a block will come within the margin, a fan has been running, or a sensor is dead |

### The round

The round is the order in which one person starts the fans. Each order is pictured as driven without a pause. The
best one has, in turn, the fewest minutes from blocks reaching their limits until their fans are on, the fewest
minutes that fans are past due, the latest first time to leave, and the fan that's due sooner at the first stop that
differs. A due time that has passed counts as now, so such a fan's minutes late are counted from now.

### Dead sensors

A sensor, at bud height or on a pole, is dead while it's silent or faulty. It's also dead once it has logged one
number for `stuck_after_minutes` since sunset. And it's dead, with a warning, while the logs hold a reading from it
that's dated more than 5 minutes and at most 24 hours ahead.

A dead bud sensor is estimated. Until the cooling ends, it's no warmer than where it was heading when it last
changed, or than it was projected to be when another block's fan was started, unless it works again or you read it
by hand. Once a stuck sensor works again, the number that it held counts in the projection as faults would.
A reading by hand of a sensor that works can only make the projection colder.

A reading by hand of a dead bud sensor sets the number that it's projected from, whether that's warmer or colder
than the estimate. From the latest one, it falls at least as steeply as it was projected to when it last changed
tonight, and at each reading by hand since. That holds while the reading stands and after it lapses, until the
cooling ends or the sensor works again. For a stuck sensor, the last change is the one before it first logged the
number that it holds. One that's ahead, or has logged nothing since sunset, has only its readings by hand to keep to.

[NOTES.md](NOTES.md) has the finer rules.

## What's proved

The proofs begin with the lines once they've been read from the logs, and end with the board that's
worked out from them. They don't rule out a panic. Two gaps apply to every rule below:

- **The projection itself is only tested.** That's the cooling fit, the Lows, the estimates, and which readings
  a fan has stirred. So "safe" and "in time" are proved to follow from the projection, and not to come true.
- **Most of the screen is only tested,** and so is keeping it up to date. What's proved of it is the word "safe" in
  the Advice column, and the parts of the headline that are named below. The block, the time to leave and the
  travel that the headline gives for the next fan are only tested.

These rules are proved:

- **Fans.** A fan is recommended only where the block's own pole has a current reading that's at least
  `min_inversion` above the buds, which may be an estimate. Where it has, the fan is recommended if the buds are
  projected to come within the margin, unless the last that was said of it tonight is that it's on.
- **Dead sensors.** A block is marked as estimated just when one of its sensors is silent, faulty,
  stuck or ahead of time, and hasn't just been read by hand. It's then never called safe, and its fan
  isn't stopped or questioned. While a sensor is stuck or ahead, its number is never taken for the buds or the
  air above, and only a reading by hand is. That its numbers stay out of the projection isn't proved.
- **Stuck sensors.** Any sensor is stuck once it has logged one number for `stuck_after_minutes` since sunset.
  A bud sensor is also stuck if it holds one number while the night's fit falls 2 °C. A fan can excuse
  that, but the block then isn't called safe, nor told that its fan can stop.
- **Safe.** The buds are never taken to be warmer than a working sensor says. No block is called safe
  while it's within the margin of its limit or projected to be, nor without a fit before the cooling ends.
  A working sensor is always projected from its own latest number, whatever else is read by hand.
- **The record.** Each of a block's totals is just the number of tonight's minutes in which at least one
  of its bud sensors was below the threshold. A reading stands until the next, or until it's more than
  `dead_after_minutes` old. None is dropped, unless that sensor has one at least as cold in the same minute.
- **The table's order.** A block's time left is until any of its sensors is first projected to be down to the
  limit, and its fan is due when one is down to the margin. Every block has one row, and none is above one that
  has less time left.
- **Drives.** Each drive takes just as long as the quickest chain of `roads` and `drive_minutes`, and the travel to
  a fan adds the way out to one gate and in from the other. Reading them from orchards.json is only tested.
- **The round.** Every fan to start is on it once. Leaving at its times has each fan on by when it's due, and
  none of them is earlier than that order of visits needs. A time to leave may already have passed, and then a
  fan will be late.
- **Where the round begins.** It begins now, from where you last arrived or started a fan tonight. A logger's
  "on" never moves you. Telling a logger's lines from yours, and which of your starts count as undone, are only
  tested. On a trip, its fan is the first stop if it's one to start, and the others are timed from that block
  and the minute that you're expected.
- **The round's order.** With up to eight fans to order, no order is better by minutes past limits, then
  minutes past due, then the first time to leave. With any number, it's no worse than as they fall due.
- **Being late.** The headline says GO NOW just when no trip is under way and the first time to leave has
  come. It says that fans will be late just when some will, and how many, counting the one that you've left for.
  With up to eight fans to order, one of those is only late if every order would have one late.
- **Alerts.** A block has an alert once it's time to leave for it, and while you're on the way to it but its
  fan isn't one to start.
- **Going to bed.** The headline never says "All safe" while there's a fan to start, a block will reach its
  limit, or any block isn't itself called safe. With no fan to start and no trip under way, it's the one that the
  table of headlines above gives, with the right block and figure. The 30 minutes after a fan, how a time is
  written and the colors are only tested.

## What's only tested

- The projection is tested on made-up nights. That covers the cooling fit, sunset and sunrise, which readings a fan
  has stirred, the learned hollows and the estimates. A generated test lets any of the sensors stick or fall silent,
  and compares the estimates with the truth. Another checks that a sensor that's stuck or ahead doesn't make a
  different block safe through the fit.
- Generated tests check that a dead sensor keeps to where it was heading, and that a fan never warms another block's
  estimate. They allow a tenth or two for rounding. Others check that a reading by hand of a working sensor never
  makes a Low warmer or a fan due later, and that a number that a sensor was stuck on counts as faults.
- A generated test checks that reading a dead sensor by hand never makes its cooling gentler. It reads one that has
  died in each way, and compares the board with those shown at its last change and at each reading, to within a tenth.
- A script checks that the same lines take within three times as long in any order and any files, for the report,
  the first screen and an edit. It times eight layouts of 60 days. With 60 sensors that log each minute, a report
  takes 2 s.
- Reading and saving the logs are tested, and so is the rule that a restart shows the same night. The tests fail the
  disk and cut the power during a save, and cut a line short at every byte. They also compare two running boards with
  a fresh one, after generated entries from four writers, generated edits of a log, and generated lines that are
  dated ahead.
- A generated test compares a plain model with which "going" line counts, when the adviser is expected, and when the
  trip ends.
- Tests check how ties between orders are broken. They also check that a round of over eight fans is no worse than
  finishing each orchard in turn, and stays on time if it's followed.
- A script checks that keys answer within a quarter of a second with 100 fans. They take about 0.02 s, with eight
  nights of logs. With 100 dead sensors and 90 fans started they take 0.1 to 0.2 s, read by hand or not, and are
  tested against half a second.
- The rest of the screen is tested, including the round's panel, and that the most urgent blocks are in sight.
- So are the bell, the alarm's other causes, the lowest temperature, the minutes with a dead sensor, and the report.
  One test checks the report against a separate count of a million readings.

Some things are checked as the program runs. orchards.json is checked at the start, for its ranges, for names that
mean two things, and for a road that names an unknown orchard, joins one to itself or is given twice, either way
round. Each log line is checked as it's read. Arithmetic that overflows panics, and never gives a wrong number.

## Limits

The projection has been tried on made-up nights, and not on a real orchard's. It can be too warm in these ways:

- **A sensor with no fit of its own last 90 minutes goes by the whole night's fit,** so it can be "All safe" under a
  sky that has cleared. That happens after an outage or a fan, and with an hourly logger. One wild reading can do the
  same.
- **A stuck sensor can pass for `stuck_after_minutes`.** Its block can be called safe meanwhile, and a stuck pole can
  send you to a fan. The count begins at sunset at the earliest, so even one that has held its number all day can pass
  until that long after sunset. A coarse one, which moves in half or whole degrees, may need a longer setting.
- **A wrong clock is only noticed while it has lines ahead.** If its logger stops, or sends its lines late, old
  readings can pass for fresh ones.
- **An estimate can lean warm in a hollow,** although it's meant to lean cold.

It can be too cold in these ways:

- **A dead sensor's curve can be far too steep all night,** after a mistyped reading of it, or a true one that's taken
  soon after it jumped to a wrong number. That calls for the fan hours early, and overstates how much warmer the pole
  is. Entering another reading doesn't mend it. To mend it, remove that reading's line from logs/board.csv, which you
  can do while the board runs.
- **A dead sensor that's read by hand errs cold if clouds come in.** Another reading corrects the number, but not how
  fast it falls.

The board has these limits:

- "All safe" goes by what's to come, and not by the record. So it can appear once a block that was under its limit has
  warmed up.
- No alarm rings when buds pass their limit with no fan to start.
- The best round is only found for up to eight fans, not counting one that you've left for. With more, the round is no
  worse than taking them as they fall due, or than finishing each orchard in turn, so it can call a fan late that some
  other order would reach.
- A screen of 12 lines may show no block.
- Each minute with a reading by hand of a dead sensor slows the keys by up to 2 ms, for the rest of the night.
- Latitudes beyond 65° are refused, since some days there have no sunset.

The logs and the report have these:

- Only .csv files directly in logs/ are read, so a log that's rotated to a name such as home.csv.1 is forgotten, with
  no warning. A name that begins with a dot is passed over too.
- The board doesn't warn of a last line with no ending, which it leaves out. Only the report does.
- The report leaves out a night with no readings, and counts earlier nights by today's `tolerates`.
- With local times, the report loses the hour that's repeated when the clocks go back, since such a time is taken for
  the earlier one. A time with an offset has no such trouble.
