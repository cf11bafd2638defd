# The Orchard's Frost Night

An overnight board for a crop adviser. It fits the night's cooling, projects it for each orchard
block, and says when to leave to start each wind machine, and where one would do no good.

     Sun 11 Apr 03:07 · sunrise 06:22 · falling 0.5°C in 1h · you're at Creek cherries
    GO NOW to start the fan in Swale apricots, 27m away. 1 fan will be late.
    Block            Buds     Limit   Low  Left Above Below  Advice
    Swale apricots   -1.7 est  -2.2  -3.6   49m  +4.0   0m+  GO NOW: start fan
    Gap cherries     -1.0      -2.2  -2.9  2h11  +0.6    0m  fan would do no good
    Creek cherries   -0.2      -2.2  -2.1     -  +2.3    0m  fan running
    House apples      0.1      -2.2  -1.8     -  +3.3    0m  fan: leave by 05:03
    Bench pears       2.4      -2.8   0.5     -     -    0m  safe

Below that are the selected block's reasons, record and chart. The bell rings when it's time to go.

With no fan to start and no trip under way, the headline is the first of these that fits:

| Headline | When |
|-|-|
| No fan to start, but B reaches its limit at 02:40. | A block will reach its limit. It names the one that's highest in the table, in magenta. Once its time left is NONE, it says "B has reached its limit" |
| All safe. The closest is B, with a low 1.8° above its limit. | Every block has a Low that's more than the margin above its limit, and no fan is running or stopped less than 30 minutes ago. Every row has to say "safe" too, so **one estimated block holds it back.** It's in green, and names the block whose Low is least above its own limit, or of equals, the higher in the table |
| No fan to start for now. | Otherwise: it's too soon to tell, a block will come within the margin, a fan has been running, or a sensor is dead |

## Running it

    stet release -o out/frost    # builds it
    out/frost --demo             # a made-up night in three minutes; p pauses

    mkdir -p farm/logs && cp example/orchards.json farm
    echo "$(date +%Y-%m-%dT%H:%M),creek-1,-0.4" >> farm/logs/home.csv
    out/frost farm               # tonight's board
    out/frost farm --report      # each night's minutes below each threshold, as CSV

| Key | What it does |
|-|-|
| ↑ ↓ | Chooses a block. If they don't all fit, the most urgent stay put, and the chosen one takes the last line |
| f | Records that you've started its fan, which also puts you there, or that the fan has stopped. Pressed again in the same minute, it leaves you where you were |
| g | Records that you've left for its fan, if that's one to start. Until you're expected there, that fan is first and the others are timed from it. After that you're taken to be there. `h`, `b` or a start ends the trip sooner |
| h, b | Records that you're at that block, or back at base |
| r | Enters a thermometer that you've read by hand |
| v | Shows the round in place of the block, and back: when to leave for each fan, the travel, when it will be on, when it's due, and any minutes late |
| s | Silences the alarm |
| ?, q | Explains the columns, and quits |

**The round** is the order in which one person starts the fans. Each order is pictured as driven without a
pause, and the best has, in turn: the fewest minutes from blocks reaching their limits until their fans are on,
the fewest minutes that fans are past due, the latest first time to leave, and the fan that's due sooner at the
first stop that differs. **The best is only found for up to eight fans,** not counting one that you've left for.
With more, the round is no worse than taking them as they fall due, or than finishing each orchard in turn, so
it can call a fan late that some other order would reach. A due time that has passed counts as now, so such a
fan's minutes late are counted from now.

**orchards.json** describes the site, as in [the example](example/orchards.json). It's read at the start.

| Field | Meaning |
|-|-|
| `unit` | `"C"` or `"F"`, for every temperature |
| `latitude`, `longitude` | For sunset and sunrise. South and west are negative |
| `min_inversion` | How much warmer the pole has to be for a fan. The default is 1.5 °C or 2.7 °F |
| `margin` | How far above the buds' limit a fan should be running. The default is 1 °C or 1.8 °F |
| `dead_after_minutes` | How long a sensor may be silent. The default is 15 |
| `stuck_after_minutes` | How long a sensor may log one number, from 30 to 1440. The default is 120 |
| An orchard's `drive_minutes` | From your base to its gate |
| `roads` | Optional, as in `[{"from": "North", "to": "South", "minutes": 8}]`. Each runs gate to gate, both ways, in 0 to 1440 minutes. Every drive takes the quickest chain of these and `drive_minutes` |
| A block's `tolerates`, `also_count` | The grower's limit, and any other thresholds to total |
| A block's `sensors`, `pole` | The names of its thermometers at bud height, and of the one overhead, if any |
| A block's `minutes_to_fan` | From the gate until the fan is running. Leave it out if there's no fan |

**logs/** holds any number of .csv files, to which loggers add lines of `time,sensor,temperature`.
A time is in ISO 8601, and is local unless it has an offset. The board follows the files as they
grow, and saves what you tell it in logs/board.csv. To correct a mistake, edit the file.
A line of `time,block,going` in any log counts as a press of `g`, for any block with a fan.
A line counts once it ends in LF or CR LF, and the report warns of each file whose last one doesn't.

A sensor, at bud height or on a pole, is dead once it has logged one number for `stuck_after_minutes`
since sunset. **A stuck sensor can pass for that long,** and its block can be called safe meanwhile.
The count begins at sunset at the earliest, so even one that has held its number all day can pass until
`stuck_after_minutes` after sunset. A coarse one, which moves in half or whole degrees, may need a longer
setting.

A dead bud sensor is estimated. Until the cooling ends, it's no warmer than where it was heading when it last
changed, or than it was projected to be when another block's fan was started, unless it works again or you read it
by hand. Once a stuck sensor works again, the number that it held counts in the projection as faults would.
A reading by hand of a sensor that works can only make the projection colder.

A reading by hand of a dead bud sensor sets the number that it's projected from, whether that's warmer or colder
than the estimate. From the latest one, it falls at least as steeply as it was projected to when it last changed
tonight, and at each reading by hand since. That holds while the reading stands and after it lapses, until the
cooling ends or the sensor works again. **This errs cold if clouds come in:** another reading corrects the number,
but not how fast it falls. For a stuck sensor, the last change is the one before it first logged the number that it
holds. One that's ahead, or has logged nothing since sunset, has only its readings by hand to keep to.

A sensor is also dead, with a warning, while the logs hold a reading from it that's dated more than
5 minutes and at most 24 hours ahead. **A wrong clock is only noticed while it has lines ahead.** If its
logger stops, or sends its lines late, old readings can pass for fresh ones.

## What's proved

The proofs begin with the lines once they've been read from the logs, and end with the board that's
worked out from them. They don't rule out a panic. Two gaps apply to every rule below:

- **The projection itself is only tested.** That's the cooling fit, the Lows, the estimates, and which readings
  a fan has stirred. So "safe" and "in time" are proved to follow from the projection, and not to come true.
- **Most of the screen is only tested,** and so is keeping it up to date. What's proved of it is the word "safe" in
  the Advice column, and the parts of the headline that are named below. The block, the time to leave and the
  travel that the headline gives for the next fan are only tested.

The rules:

- **Fans.** A fan is recommended only where the block's own pole has a current reading that's at least
  `min_inversion` above the buds, which may be an estimate. Where it has, the fan is recommended if the buds are
  projected to come within the margin, unless the last that was said of it tonight is that it's on.
- **Dead sensors.** A block is marked as estimated just when one of its sensors is silent, faulty,
  stuck or ahead of time, and hasn't just been read by hand. It's then never called safe, and its fan
  isn't stopped or questioned. While a sensor is stuck or ahead, its number is never taken for the buds or the
  air above, and only a reading by hand is. That its numbers stay out of the projection isn't proved.
- **Stuck sensors.** Any sensor is stuck once it has logged one number for `stuck_after_minutes` since sunset.
  A bud sensor is also stuck if it holds one number while the night's fit falls 2 °C. A fan can excuse
  that, but the block then isn't called safe, nor told that its fan can stop.
- **Safe.** The buds are never taken to be warmer than a working sensor says. No block is called safe
  while it's within the margin of its limit or projected to be, nor without a fit before the cooling ends.
  A working sensor is always projected from its own latest number, whatever else is read by hand.
- **The record.** Each of a block's totals is just the number of tonight's minutes in which at least one
  of its bud sensors was below the threshold. A reading stands until the next, or until it's more than
  `dead_after_minutes` old. None is dropped, unless that sensor has one at least as cold in the same minute.
- **The table's order.** A block's time left is until any of its sensors is first projected to be down to the
  limit, and its fan is due when one is down to the margin. Every block has one row, and none is above one that
  has less time left.
- **Drives.** Each drive takes just as long as the quickest chain of `roads` and `drive_minutes`, and a trip
  adds the way out to one gate and in from the other. Reading them from orchards.json is only tested.
- **The round.** Every fan to start is on it once. Leaving at its times has each fan on by when it's due, and
  none of them is earlier than that order of visits needs. A time to leave may already have passed, and then a
  fan will be late.
- **Where the round begins.** It begins now, from where you last arrived or started a fan tonight. A logger's
  "on" never moves you. Telling a logger's lines from yours, and which of your starts count as undone, are only
  tested. On a trip, its fan is the first stop if it's one to start, and the others are timed from that block
  and the minute that you're expected.
- **The round's order.** With up to eight fans to order, no order is better by minutes past limits, then
  minutes past due, then the first time to leave. With any number, it's no worse than as they fall due.
- **Being late.** The headline says GO NOW just when no trip is under way and the first time to leave has
  come. It says that fans will be late just when some will, and how many, counting the one that you've left for.
  With up to eight fans to order, one of those is only late if every order would have one late.
- **Alerts.** A block has an alert once it's time to leave for it, and while you're on the way to it but its
  fan isn't one to start.
- **Going to bed.** The headline never says "All safe" while there's a fan to start, a block will reach its
  limit, or any block isn't itself called safe. With no fan to start and no trip under way, it's the one that the
  table of headlines above gives, with the right block and figure. The 30 minutes after a fan, how a time is
  written and the colors are only tested.

## What's only tested

- The projection: the cooling fit, sunset and sunrise, which readings a fan has stirred, the learned
  hollows and the estimates. They've been tried on made-up nights, and not on a real orchard's. A generated
  test lets any of the sensors stick or fall silent, and compares the estimates with the truth.
  Another checks that a sensor that's stuck or ahead doesn't make a different block safe through the fit.
- That a dead sensor keeps to where it was heading, that a fan never warms another block's estimate, that a
  reading by hand of a working sensor never makes a Low warmer or a fan due later, and that a number that a sensor
  was stuck on counts as faults. Each has a generated test. The first two allow a tenth or two for rounding.
- That reading a dead sensor by hand never makes its cooling gentler. A generated test reads one that has died in
  each way, and compares the board with those shown at its last change and at each reading, to within a tenth.
- That the same lines take within three times as long in any order and any files, for the report, the first screen
  and an edit. A script times eight layouts of 60 days. With 60 sensors that log each minute, a report takes 2 s.
- Reading and saving the logs, and so that a restart shows the same night. The tests fail the disk and
  cut the power during a save, cut a line short at every byte, and compare two running boards with a
  fresh one after generated entries from four writers, generated edits of a log, and generated lines
  that are dated ahead.
- Which "going" line counts, when the adviser is expected, and when the trip ends. A generated test compares
  them with a plain model.
- How ties between orders are broken, and that a round of over eight fans is no worse than finishing each
  orchard in turn, and stays on time if it's followed.
- That keys answer within a quarter of a second with 100 fans. It takes about 0.02 s, with eight nights of logs.
  With 100 dead sensors and 90 fans started it takes 0.1 to 0.2 s, read by hand or not, and is tested against half
  a second. Each minute with a reading by hand of a dead sensor adds up to 2 ms, for the rest of the night.
- The rest of the screen, including the round's panel, and that the most urgent blocks are in sight.
- The bell, the alarm's other causes, the lowest temperature, the minutes with a dead sensor, and the
  report. One test checks the report against a separate count of a million readings.

## What's checked as it runs

orchards.json is checked at the start, for its ranges, for names that mean two things, and for a road that
names an unknown orchard, joins one to itself or is given twice, either way round. Each log line is checked
as it's read. Arithmetic that overflows panics, and never gives a wrong number.
