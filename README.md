# The Orchard's Frost Night

An overnight board for a crop adviser. It fits the night's cooling, projects it for each orchard
block, and says when to leave to start each wind machine, and where one would do no good.

     Sun 11 Apr 03:07 · sunrise 06:22 · falling 0.5°C in 1h · you're at Creek cherries
    GO NOW to start the fan in Swale apricots, 27m away. 1 fan will be late.
    Block            Buds     Limit   Low  Left Above Below  Advice
    Swale apricots   -1.7 est  -2.2  -3.6   49m  +4.0   0m+  GO NOW: start fan
    Gap cherries     -1.0      -2.2  -2.9  2h11  +0.6    0m  fan would do no good
    Creek cherries   -0.2      -2.2  -2.1     -  +2.3    0m  fan running
    House apples      0.1      -2.2  -1.8     -  +3.3    0m  fan: leave by 05:03
    Bench pears       2.4      -2.8   0.5     -     -    0m  safe

Below that are the selected block's reasons, record and chart. The bell rings when it's time to go.

## Running it

    stet release -o out/frost    # builds it
    out/frost --demo             # a made-up night in three minutes; p pauses

    mkdir -p farm/logs && cp example/orchards.json farm
    echo "$(date +%Y-%m-%dT%H:%M),creek-1,-0.4" >> farm/logs/home.csv
    out/frost farm               # tonight's board
    out/frost farm --report      # each night's minutes below each threshold, as CSV

| Key | What it does |
|-|-|
| ↑ ↓ | Chooses a block |
| f | Records that you've started its fan, which also puts you there, or that the fan has stopped |
| h, b | Records that you're at that block, or back at base |
| r | Enters a thermometer that you've read by hand |
| s | Silences the alarm |
| ?, q | Explains the columns, and quits |

**orchards.json** describes the site, as in [the example](example/orchards.json). It's read at the start.

| Field | Meaning |
|-|-|
| `unit` | `"C"` or `"F"`, for every temperature |
| `latitude`, `longitude` | For sunset and sunrise. South and west are negative |
| `min_inversion` | How much warmer the pole has to be for a fan. The default is 1.5 °C or 2.7 °F |
| `margin` | How far above the buds' limit a fan should be running. The default is 1 °C or 1.8 °F |
| `dead_after_minutes` | How long a sensor may be silent. The default is 15 |
| An orchard's `drive_minutes` | From your base to its gate |
| A block's `tolerates`, `also_count` | The grower's limit, and any other thresholds to total |
| A block's `sensors`, `pole` | The names of its thermometers at bud height, and of the one overhead, if any |
| A block's `minutes_to_fan` | From the gate until the fan is running. Leave it out if there's no fan |

**logs/** holds any number of .csv files, to which loggers add lines of `time,sensor,temperature`.
A time is in ISO 8601, and is local unless it has an offset. The board follows the files as they
grow, and saves what you tell it in logs/board.csv. To correct a mistake, edit the file.

## What's proved

- A fan is recommended only where the block's own pole has a current reading that's at least
  `min_inversion` above the buds. Where it has, an idle fan is recommended if trouble is foreseen.
- A block is marked as estimated, and isn't called safe, if any of its sensors has gone silent or
  reported a fault, and hasn't just been read by hand.
- The buds are never taken to be warmer than a working sensor says, and no block is called safe while
  one of its sensors is within the margin of its limit.
- Each threshold's total is just the number of minutes in which at least one bud sensor read below it.
- Every block is on the board, and none is above one that's projected to have less time left.
- Given the travel times and when each fan is due, the planned departures reach every machine on the
  round in time, and none is earlier than that order of visits needs.

## What's only tested

The projection itself, and so whether trouble is foreseen: the cooling fit, sunset and sunrise, the
learned hollows, the estimates and noticing a stuck sensor. They've been tried on made-up nights, and
not on a real orchard's. Also only tested are adding up travel times, which fans are running and which
go on the round, reading and saving the logs, restarting after a power cut, the alarm, the report and
all that's drawn on the screen. One test checks the report against a separate count of a million readings.
