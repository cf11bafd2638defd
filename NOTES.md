# Notes

## Rules that must always hold
1. I'm only sent to start a fan where a working pole sensor shows that the air above is sufficiently warmer. Where it
   does, and the buds are heading for trouble, I am sent.
2. A block with a dead sensor is marked as estimated, and is never called safe. A sensor that the board finds stuck or
   ahead of time never makes a block safe or supplies the air above. A number that it held for `stuck_after_minutes`
   never makes a block safe, even once it works again.
3. A minute below a threshold is counted once, however many sensors report it.
4. The block with the least time left is at the top, and no block is missing from the board.
5. Every fan to start is on the round once. If I leave when the board says, I reach every machine in time, even when
   several fall due together. If it's too late for that, the board says so, and setting out never hides it. With up to
   eight fans, I'm told that one will be late just when no order still open to me reaches them all in time.
6. If the board is stopped and started again, it shows the same night, with all that I told it. That includes the same
   round, and the same trip under way.
7. Nobody else's fan start changes where my time to leave is counted from.
8. The headline never says "All safe" while there's a fan to start, or a block will reach its limit. With no fan to
   start and no trip under way, it names such a block, and that's the one with the least time left.
9. A reading by hand of a sensor that works never makes a Low warmer or a fan due later. One of a dead sensor never
   makes its projected cooling gentler than when it last changed, or than at an earlier reading by hand since then.
10. Until the cooling ends, a sensor that died tonight and stays unread is never estimated warmer than where it was
    heading. Starting a fan never warms another block's estimate.

## Other rules

### The night and the logs
- A night runs from noon to noon by the sun, and its cooling ends 30 minutes after sunrise. At that noon, fans count as
  stopped and I count as back at base, even from a trip under way.
- Readings are rounded to a tenth. A value that isn't a number, or is outside -60 to 60 °C (-76 to 140 °F), is a fault,
  and the sensor is dead until its next good reading.
- Lines about fans or me in the same minute count in the order of their files' names, and what I told the board counts
  last. A fan that's on and off in one minute hasn't run.
- A line that can't be read or names nothing known is skipped, with a warning.
- A logger's fault shows a clock that's ahead, as its reading does. Warnings name such sensors, three to a line. A
  logger's reading that's over 24 hours ahead, or any other line that's over 5 minutes ahead, kills nothing, and is
  warned of as skipped meanwhile. Every line counts once its time has come, and the record goes by its time.
- The report's warning of a file that ends in text with no line ending, as one with CR-only endings does, goes to
  standard error and doesn't change the exit code. Blanks aren't text.
- If logs/board.csv ends in a line with no ending, as after a power cut, the next entry marks that line `(cut short)`.
  It never counts, and is warned of until it's mended or removed.
- An entry that can't be saved still counts, and is retried. If it's unsaved at the end, it's printed, and the exit
  code is 1. So it is for a report that couldn't read one of the logs.

### Stuck sensors and readings by hand
- The time that a sensor has held one number runs from its first such reading at or after sunset to its latest, faults
  aside, fan or no fan. It works again when it logs another number. The projection then takes the number that it held
  for faults, from its first reading of it, in the hollows of later nights and in the curves that a dead sensor keeps
  to. For that, the time that it held the number before sunset counts as well.
- A fan excuses a bud sensor from the test of a 2 °C (3.6 °F) fall until 30 minutes after it stops, or until the
  cooling ends.
- A reading by hand stands for its sensor for `dead_after_minutes`. If the sensor works, the colder counts.
- One that's taken while a bud sensor works is only projected if it's colder than the sensor then was. It's then
  projected beside the sensor's own number, and may steepen that sensor's last 90 minutes, and cool the estimates. It
  teaches the night's fit and the hollows nothing, and a warmer one after it doesn't take it back. One that's taken
  while the sensor is silent, faulty or ahead, or on a number that proves stuck, counts as its own.

### The projection
- A fit needs three readings over 30 minutes after sunset. A sensor counts in the night's fit by how many readings it
  has, and how much of the cooling they span. Of its readings in one minute, the coldest counts.
- A sensor is projected by the steeper of the whole night's fit and its own last 90 minutes, and never upward. Its
  curve begins at the time of its reading, so time left can run out while the buds still show more.
- A number that a sensor is still repeating, or repeated to the end of a night, teaches the night's fit and the hollows
  nothing. The fit does keep the repeats of a sensor that moves in half or whole degrees. If there's nothing else to
  fit, the night is taken to be steady.
- Once a bud sensor is found stuck or ahead, the night is also fitted without its repeats, or without all that it has
  logged if it's ahead, and the steeper fit counts. If that leaves nothing to fit, no block is safe before the cooling
  ends, even on a reading by hand.
- While a fan runs, and for 30 minutes after, its block's readings teach nothing, and the block isn't safe before the
  cooling ends. A block whose fan is running is never safe.
- Hollows are learned from tonight and the seven nights before. Each counts half as much as the next, and clear nights
  count most. What tonight teaches is added each quarter of an hour.

### Estimates
- A dead bud sensor is estimated as the colder of what the working ones suggest and where it was heading when it last
  changed, by its curve of that minute or of now. One whose hollow isn't learned yet is taken for the coldest. One
  that's ahead is also no warmer than where it was heading when it was last read by hand, and one that's stuck than
  where it was before it first logged that number.
- A dead pole makes its block estimated too, but the air above is never estimated.
- The readings by hand whose curves a dead sensor keeps to include those taken while it still passed for working. If a
  fan was started in the same minute as one, the steeper of the curves before and after that counts.
- What an estimate keeps to at another block's fan start includes the minute before. That lasts until the cooling ends,
  or for a run that's over by day, until its air has settled. In the morning it still lasts while the fan stirs, unless
  the block's own fan has run since the cooling ended.
- An estimate is rounded to a tenth before it's projected, so its Low can waver by that, and its times by minutes.

### The table, the headline and the alarm
- Time left doesn't take travel off. The time to leave does, and aims at the margin.
- After the blocks that will reach their limit come those with no data, and then the rest.
- The headline doesn't say why it holds back "All safe". After the cooling ends, a row can say "safe" with no Low, or
  just after its fan has stopped, while "All safe" still waits.
- A running fan is questioned if its pole is 0.5° colder than the buds, and may stop once the cooling is over and the
  buds are above the margin.
- The alarm also rings for a questioned fan, for a threatened block whose fan's pole is dead, and for a block with no
  working bud sensor in the dark. The alert for a trip to a fan that isn't one to start comes beside any other for that
  block. A silenced alert rings again if it passes and returns, or if the board is restarted.

### The round and trips
- I'm moved by a "here" line in any log, and by a start in logs/board.csv. A logger's "on" only marks the fan as
  running. Two presses of `f` on one block in the same minute move nobody, whether the first was a start or a stop. A
  third counts as the first would have.
- The time to leave for a later fan is from the fan before it. The drive may pass the base or other gates.
- Fans that are due together fall due in the table's order. A block that isn't projected to reach its limit adds no
  minutes past it. When orders are compared, a time to leave that has passed counts as it stands.
- With over eight fans to order, the round is the best of three: as they fall due, each orchard in turn, and the same
  with my own orchard first. Without the third, following the board could make a fan late (rule 5).
- After a "going" line, I'm expected at its time plus the travel from where I was. Another is ignored through that
  minute, and for good, even if the trip is then called off. So a logger's wins over a `g` in the same minute.
- Only an arrival, or a start of mine that stands, ends a trip early. After the expected minute, its fan isn't taken to
  be running.
- On a trip, the other fans are timed from it whether or not its own fan is still to start. Their rows and alarms go by
  their times to leave, even if those come before I can.

### The record
- Minutes below a threshold are measured, never estimated, and a minute at the threshold isn't below it. A stuck
  sensor's readings count in them, and in the lowest.
- Minutes in the dark with a silent or faulty bud sensor are recorded beside them, each once. So are those from a bud
  sensor's first reading of a number that it goes on to hold for `stuck_after_minutes`, until it logs another. The
  2 °C test adds none, and a minute isn't counted for a sensor that's just been read by hand.
