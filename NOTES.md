# Notes

## Open questions
None.

## Rules that must always hold
1. I'm only sent to start a fan where a working pole sensor shows that the air above is
   sufficiently warmer. Where it does, and the buds are heading for trouble, I am sent.
2. A block with a dead sensor is marked as estimated, and is never called safe.
3. A minute below a threshold is counted once, however many sensors report it.
4. The block with the least time left is at the top, and no block is missing from the board.
5. If I leave when the board says, I reach every machine in time, even when several fall due
   together. If it's too late for that, the board says so.
6. If the board is stopped and started again, it shows the same night, with all that I told it.
   That includes the same round, and the same trip under way.
7. A sensor that the board finds stuck or ahead of time never makes a block safe or supplies the air above.
   A number that it held for `stuck_after_minutes` never makes a block safe, even once it works again.
8. Nobody else's fan start changes where my time to leave is counted from.
9. With up to eight fans, I'm told that one will be late just when no order still open to me reaches
   them all in time.
10. Every fan to start is on the round once, and setting out never hides a late one.
11. The headline never says "All safe" while there's a fan to start, or a block will reach its limit.
12. With no fan to start and no trip under way, a block that will reach its limit is named in the
    headline, and it's the one with the least time left.
13. A reading by hand of a sensor that works never makes a Low warmer or a fan due later.
14. Until the cooling ends, a sensor that died tonight and stays unread is never estimated warmer than
    where it was heading. Starting a fan never warms another block's estimate.
15. Reading a dead sensor by hand never makes its projected cooling gentler than when it last changed,
    or than at an earlier reading by hand since then.

## Other rules
- A night runs from noon to noon by the sun. Cooling ends 30 minutes after sunrise. Latitudes beyond
  65° are refused, since some days there have no sunset.
- At that noon, fans count as stopped and the adviser as back at base, even from a trip under way.
- Lines about fans or the adviser in the same minute count in the order of their files' names, and
  what was told to the board counts last.
- The adviser is moved by a "here" line in any log, and by a start in logs/board.csv. A logger's "on" only
  marks the fan as running. Two presses of `f` on one block in the same minute move nobody, whether the
  first was a start or a stop. A third counts as the first would have.
- Readings are rounded to a tenth. Of a sensor's readings in one minute, the coldest counts.
- A value that isn't a number, or is outside -60 to 60 °C (-76 to 140 °F), is a fault. The sensor is
  dead until its next good reading.
- A sensor, bud or pole, is stuck and so dead once it has logged one number, faults aside, for
  `stuck_after_minutes`, fan or no fan. That's counted from the first such reading at or after tonight's
  sunset to the latest. It works again when it logs another number. The projection then takes the number
  that it held for faults, from its first reading of it, in the hollows of later nights too. For that, the time that it
  held the number before sunset counts as well.
- A bud sensor is also stuck if it repeats one number while the night's fit falls 2 °C (3.6 °F). A fan
  excuses it from this test until 30 minutes after it stops, or until the cooling ends, but not as the
  ground for "fan can stop" or "safe".
- A dead pole makes its block estimated. A fan may be recommended for estimated buds, though an estimate
  leans cold. The air above is never estimated.
- A reading by hand stands for its sensor for `dead_after_minutes`. If the sensor works, the colder counts.
  If it's stuck or ahead, only the reading by hand does.
- A reading by hand that's taken while a bud sensor works is only projected if it's colder than the sensor then
  was. It's then projected beside the sensor's own number, and may steepen that sensor's last 90 minutes, and cool
  the estimates. It teaches the night's fit and the hollows nothing, and a warmer one after it doesn't take it back.
  One that's taken while the sensor is silent, faulty or ahead, or on a number that proves stuck, counts as its own.
- The same lines take about as long to read, within a factor of three, however they're ordered or shared among files.
- A log's line is read once it has its line ending. One that can't be read or names nothing known is
  skipped, with a warning. The report names each file that ends in text with no line ending, as one
  with CR-only endings does, on standard error. That doesn't change its exit code, and blanks aren't text.
- A sensor, bud or pole, is ahead and so dead while the logs hold a logger's reading or fault for it that's
  dated more than 5 minutes and at most 24 hours ahead. Warnings name such sensors, three to a line.
- A logger's reading that's further ahead, or any other line that's over 5 minutes ahead, kills nothing, and
  is warned of as skipped meanwhile. Every line counts once its time has come, and the record goes by its time.
- A local time in the hour that's repeated when the clocks go back is taken for the earlier one.
- If logs/board.csv ends in a line with no ending, as after a power cut, the next entry marks that line
  `(cut short)`. It never counts, and is warned of until it's mended or removed.
- A fit needs three readings over 30 minutes after sunset. Until then no block is safe.
- A sensor counts in the night's fit by how many readings it has, and how much of the cooling they span.
- A sensor is projected by the steeper of the whole night's fit and its own last 90 minutes, and never upward.
  Its curve begins at the time of its reading, so time left can run out while the buds still show more.
- A number that a sensor is still repeating, or repeated to the end of a night, teaches the night's
  fit and the hollows nothing. The fit does keep the repeats of a sensor that moves in half or whole
  degrees. If there's nothing else to fit, the night is taken to be steady.
- Once a bud sensor is found stuck or ahead, the night is also fitted without its repeats, or without all
  that it has logged if it's ahead, and the steeper fit counts. If that leaves nothing to fit, no block is
  safe before the cooling ends, even on a reading by hand.
- While a fan runs, and for 30 minutes after, its block's readings teach nothing, and the block isn't
  safe before the cooling ends. A block whose fan is running is never safe.
- Hollows are learned from tonight and the seven nights before. Each counts half as much as the next,
  and clear nights count most. What tonight teaches is added each quarter of an hour.
- A dead sensor is estimated as the colder of what the working ones suggest and where it was heading when it
  last changed, by its curve of that minute or of now. A reading by hand sets the number that it goes on from.
  One whose hollow isn't learned yet is taken for the coldest. One that's ahead is also no warmer than where it was
  heading when it was last read by hand, and one that's stuck than where it was before it first logged that number.
- The readings by hand whose curves a dead sensor keeps to include those taken while it still passed for working.
  If a fan was started in the same minute as one, the steeper of the curves before and after that counts. A number
  that any sensor has since come unstuck from counts as faults in those curves too. A mistyped reading stays in
  them, and so does the wrong number of a sensor that's still stuck.
- An estimate also keeps to what was projected for it as each other block's fan was started, and a minute before,
  until the sensor works again or is read by hand. That lasts until the cooling ends, or for a run that's over by day,
  until its air has settled. In the morning it still lasts while the fan stirs, unless the block's own fan has run
  since the cooling ended.
- An estimate is rounded to a tenth before it's projected, so its Low can waver by that, and its times by minutes.
- Time left is until the limit, and doesn't take travel off. The time to leave does, and aims at the margin.
- After the blocks that will reach their limit come those with no data, and then the rest.
- Every drive takes the quickest chain of roads and `drive_minutes`, which may pass the base or other gates.
  The time to leave for a later fan is from the fan before it.
- Fans that are due together fall due in the table's order. A block that isn't projected to reach its limit
  adds no minutes past it. When orders are compared, a time to leave that has passed counts as it stands.
- With over eight fans to order, the round is the best of three: as they fall due, each orchard in turn, and
  the same with my own orchard first. Without the third, following the board could make a fan late (rule 5).
- A "going" line counts in any log, for any block with a fan. I'm expected at its time plus the travel from
  where I was. Another is ignored through that minute, and for good, even if the trip is then called off.
  So a logger's wins over a `g` in the same minute.
- An arrival, or a start of mine that stands, ends a trip. After the expected minute I'm at the block, and its
  fan isn't taken to be running.
- On a trip, the other fans are timed from its block and its expected minute, whether or not its own fan is
  still to start. Their rows and alarms go by their times to leave, even if those come before I can.
- While any block is estimated, even for a dead pole, or the night's fit has only dead sensors to go by, the headline
  holds back "All safe", and doesn't say why.
- The headline goes by time left and the Lows, and not by the record. So it can say "All safe" once a block
  that was under its limit has warmed up.
- After the cooling ends, a row can say "safe" with no Low, or just after its fan has stopped. "All safe"
  still needs every Low, and waits the 30 minutes. A fan that's on and off in one minute hasn't run.
- A running fan is questioned if its pole is 0.5° colder than the buds, and may stop once the cooling
  is over and the buds are above the margin. Neither is said of an estimated block.
- Minutes below a threshold are measured, never estimated, and a minute at the threshold isn't below it.
  A stuck sensor's readings count in them, and in the lowest, as they stand.
- Minutes in the dark with a silent or faulty bud sensor are recorded beside them, each once. So are those
  from a bud sensor's first reading of a number that it goes on to hold for `stuck_after_minutes`, until it
  logs another. The 2 °C test adds none, and a minute isn't counted for a sensor that's just been read by hand.
- The alarm also rings for a questioned fan, for a threatened block whose fan's pole is dead, and for a
  block with no working bud sensor in the dark. It rings too while I'm on the way to a fan that isn't one
  to start, beside any other alert for that block. A silenced alert rings again if it passes and returns,
  or if the board is restarted.
- An entry that can't be saved still counts, and is retried. If it's unsaved at the end, it's printed,
  and the exit code is 1. So it is for a report that couldn't read one of the logs.
