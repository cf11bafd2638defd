# Reviews

## 2027-01-09, at 72026fe

I ran the built program on a terminal, and with `--report`. Unless a case says otherwise, the site is in °C with
the defaults, at the equator, with sunset at about 18:10. It's 01:00, and I'm at base. Block A tolerates -2.2, has
the bud sensor a1 and a pole that's 4° warmer, and its fan is 25 minutes away. B, if there is one, is like it.

These were right: the three idle headlines, with a dead pole, after the cooling, and 29 and 30 minutes after a
fan; a log copied, linked, cut short, or removed and put back while the board ran; the report written into logs/;
a restart on a trip; CR-only files, a byte order mark, the years 0 and 9999, and names with commas and quotes; keys
in both dialogs, and the bell behind them; screens from 1×1 up, without a panic; and keys with 100 fans and half
of the bud sensors dead (0.2 s at most).

### Bugs, worst first

**1. A warmer reading by hand, of a sensor that works, turns a frost into "All safe".**
- Input: a1 logs every 15 minutes. It falls 0.2° an hour from 3.2 at 18:30 to 2.2 at 23:30, and then the sky
  clears, and it falls 0.8° an hour to 1.0 at 01:00. The board says "Leave by 03:45", with a Low of -2.6. I press
  `r`, and enter 2.2 for a1.
- Right: nothing changes. NOTES.md says of a reading by hand, "If the sensor works, the colder counts."
- Seen: Buds stays at 1.0, but the Low becomes -1.0, the fan leaves the round, and the headline is "All safe. The
  closest is A, with a low 1.2° above its limit." A restart shows the same. Entering 2.0 instead moves the time to
  leave to 05:46. With readings every 5 minutes, entering 3.5 gives "All safe".

**2. Once a stuck sensor works again, the numbers that it logged while stuck make its block safe.**
- Input: every 5 minutes from 18:15, the buds in A are at 11.1 - 0.5 × √(minutes since 18:11), which is 1.0 at
  01:00. B's are 3° warmer. But a1 logs 0.0 through 00:45, and the truth from 00:50.
- Right: A isn't safe, and its fan is to start. By rule 7, a sensor that the board finds stuck never makes a block
  safe, and the report itself counts those hours as dead (400 minutes). With faults in place of the 0.0s, or with
  the truth all night, the board says "Leave by 03:47", with a Low of -2.5.
- Seen: "All safe. The closest is A, with a low 1.5° above its limit." It's still "All safe" if a1 has worked
  again for 45, 70 or 85 minutes. With no B, and 45 minutes, it's "falling 0.0°C in 1h", and A's Low is 1.0.

**3. The board takes four minutes to start if the logs' names don't sort by date.**
- Input: 20 blocks with three sensors each, which log every minute for 60 days (129 MB). The first 30 days are in
  march.csv, and the rest in april.csv.
- Right: seconds. With the same two files named 1.csv and 2.csv, the report takes 3.7 s.
- Seen: the same report after 260 s, and the first screen after 251 s. Correcting a mistake in logs/board.csv, as
  README.md says to, then froze the running board: a key took 138 s to answer.

**4. It's as slow if each block's logger also writes its fan's state.**
- Input: 40 blocks with a file each, and three sensors each that log every 5 minutes for 45 days. Each file also
  has `time,block,off` for each of those times (52 MB in all).
- Right: seconds. Without the `off` lines, the report takes 1.2 s.
- Seen: the same report after 229 s.

### Gaps that could hurt, for the owner to decide

README.md or NOTES.md allows each of these, and I saw each happen.
- **"All safe" on a stuck sensor.** A site's only bud sensor had logged 6.0 for 25 hours. The count starts again at
  sunset, so at 20:01 it was "All safe", with a low 8.2° above the limit. So it was at 01:00 for one that had logged
  5.0 as long, but for one 5.1 at 23:20. Should "All safe" wait for a sensor that has been seen to move?
- **"All safe" on one wild reading.** On the true night of bug 2, with only A and readings every 15 minutes, one
  25.0 at 00:45 gave "All safe", with a Low of -0.9 and not -2.5. Should the fit leave out such a reading?
- **Sent to a fan on warmth that isn't there.** A pole stuck at 0.8 for 110 minutes gave "+1.8" and GO NOW. So did
  estimated buds, with the pole 0.6° colder than the block's one working sensor. A sensor stuck at 0.0 since dusk
  was estimated at -9.0 while its buds were at 1.0, which gave GO NOW and "+14.0" in place of +4.0.
- **A hand-edited logs/board.csv with no last line ending.** Its last line, "A,off", was left out. The board said
  "fan running" for a block that would reach its limit, sent nobody and gave no warning. Should it warn?
- **A wrong clock.** A logger that was two hours ahead, and had stopped two hours ago, passed for working.
- **The night that the clocks go back.** With local times, the repeated hour is lost: 251 minutes below the limit
  were reported as 202.

## 2027-01-09, second review, at c39f6c1

The code hasn't changed since the review above, so its bugs aren't repeated here, and the site is the same. I ran
the built program, mostly on what happens to an estimate as the night goes on. Sensors log every 5 minutes, and
"t" is the minutes since 18:11.

These were right: keys sent in one burst, a paste, and a click; SIGTERM, SIGHUP, SIGINT, and stopping and
continuing; a dozen forms of time and 17 of number; a file name that isn't UTF-8; latitudes of ±65, longitudes of
±180, and margins of 0 and 100; wide characters in names; and keys with 40 fans whose states are logged each minute
in one file (93 MB, about 0.25 s). A pipe or a folder named .csv, and a logs/ that links out of the site's folder,
are refused with a warning.

### Bugs, worst first

**1. An hour after a sensor dies, its block warms up on the board, and the fan is put off or dropped.**
- Input: A has two bud sensors. a1, in the hollow, is at 11.1 - 0.52 × √t, and falls silent after 23:00. a2 is at
  11.1 - 0.3 × √t. The pole is 5° above a1. At 23:00 the board says "Leave by 03:03", with a Low of -3.1.
- Right: about the same, all night. NOTES.md says that a dead sensor is estimated as the colder of what the others
  suggest and "where it was heading when it last changed". The buds do keep to that heading, so by rules 1 and 5
  I'm sent in time.
- Seen: at 23:55 it's "Leave by 03:01", with a Low of -3.0. At 00:05 it's "Leave by 04:41", with a Low of -1.8 and
  no limit to be reached. At 05:00, with the buds really at -2.1, it shows -0.6 and "Leave by 06:01". The alarm
  isn't ringing. At 06:00, with them at -2.7, it says GO NOW, with no word of being late. If a1 sticks at 23:00
  instead, the board is the same from 02:00 on.
- The fan can be dropped altogether. Take the night of the first review's bug 1, with a1 silent after 01:00, and an
  a2 that falls 0.2° an hour from 4.2 at 18:30. At 02:00 it's "Leave by 03:47", with a Low of -2.6. At 02:05 the
  buds jump from 0.3 to 0.8, the Low is 0.2, and it's "No fan to start for now.", with no alarm. So it is at 06:00,
  with the buds really at -3.0.

**2. Starting one block's fan takes another's off the round, if that one is estimated.**
- Input: there are just A and B, and both are at 11.1 - 0.5 × √t, last night and tonight. B's one bud sensor has
  been silent since 06:00 yesterday, and its pole works. At 03:00 both are to reach their limit at 05:53, and the
  board says to leave by 03:37 for A, and by 04:02 for B. I silence "B has no working bud sensor", start A's fan,
  and press `f`.
- Right: B is still to start, by about 04:12. Nothing new is known of B, and a fan in A doesn't warm it. By rules 1
  and 5, following the round reaches every machine.
- Seen: at once, "No fan to start, but A reaches its limit at 05:53." B's row is "NO DATA", and no alarm rings.
- If B's sensor died tonight, its block warms up instead. On the night of the first review's bug 1, with B's sensor
  silent after 22:00, `f` on A at 03:00 turns B from -0.6 and "leave by 05:18" to 1.0 and "keep watch". At 05:55,
  with B really at -2.9, it shows 0.4 and "No fan to start for now."

### Gaps that could hurt, for the owner to decide

I saw each of these happen. The documents allow them, or don't say.
- **"All safe" for a sensor that has no fit of its own last 90 minutes.** It's then projected by the whole night's
  fit alone. On the night of the first review's bug 1, where the buds fall below -3, it was "All safe" at 01:00
  after the logger had been out from 23:30 to 00:35; at 02:00 with a logger that writes hourly (`dead_after_minutes`
  of 70); and at 02:30, after a fan had run from 01:01 to 02:00. Should "safe" wait for a sensor's own fit?
- **An estimate can lean warm, though NOTES.md says that it leans cold.** With the two sensors of bug 1, seven
  identical nights learned, and a1 dead all tonight, the estimate at 05:00 was -0.9 for a true -2.1. The time to
  leave was 05:19, after the limit. Should a hollow be taken to deepen through the night?
- **A hollow's sensor that sticks gives "All safe" within the hour.** In bug 1, with a1 stuck from 23:00, "Leave by
  03:03" had become "All safe" by 23:55. README.md allows two hours of that, which is time enough to go to bed.
- **A fan that stalls in the minute that I start it passes for running.** Its logger's "on" and "off" both lose to
  my `f`. Forty minutes later it was "fan running", for a block that would reach its limit.
- **A log that's rotated to home.csv.1 is forgotten, with no warning.** At 01:00, "Leave by 03:47" became "no fit
  yet" and "No fan to start for now." Logs in a subfolder of logs/ are passed over as quietly.
- **The report leaves out a night when every logger was down,** with no warning and exit code 0. A fan's 340 minutes
  went with it. Should a night that has a fan run, or lies between two others, get rows of dead minutes?
- **Changing `tolerates` rewrites earlier nights.** Buds grow more tender through the spring. After a change from
  -6.0 to -2.2, a night that had 0 minutes below the limit was reported with 171.
