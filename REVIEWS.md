# Reviews

## 2027-01-09, at 72026fe

I ran the built program on a terminal, and with `--report`. Unless a case says otherwise, the site is in °C with
the defaults, at the equator, with sunset at about 18:10. It's 01:00, and I'm at base. Block A tolerates -2.2, has
the bud sensor a1 and a pole that's 4° warmer, and its fan is 25 minutes away. B, if there is one, is like it.

These were right: the three idle headlines, with a dead pole, after the cooling, and 29 and 30 minutes after a
fan; a log copied, linked, cut short, or removed and put back while the board ran; the report written into logs/;
a restart on a trip; CR-only files, a byte order mark, the years 0 and 9999, and names with commas and quotes; keys
in both dialogs, and the bell behind them; screens from 1×1 up, without a panic; and keys with 100 fans and half
of the bud sensors dead (0.2 s at most).

### Bugs, worst first

**1. A warmer reading by hand, of a sensor that works, turns a frost into "All safe".**
- Input: a1 logs every 15 minutes. It falls 0.2° an hour from 3.2 at 18:30 to 2.2 at 23:30, and then the sky
  clears, and it falls 0.8° an hour to 1.0 at 01:00. The board says "Leave by 03:45", with a Low of -2.6. I press
  `r`, and enter 2.2 for a1.
- Right: nothing changes. NOTES.md says of a reading by hand, "If the sensor works, the colder counts."
- Seen: Buds stays at 1.0, but the Low becomes -1.0, the fan leaves the round, and the headline is "All safe. The
  closest is A, with a low 1.2° above its limit." A restart shows the same. Entering 2.0 instead moves the time to
  leave to 05:46. With readings every 5 minutes, entering 3.5 gives "All safe".

**2. Once a stuck sensor works again, the numbers that it logged while stuck make its block safe.**
- Input: every 5 minutes from 18:15, the buds in A are at 11.1 - 0.5 × √(minutes since 18:11), which is 1.0 at
  01:00. B's are 3° warmer. But a1 logs 0.0 through 00:45, and the truth from 00:50.
- Right: A isn't safe, and its fan is to start. By rule 7, a sensor that the board finds stuck never makes a block
  safe, and the report itself counts those hours as dead (400 minutes). With faults in place of the 0.0s, or with
  the truth all night, the board says "Leave by 03:47", with a Low of -2.5.
- Seen: "All safe. The closest is A, with a low 1.5° above its limit." It's still "All safe" if a1 has worked
  again for 45, 70 or 85 minutes. With no B, and 45 minutes, it's "falling 0.0°C in 1h", and A's Low is 1.0.

**3. The board takes four minutes to start if the logs' names don't sort by date.**
- Input: 20 blocks with three sensors each, which log every minute for 60 days (129 MB). The first 30 days are in
  march.csv, and the rest in april.csv.
- Right: seconds. With the same two files named 1.csv and 2.csv, the report takes 3.7 s.
- Seen: the same report after 260 s, and the first screen after 251 s. Correcting a mistake in logs/board.csv, as
  README.md says to, then froze the running board: a key took 138 s to answer.

**4. It's as slow if each block's logger also writes its fan's state.**
- Input: 40 blocks with a file each, and three sensors each that log every 5 minutes for 45 days. Each file also
  has `time,block,off` for each of those times (52 MB in all).
- Right: seconds. Without the `off` lines, the report takes 1.2 s.
- Seen: the same report after 229 s.

### Gaps that could hurt, for the owner to decide

README.md or NOTES.md allows each of these, and I saw each happen.
- **"All safe" on a stuck sensor.** A site's only bud sensor had logged 6.0 for 25 hours. The count starts again at
  sunset, so at 20:01 it was "All safe", with a low 8.2° above the limit. So it was at 01:00 for one that had logged
  5.0 as long, but for one 5.1 at 23:20. Should "All safe" wait for a sensor that has been seen to move?
- **"All safe" on one wild reading.** On the true night of bug 2, with only A and readings every 15 minutes, one
  25.0 at 00:45 gave "All safe", with a Low of -0.9 and not -2.5. Should the fit leave out such a reading?
- **Sent to a fan on warmth that isn't there.** A pole stuck at 0.8 for 110 minutes gave "+1.8" and GO NOW. So did
  estimated buds, with the pole 0.6° colder than the block's one working sensor. A sensor stuck at 0.0 since dusk
  was estimated at -9.0 while its buds were at 1.0, which gave GO NOW and "+14.0" in place of +4.0.
- **A hand-edited logs/board.csv with no last line ending.** Its last line, "A,off", was left out. The board said
  "fan running" for a block that would reach its limit, sent nobody and gave no warning. Should it warn?
- **A wrong clock.** A logger that was two hours ahead, and had stopped two hours ago, passed for working.
- **The night that the clocks go back.** With local times, the repeated hour is lost: 251 minutes below the limit
  were reported as 202.
