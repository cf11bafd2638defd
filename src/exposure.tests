import ./fixtures { april_night, clock, history_of, reading, small_site }
import ./history { Entry }

// The Hollow has the sensors h1 and h2, and the thresholds 0, -2 and -4.
fn hollow_after(entries: [Entry], now: Minute) -> Exposure {
  Exposure.of(history_of(entries), small_site().blocks()[0], april_night(), now, 15)
}

fn Exposure.minutes(self) -> List<Int> { @tallies.map(tally => tally.minutes) }

test "overlapping sensors count a minute once" {
  entries = [
    reading("h1", clock("01:00"), -2.5),
    reading("h1", clock("01:10"), 1.0),
    reading("h2", clock("01:05"), -4.5),
    reading("h2", clock("01:12"), -1.0),
    reading("h2", clock("01:20"), 1.0),
  ]

  exposure = hollow_after(entries, clock("02:00"))
  expect exposure.tallies.map(tally => "{tally.threshold}") == ["0.0", "-2.0", "-4.0"]
  expect exposure.minutes() == [20, 12, 7] and exposure.lowest == -4.5
}

test "a minute at the threshold isn't below it" {
  expect hollow_after([reading("h1", clock("01:00"), -2.0)], clock("01:05")).minutes() == [5, 0, 0]
}

test "the pole's cold isn't the buds'" {
  expect hollow_after([reading("hp", clock("01:00"), -9.0)], clock("01:05")).minutes() == [0, 0, 0]
}

test "a dead sensor's last reading stops counting, and the gap is recorded" {
  sunset = april_night().sunset
  exposure = hollow_after([reading("h1", sunset, -3.0), reading("h2", sunset, 1.0)], sunset + 60)
  expect exposure.minutes() == [16, 16, 0] and exposure.blind_minutes == 44
}

test "other nights aren't counted" {
  entries = [reading("h1", clock("01:00") - 1440, -9.0), reading("h1", clock("01:00") + 1440, -9.0)]
  exposure = hollow_after(entries, clock("01:00") + 2000)
  expect exposure.minutes() == [0, 0, 0] and exposure.lowest is none
}

test "a threshold that's given twice is totaled once" {
  block = Block { ..small_site().blocks()[0], also_count: [-2.0, 0.0, 0.0] }
  expect thresholds(block) == [0.0, -2.0]
}

test "a second sensor that agrees adds nothing" (drawn: List<(u8, Temperature?)>) {
  start = clock("01:00")
  first = drawn.map(((offset, value)) => reading("h1", start + Int(offset), value))
  second = drawn.map(((offset, value)) => reading("h2", start + Int(offset), value))
  expect hollow_after(first + second, start + 300).tallies
    == hollow_after(first, start + 300).tallies
}

test "one dead sensor of two is a gap in the record" {
  sunset = april_night().sunset
  working = fixtures.clear_night("h1", 5.0, 0.0, sunset + 60)
  expect hollow_after(working + [reading("h2", sunset, 1.0)], sunset + 60).blind_minutes == 44
}
