import ./entry { Entry }
import ./fixtures/nights { by_hand, clear_night, clock, history_of, northern_night, reading }
import ./fixtures/sites { small_site }

// The Hollow has the sensors h1 and h2, and the thresholds 0, -2 and -4.
fn hollow_after(entries: [Entry], now: Minute) -> Exposure {
  Exposure.of(
    history_of(entries),
    small_site().blocks()[0],
    northern_night(),
    now,
    small_site().rules,
  )
}

fn Exposure.minutes(self) -> List<Int> { @tallies.map(tally => tally.minutes) }

test "overlapping sensors count a minute once" {
  entries = [
    reading("h1", clock("01:00"), -2.5),
    reading("h1", clock("01:10"), 1.0),
    reading("h2", clock("01:05"), -4.5),
    reading("h2", clock("01:12"), -1.0),
    reading("h2", clock("01:20"), 1.0),
  ]

  exposure = hollow_after(entries, clock("02:00"))
  expect exposure.tallies.map(tally => "{tally.threshold}") == ["0.0", "-2.0", "-4.0"]
  expect exposure.minutes() == [20, 12, 7] and exposure.lowest == -4.5
}

test "a minute at the threshold isn't below it" {
  expect hollow_after([reading("h1", clock("01:00"), -2.0)], clock("01:05")).minutes() == [5, 0, 0]
}

test "the pole's cold isn't the buds'" {
  expect hollow_after([reading("hp", clock("01:00"), -9.0)], clock("01:05")).minutes() == [0, 0, 0]
}

test "a dead sensor's last reading stops counting, and the gap is recorded" {
  sunset = northern_night().sunset
  exposure = hollow_after([reading("h1", sunset, -3.0), reading("h2", sunset, 1.0)], sunset + 60)
  expect exposure.minutes() == [16, 16, 0] and exposure.blind_minutes == 44
}

test "other nights aren't counted" {
  entries = [reading("h1", clock("01:00") - 1440, -9.0), reading("h1", clock("01:00") + 1440, -9.0)]
  exposure = hollow_after(entries, clock("01:00") + 2000)
  expect exposure.minutes() == [0, 0, 0] and exposure.lowest is none
}

test "a threshold that's given twice is totaled once" {
  block = Block { ..small_site().blocks()[0], also_count: [-2.0, 0.0, 0.0] }
  expect thresholds(block) == [0.0, -2.0]
}

test "a second sensor that agrees adds nothing" (drawn: List<(u8, Temperature?)>) {
  start = clock("01:00")
  first = drawn.map(((offset, value)) => reading("h1", start + Int(offset), value))
  second = drawn.map(((offset, value)) => reading("h2", start + Int(offset), value))
  expect hollow_after(first + second, start + 300).tallies
    == hollow_after(first, start + 300).tallies
}

test "one dead sensor of two is a gap in the record" {
  sunset = northern_night().sunset
  working = clear_night("h1", 5.0, 0.0, sunset + 60)
  expect hollow_after(working + [reading("h2", sunset, 1.0)], sunset + 60).blind_minutes == 44
}

// A stretch of one sensor's log. With two numbers to choose from, neighbors often join up.
type Said = cold | mild | fault | nothing | by_hand
type Length = Int where 1 <= it <= 30
data Stretch { said: Said, readings: Length }
type Stretches = List<Stretch> where it.size <= 8

fn entries_of(sensor: Str, stretches: [Stretch], start: Minute) -> List<Entry> {
  var entries = List<Entry>(), minute = start
  for stretch in stretches {
    if stretch.said is :by_hand {
      entries.push(by_hand(sensor, minute - stretch.readings, 1.0))
      continue
    }

    for _ in 0..stretch.readings {
      match stretch.said {
        :cold => entries.push(reading(sensor, minute, -3.0))
        :mild => entries.push(reading(sensor, minute, 1.0))
        :fault => entries.push(reading(sensor, minute, none))
        :nothing | :by_hand => {}
      }

      minute += 5
    }
  }

  entries
}

// The rule, for one minute: the number that the sensor had last logged then is one of a run that
// spans two hours.
fn was_stuck(history: History, sensor: Str, minute: Minute, now: Minute) -> Bool {
  night = northern_night()
  numbers = history.logged_readings(sensor, night.sunset, min(now, night.end() - 1))
    .filter(logged => logged.temperature is not none)
  var first = numbers.find_last_where(logged => logged.minute <= minute) else return false
  var last = first
  while numbers.get(first - 1)?.temperature == numbers[first].temperature { first -= 1 }
  while numbers.get(last + 1)?.temperature == numbers[last].temperature { last += 1 }
  numbers[last].minute - numbers[first].minute >= 120
}

type Offset = Int where -100 <= it <= 660
type Later = Int where 0 <= it <= 1200

test "each dark minute in which a sensor is silent, faulty or stuck is on record once" (
  h1: Stretches,
  h2: Stretches?,
  offset: Offset,
  later: Later,
) {
  night = northern_night()
  (start, now) = (night.sunset + offset, night.sunset + offset + later)
  entries = entries_of("h1", h1, start)
    + if h2 is some(stretches) {
      entries_of("h2", stretches, start)
    } else {
      clear_night("h2", 9.0, 0.4, now)
    }

  history = history_of(entries)
  var expected = 0
  for minute in night.sunset..min(now, night.coldest()) {
    is_blind = ["h1", "h2"].any(sensor => {
      history.read_by_hand(sensor, minute, 15) is none
        and (history.measured(sensor, minute, 15) is none
          or was_stuck(history, sensor, minute, now))
    })

    if is_blind { expected += 1 }
  }

  expect hollow_after(entries, now).blind_minutes == expected
}
