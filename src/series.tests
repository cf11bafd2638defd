fn series_of(readings: [(Minute, Temperature?)]) -> Series {
  var series = Series.new()
  for (minute, temperature) in readings { series.add(Reading { minute, temperature }) }
  series
}

test "a reading stands until the next, or until the sensor has been silent too long" {
  series = series_of([(100, 2.0), (105, 1.5)])
  expect series.at(99, 15) is none
  expect series.at(104, 15) == 2.0
  expect series.at(120, 15) == 1.5
  expect series.at(121, 15) is none
}

test "a fault kills a sensor at once, and a reading revives it" {
  series = series_of([(100, 2.0), (101, none), (110, 1.0)])
  expect series.at(101, 15) is none and series.at(110, 15) == 1.0
}

test "the coldest reading of a minute is kept" {
  expect series_of([(7, none), (7, 2.0), (7, 1.0), (7, 3.0), (7, none)]).at(7, 0) == 1.0
}

test "a span includes both its ends" {
  series = series_of([(1, 0.0), (2, 0.0), (3, 0.0), (4, 0.0)])
  expect series.between(2, 3).map(reading => reading.minute) == [2, 3]
  expect series.between(4, 1).is_empty()
}

type Soon = Int where 0 <= it <= 5

test "neither order nor repeats change a series" (drawn: List<(Soon, Temperature?)>) {
  readings: List<(Minute, Temperature?)> = drawn.map(((minute, value)) => (Int(minute), value))
  expect series_of(readings.reversed() + readings) == series_of(readings)
}

test "nor does adding many at once" (drawn: [List<(Soon, Temperature?)>; 2]) {
  var together = Series.new(), singly = Series.new()
  for part in drawn {
    readings = part.map(((minute, temperature)) => Reading { minute, temperature })
    for reading in readings { singly.add(reading) }
    together.add_all(readings)
    expect together == singly
  }
}
