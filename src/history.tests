import ./fixtures/nights { by_hand, history_of, reading }

test "each sensor has its own readings" {
  history = history_of([reading("h1", 100, 1.0), reading("h2", 100, 2.0)])
  expect history.measured("h2", 110, 15) == 2.0
  expect history.measured("b1", 110, 15) is none
}

test "a reading by hand outlasts the faults that a broken sensor keeps sending" {
  entered = by_hand("hp", 101, 2.0)
  history = history_of([reading("hp", 100, none), entered, reading("hp", 105, none)])
  expect history.measured("hp", 116, 15) == 2.0 and history.measured("hp", 117, 15) is none
  expect history.logged_readings("hp", 0, 200).map(kept => kept.minute) == [100, 105]
}
