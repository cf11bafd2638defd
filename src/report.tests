import ./fixtures/nights { by_hand, clock, fan_switch, history_of, reading }
import ./fixtures/sites { small_site }

test "each night with a reading is reported, however far apart they are" {
  history = history_of([
    reading("h1", clock("01:00"), -2.5),
    reading("h2", clock("01:00"), -2.2),
    fan_switch("Hollow", clock("01:05"), true),
    reading("r1", clock("01:00") - 300 * 1440, 5.0),
  ])

  lines = cold_record(small_site(), history, clock("01:10")).lines()
  expect lines.size == 11 and lines[5].starts_with("2026-06-14,Far,Ridge,-1.0,0,5.0,")
  expect lines[6..] == [
    "2027-04-10,Home,Hollow,0.0,10,-2.5,382,5",
    "2027-04-10,Home,Hollow,-2.0,10,-2.5,382,5",
    "2027-04-10,Home,Hollow,-4.0,0,-2.5,382,5",
    "2027-04-10,Home,Bench,-2.0,0,,392,0",
    "2027-04-10,Far,Ridge,-1.0,0,,392,0",
  ]
}

expect cold_record(small_site(), history_of([]), 0).lines().size == 1

test "a night with only a reading by hand is reported, and a fan left on stops at noon" {
  history =
    history_of([by_hand("r1", clock("01:00"), -1.5), fan_switch("Ridge", clock("11:00"), true)])

  lines = cold_record(small_site(), history, clock("01:00") + 3 * 1440).lines()
  expect lines.size == 6 and lines[5] == "2027-04-10,Far,Ridge,-1.0,16,-1.5,658,60"
}
