import ./fixtures/nights { clock, fan_switch, history_of, northern_night }
import ./fixtures/sites { site_json }

test "a fan stirs each of its block's sensors, even one that another block shares" {
  site = Site.parse(site_json.replace(`["b1"]`, `["b1", "h2"]`))
  run = [fan_switch("Hollow", clock("01:00"), true), fan_switch("Hollow", clock("02:00"), false)]
  stirring = Stirring.of(site, history_of(run), northern_night(), clock("03:00"))
  for sensor in ["h1", "h2"] {
    covered = ["00:59", "01:00", "02:29", "02:30"].map(time => stirring.covers(sensor, clock(time)))
    expect covered == [false, true, true, false]
  }

  expect not stirring.covers("b1", clock("01:30"))
}
