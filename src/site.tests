import ./fixtures { site_json, small_site }

// Returns why the small site is refused once `from` is replaced with `to`.
fn refusal(from: Str, to: Str) -> Text {
  _ = Site.parse(site_json.replace(from, to)) catch e { return e.reason }
  "accepted"
}

test "the rules default to the unit's" {
  expect small_site().rules
    == Rules { min_inversion: 1.5, margin: 1.0, dead_after: 15, stuck_after: 120 }
  fahrenheit = Site.parse(site_json.replace(`"C"`, `"F"`))
  expect fahrenheit.rules
    == Rules { min_inversion: 2.7, margin: 1.8, dead_after: 15, stuck_after: 120 }
}

test "the adviser can set the rules" {
  rules =
    `"C", "min_inversion": 3, "margin": 0.5, "dead_after_minutes": 40, "stuck_after_minutes": 90`
  site = Site.parse(site_json.replace(`"C"`, rules))
  expect site.rules == Rules { min_inversion: 3.0, margin: 0.5, dead_after: 40, stuck_after: 90 }
}

test "a sensor may hold one number for half an hour to a day" {
  for (minutes, is_allowed) in [(29, false), (30, true), (1440, true), (1441, false)] {
    reason = refusal(`"C"`, "\"C\", \"stuck_after_minutes\": {minutes}")
    expect reason.contains(if is_allowed { "accepted" } else { "must be from 30 to 1440" })
  }
}

test "a name means one thing" {
  expect refusal("Bench", "Ridge") == "two blocks are called Ridge"
  expect refusal("Far", "Home") == "two orchards are called Home"
  expect refusal(`"hp"`, `"r1"`) == "the sensor r1 is both on a pole and at bud height"
}

test "a mistake is reported with its place" {
  expect refusal(`"pole"`, `"poll"`).contains("poll")
  expect refusal(`["b1"]`, "[]").contains("blocks[1].sensors")
  expect refusal(`"Bench"`, `" Bench"`).contains("blocks[1].name")
  expect refusal("45", "70").contains("must be from -65 to 65")
  expect refusal(`"C"`, `"C", "min_inversion": 0`).contains("must be above 0")
}

expect Site.parse(
  `{"unit": "C", "latitude": 0, "longitude": 0, "orchards": []}`
) fails InvalidSite { reason: "there are no blocks" }
