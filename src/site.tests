import ./fixtures/sites { site_json, small_site }

// Returns why the small site is refused once `from` is replaced with `to`.
fn refusal(from: Str, to: Str) -> Text {
  _ = Site.parse(site_json.replace(from, to)) catch e { return e.reason }
  "accepted"
}

test "the rules default to the unit's" {
  expect small_site().rules
    == Rules { min_inversion: 1.5, margin: 1.0, dead_after: 15, stuck_after: 120 }
  fahrenheit = Site.parse(site_json.replace(`"C"`, `"F"`))
  expect fahrenheit.rules
    == Rules { min_inversion: 2.7, margin: 1.8, dead_after: 15, stuck_after: 120 }
}

test "the adviser can set the rules" {
  rules =
    `"C", "min_inversion": 3, "margin": 0.5, "dead_after_minutes": 40, "stuck_after_minutes": 90`
  site = Site.parse(site_json.replace(`"C"`, rules))
  expect site.rules == Rules { min_inversion: 3.0, margin: 0.5, dead_after: 40, stuck_after: 90 }
}

test "a sensor may hold one number for half an hour to a day" {
  for (minutes, is_allowed) in [(29, false), (30, true), (1440, true), (1441, false)] {
    reason = refusal(`"C"`, "\"C\", \"stuck_after_minutes\": {minutes}")
    expect reason.contains(if is_allowed { "accepted" } else { "must be from 30 to 1440" })
  }
}

test "a name means one thing" {
  expect refusal("Bench", "Ridge") == "two blocks are called Ridge"
  expect refusal("Far", "Home") == "two orchards are called Home"
  expect refusal(`"hp"`, `"r1"`) == "the sensor r1 is both on a pole and at bud height"
}

test "a mistake is reported with its place" {
  expect refusal(`"pole"`, `"poll"`).contains("poll")
  expect refusal(`["b1"]`, "[]").contains("blocks[1].sensors")
  expect refusal(`"Bench"`, `" Bench"`).contains("blocks[1].name")
  expect refusal("45", "70").contains("must be from -65 to 65")
  expect refusal(`"C"`, `"C", "min_inversion": 0`).contains("must be above 0")
}

expect Site.parse(
  `{"unit": "C", "latitude": 0, "longitude": 0, "orchards": []}`
) fails InvalidSite { reason: "there are no blocks" }

fn refusal_of_roads(roads: [(Str, Str, Int)]) -> Text {
  objects = roads.map(((from, to, minutes)) => {
    "\{\"from\": \"{from}\", \"to\": \"{to}\", \"minutes\": {minutes}}"
  })

  refusal(`"C"`, "\"C\", \"roads\": [{objects.join(", ")}]")
}

test "a road joins two different orchards, once" {
  expect refusal_of_roads([("Home", "Nowhere", 8)])
    == "the road from Home to Nowhere names an unknown orchard, Nowhere"
  expect refusal_of_roads([("Hollow", "Far", 8)]).ends_with("an unknown orchard, Hollow")
  expect refusal_of_roads([("Home", "Home", 8)]).ends_with("joins an orchard to itself")
  for again in [("Home", "Far", 8), ("Far", "Home", 9)] {
    expect refusal_of_roads([("Home", "Far", 8), again]).ends_with("is given twice")
  }
}

test "a road takes from no time to a day" {
  for (minutes, is_allowed) in [(-1, false), (0, true), (1440, true), (1441, false)] {
    reason = refusal_of_roads([("Home", "Far", minutes)])
    expect reason.contains(if is_allowed { "accepted" } else { "roads[0].minutes" })
  }
}

type Distance = Int where 0 <= it <= 30

const gate_pairs = [(1, 2), (3, 1), (1, 4), (2, 3), (4, 2), (3, 4)]

// Tries every way on from `at` that passes no gate twice. `direct` has each pair one way round.
fn quickest_by_trial(direct: Map<(Int, Int), Int>, at: Int, to: Int, passed: [Int]) -> Int? {
  if at == to { return 0 }
  [0, 1, 2, 3, 4]
    .filter(next => not passed.has(next))
    .filter_map(next => {
      minutes = try (direct.get((at, next)) else direct.get((next, at)))
      minutes + try quickest_by_trial(direct, next, to, passed + [at])
    })
    .min()
}

test "every drive takes the quickest chain" (from_base: [Distance; 4], across: [Distance?; 6]) {
  var direct = Map<(Int, Int), Int>(), orchards = List<Orchard>(), roads = List<Road>()
  for i, drive_minutes in from_base {
    direct[(0, i + 1)] = drive_minutes
    orchards.push(Orchard { name: "O{i + 1}", drive_minutes, blocks: [] })
  }

  for i, (from, to) in gate_pairs {
    minutes = across[i] else continue
    direct[(from, to)] = minutes
    roads.push(Road { from: "O{from}", to: "O{to}", minutes })
  }

  found = Drives.of(5, links(orchards, roads))
  for from in 0..5 {
    for to in 0..5 {
      expect found.between(from, to) == quickest_by_trial(direct, from, to, [])
    }
  }
}
