// Works out where one block stands now, and where it's heading.
import ./advice { Advice, Facts, Fan, advise }
import ./fans { fan_runs, is_switched_on }
import ./history { History }
import ./missed_cooling { has_ignored_cooling, stuck_fall }
import ./site { Block, Site }
import ./spot { Spot }
import ./survey { Survey }
import ./trust { air_above, believed, is_discredited, known }
import ./units { Degrees, Minute }
import ./weather { Weather }

pub data Outlook {
  block: Block,
  spots: List<Spot>,
  facts: Facts,
  // When the buds will be down to what they tolerate, or none if that isn't foreseen.
  limit_at: Minute?,
  advice: Advice,
}

pub fn Outlook.of(site: Site, history: History, survey: Survey, block: Block) -> Outlook {
  spec weather = survey.weather
  claim result.block == block
  claim result.keeps_fan_rule(site, history, weather)
  claim result.keeps_dead_sensor_rule(site, history, weather)
  claim result.is_honest(site, history, weather)

  // A fan only counts as running, and so is only left off the round, if it was switched on tonight.
  claim (result.facts.fan is :running)
    == (block.minutes_to_fan is not none
      and is_switched_on(history, block.name, weather.night, weather.now))

  // Each bud sensor has its spot, and the buds are as cold as the coldest.
  claim result.spots.size == block.sensors.size
  claim every i, spot in result.spots { spot.is_spot_of(site, history, weather, block.sensors[i]) }
  claim result.facts.buds is none or result.spots.any(spot => spot.temperature == result.facts.buds)
  claim every spot in result.spots {
    if spot.temperature is some(taken) { result.facts.buds is some(buds) and buds <= taken }
  }

  claim is_first_down_to(result.limit_at, result.spots, block.tolerates, weather.now)
  claim is_first_down_to(
    result.facts.due,
    result.spots,
    block.tolerates + site.rules.margin,
    weather.now,
  )

  // No block runs out of time without being due first, or while it's called safe.
  claim if result.limit_at is some(limit) {
    result.facts.due is some(due) and weather.now <= due <= limit and result.advice is not :safe
  }

  // Until the cooling is over, "safe" takes a fit that doesn't rest on distrusted sensors, and air
  // that no fan has stirred.
  claim if result.advice is :safe and weather.now < weather.night.coldest() {
    weather.cooling.overall is not none
      and not weather.cooling.rests_on_distrusted
      and every sensor in block.sensors { not weather.stirring.covers(sensor, weather.now) }
  }

  // Whatever its fan has done, a block is never let go on a number that the cooling hasn't moved.
  claim if result.advice is :safe | :can_stop {
    every sensor in block.sensors {
      history.read_by_hand(sensor, weather.now, site.rules.dead_after) is not none
        or not has_ignored_cooling(history, weather, sensor, stuck_fall(site.unit))
    }
  }

  // Nor on a discredited sensor of either kind, and such a pole never supplies the air above.
  claim if result.advice is :safe | :can_stop {
    every sensor in block.sensors {
      history.read_by_hand(sensor, weather.now, site.rules.dead_after) is not none
        or not is_discredited(site, history, weather, sensor)
    }
  }

  claim if block.pole is some(pole) and is_discredited(site, history, weather, pole) {
    result.facts.above == history.read_by_hand(pole, weather.now, site.rules.dead_after)
      and (result.facts.above is not none or result.advice is not :safe | :can_stop)
  }

  (now, night, cooling) = (survey.weather.now, survey.weather.night, survey.weather.cooling)
  spots = block.sensors.map(sensor => Spot.of(site, history, survey, sensor))
  above = if block.pole is some(pole) {
    air_above(site, history, survey.weather, pole)
  } else {
    none
  }

  is_pole_dead = block.pole is not none and above is none
  is_stirred = block.sensors.any(sensor => survey.weather.stirring.covers(sensor, now))
  facts = Facts {
    buds: spots.filter_map(spot => spot.temperature).min(),
    above,
    is_estimated: is_pole_dead or spots.any(spot => not spot.is_measured),
    due: first_to_reach(spots, block.tolerates + site.rules.margin, now),
    is_foreseeable: now >= night.coldest()
      or (cooling.overall is not none and not cooling.rests_on_distrusted and not is_stirred),
    is_morning: now >= night.coldest(),
    fan: fan_state(history, survey.weather, block),
  }

  limit_at = first_to_reach(spots, block.tolerates, now)
  Outlook { block, spots, facts, limit_at, advice: advise(facts, site.rules) }
}

fn first_to_reach(spots: [Spot], target: Degrees, now: Minute) -> Minute? {
  claim is_first_down_to(result, spots, target, now)

  spots.filter_map(spot => spot.reaches(target, now)).min()
}

// Whether `found` is the soonest that any spot reaches `target`, and none only if none does.
// `Spot.reaches` has its own claims, of which minute that is.
spec fn is_first_down_to(found: Minute?, spots: [Spot], target: Degrees, now: Minute) -> Bool {
  is_soonest = every spot in spots {
    if spot.reaches(target, now) is some(minute) { found is some(first) and first <= minute }
  }

  is_soonest and (found is none or any spot in spots { spot.reaches(target, now) == found })
}

fn fan_state(history: History, weather: Weather, block: Block) -> Fan {
  if block.minutes_to_fan is none { return :absent }
  runs = fan_runs(history, block.name, weather.night, weather.now)
  if runs.last() is some(run) and run.until is none { :running } else { :idle }
}

// Returns how cold the block is expected to be at a later minute, or none if there's no fit.
pub fn Outlook.projected(self, minute: Minute) -> Degrees? {
  @spots
    .flat_map(spot => spot.headings)
    .filter_map(heading => if heading.curve is none { none } else { heading.at(minute) })
    .min()
}

// A fan is recommended exactly when it's standing still, trouble is foreseen, and the block's own
// pole is working and warm enough.
pub spec fn Outlook.keeps_fan_rule(self, site: Site, history: History, weather: Weather) -> Bool {
  (@advice is :start_fan)
    == (@block.minutes_to_fan is not none
      and @facts.fan is not :running
      and @facts.due is not none
      and @block.pole is some(pole)
      and believed(site, history, weather, pole) is some(above)
      and @facts.buds is some(buds)
      and above - buds >= site.rules.min_inversion)
}

// A block is marked as estimated just when one of its sensors is dead, and then it isn't called
// safe, nor is its fan stopped or questioned.
pub spec fn Outlook.keeps_dead_sensor_rule(
  self,
  site: Site,
  history: History,
  weather: Weather,
) -> Bool {
  has_dead_pole = @block.pole is some(pole) and believed(site, history, weather, pole) is none
  has_dead_bud_sensor = any sensor in @block.sensors {
    known(site, history, weather, sensor) is none
  }

  @facts.is_estimated == (has_dead_pole or has_dead_bud_sensor)
    and not (@facts.is_estimated and @advice is :safe | :can_stop | :check_fan)
}

// The buds are never shown warmer than a working sensor says, or called safe while one of them is
// within the margin. Unless they're marked as estimated, they're just what a sensor says.
pub spec fn Outlook.is_honest(self, site: Site, history: History, weather: Weather) -> Bool {
  is_covered = every sensor in @block.sensors {
    if known(site, history, weather, sensor) is some(shown) {
      @facts.buds is some(buds)
        and buds <= shown
        and (@advice is not :safe or shown > @block.tolerates + site.rules.margin)
    }
  }

  is_measured = any sensor in @block.sensors {
    known(site, history, weather, sensor) is some(shown)
      and @facts.buds is some(buds)
      and buds == shown
  }

  is_covered and (@facts.is_estimated or is_measured)
}
