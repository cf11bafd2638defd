// What to do about one block, given what's known of it.
import ./site { Rules }
import ./units { Degrees, Minute, Temperature }

// A running fan evens the air out, so the pole has to be clearly colder before that means harm.
const harmful_lapse: Degrees = 0.5

pub type Fan = absent | idle | running

pub data Facts {
  // The coldest of the block's bud sensors, whether measured or estimated.
  buds: Degrees?,
  // What the pole shows. This is never estimated.
  above: Temperature?,
  is_estimated: Bool,
  // When the buds will be within the margin of what they tolerate, or none if that isn't foreseen.
  due: Minute?,
  // Whether there's a projection that no fan has flattered, or else the cooling is over.
  is_foreseeable: Bool,
  is_morning: Bool,
  fan: Fan,
}

pub type Advice =
  | start_fan
  | no_good     // The air above isn't warm enough.
  | unmeasured  // There's a fan, but no working pole to say whether it would help.
  | no_fan
  | keep_running
  | check_fan  // The fan is pulling colder air down.
  | can_stop
  | no_data
  | watch  // No trouble is foreseen, but that can't be relied on.
  | safe

pub fn advise(facts: Facts, rules: Rules) -> Advice {
  claim (result is :start_fan)
    == (facts.fan is :idle
      and facts.due is not none
      and facts.above is some(above)
      and facts.buds is some(buds)
      and above - buds >= rules.min_inversion)

  claim (result is :safe)
    == (not facts.is_estimated
      and facts.buds is not none
      and facts.due is none
      and facts.is_foreseeable
      and facts.fan is not :running)

  // A fan is never started into air that would chill the buds, or stopped on a guess.
  claim if result is :start_fan {
    facts.above is some(above) and facts.buds is some(buds) and above > buds
  }

  claim if result is :can_stop | :check_fan { not facts.is_estimated }

  if facts.fan is :running { return advise_running(facts) }
  buds = facts.buds else return :no_data
  if facts.due is none {
    return if facts.is_foreseeable and not facts.is_estimated { :safe } else { :watch }
  }

  if facts.fan is :absent { return :no_fan }
  above = facts.above else return :unmeasured
  if above - buds >= rules.min_inversion { :start_fan } else { :no_good }
}

// A running fan uses up the inversion that it was started for, so a weak one is no reason to stop.
fn advise_running(facts: Facts) -> Advice {
  if facts.is_estimated { return :keep_running }
  if facts.is_morning and facts.due is none { return :can_stop }
  if facts.above is some(above) and facts.buds is some(buds) and buds - above >= harmful_lapse {
    return :check_fan
  }

  :keep_running
}
