const rules = Rules { min_inversion: 1.5, margin: 1.0, dead_after: 15, stuck_after: 120 }

const threatened = Facts {
  buds: 0.0,
  above: 3.0,
  is_estimated: false,
  due: 100,
  is_foreseeable: true,
  is_morning: false,
  fan: :idle,
}

const mild = Facts { ..threatened, due: none }
const running = Facts { ..threatened, fan: :running }

expect advise(Facts { ..threatened, above: 1.5 }, rules) == :start_fan
expect advise(Facts { ..threatened, above: 1.4 }, rules) == :no_good
expect advise(Facts { ..threatened, above: none, is_estimated: true }, rules) == :unmeasured
expect advise(Facts { ..threatened, fan: :absent }, rules) == :no_fan
expect advise(Facts { ..threatened, is_estimated: true }, rules) == :start_fan

expect advise(mild, rules) == :safe
expect advise(Facts { ..mild, is_estimated: true }, rules) == :watch
expect advise(Facts { ..mild, is_foreseeable: false }, rules) == :watch
expect advise(Facts { ..mild, buds: none, is_estimated: true }, rules) == :no_data

expect advise(Facts { ..running, above: -0.4 }, rules) == :keep_running
expect advise(Facts { ..running, above: -0.5 }, rules) == :check_fan
expect advise(Facts { ..running, due: none }, rules) == :keep_running
expect advise(Facts { ..running, is_morning: true }, rules) == :keep_running
expect advise(Facts { ..running, is_morning: true, due: none }, rules) == :can_stop
