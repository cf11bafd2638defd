// When each block's fan has run.
import ./entry { Action }
import ./history { History }
import ./night { Night }
import ./units { Minute }

// `until` is none while the fan is still running.
pub data FanRun { from: Minute, until: Minute? }

// Whether the last that was said of a block's fan tonight is that it's on.
pub spec fn is_switched_on(history: History, block: Str, night: Night, now: Minute) -> Bool {
  ends_switched_on(history.tonight(night, now), block)
}

spec fn ends_switched_on(actions: [Action], block: Str) -> Bool {
  last = actions.last() else return false
  if last.event is :fan(name, is_on) and name == block { return is_on }
  ends_switched_on(actions[..actions.size - 1], block)
}

// Returns the times that a block's fan has run in this night, up to `now`.
pub fn fan_runs(history: History, block: Str, night: Night, now: Minute) -> List<FanRun> {
  claim (result.last() is some(run) and run.until is none)
    == is_switched_on(history, block, night, now)

  actions = history.actions_in(night, now)
  var runs = List<FanRun>(), started: Minute? = none
  for at, action in actions {
    invariant (started is not none) == ends_switched_on(actions[..at], block)

    :fan(name, is_on) = action.event else continue
    if name != block { continue }
    if is_on {
      started = started else action.minute
    } else if started.take() is some(from) and from < action.minute {
      // Off in the same minute as on is a slip of the finger, and no run.
      runs.push(FanRun { from, until: action.minute })
    }
  }

  if started is some(from) { runs.push(FanRun { from, until: none }) }
  runs
}
