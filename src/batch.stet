// Entries that are yet to go into a history, in the order that they were read.
import ./entry { Action, Entry }
import ./series { Reading }

pub data Batch {
  logged: Map<Text, List<Reading>> = Map(),
  by_hand: Map<Text, List<Reading>> = Map(),
  actions: List<Action> = [],
}

pub fn Batch.new() -> Batch { Batch {} }

pub fn Batch.add(edit self, entry: Entry, logger: Str?) {
  // A reading goes to its own sensor, and no entry is dropped.
  claim match entry.event {
    :reading(sensor, temperature) => @logged.get(sensor) is some(readings)
      and readings.has(Reading { minute: entry.minute, temperature })
    :hand_reading(sensor, temperature) => @by_hand.get(sensor) is some(readings)
      and readings.has(Reading { minute: entry.minute, temperature })
    else => @actions.any(action => action.minute == entry.minute and action.event == entry.event)
  }

  claim still_lists(old @logged, @logged) and still_lists(old @by_hand, @by_hand)
  claim every action in old @actions { @actions.has(action) }

  match entry.event {
    :reading(sensor, temperature) => {
      @logged.get_or_insert(sensor, []).push(Reading { minute: entry.minute, temperature })
    }
    :hand_reading(sensor, temperature) => {
      @by_hand.get_or_insert(sensor, []).push(Reading { minute: entry.minute, temperature })
    }
    :fan(_, _) | :arrival(_) | :departure(_) => {
      @actions.push(Action {
        minute: entry.minute,
        event: entry.event,
        logger,
        is_provisional: false,
      })
    }
  }
}

spec fn still_lists(before: Map<Text, List<Reading>>, after: Map<Text, List<Reading>>) -> Bool {
  every sensor, readings in before {
    after.get(sensor) is some(kept) and every reading in readings { kept.has(reading) }
  }
}
