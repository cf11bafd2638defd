// What one line of a log, or one key, can say.
import ./units { Minute, Temperature }

pub type Event =
  | reading(sensor: Text, temperature: Temperature?)  // none is a fault
  | hand_reading(sensor: Text, temperature: Temperature)
  | fan(block: Text, is_on: Bool)
  | arrival(block: Text?)   // none is the base
  | departure(block: Text)  // The adviser has left for its fan.

pub data Entry { minute: Minute, event: Event }

// A fan's switch, an arrival or a departure. `logger` is the file that it's from, or none for the
// board's own. It's provisional if the board was told of it, and hasn't yet read it back from its
// own log.
pub data Action { minute: Minute, event: Event, logger: Text?, is_provisional: Bool }

// Within a minute, the order can't depend on which file was read first, or a restart could change
// it. The loggers go by name, and the adviser has the last word.
pub fn Action.rank(self) -> (Minute, Bool, Bool, Str) {
  (@minute, @logger is none, @is_provisional, @logger else "")
}
