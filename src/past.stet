// Fits tonight's earlier minutes again. They're worked out afresh from the logs, so that a restart
// shows the same, and each only once, since many sensors ask for the same minute.
import ./cooling { Curve }
import ./evidence { Evidence }
import ./history { History }
import ./hollows { Lessons }
import ./site { Site }
import ./trust { fit_weather }
import ./units { Degrees, Minute }
import ./weather { Weather }

// One way to look back at a minute.
pub data Look {
  minute: Minute,
  // Whether it leaves out the fans that were started in that minute.
  is_before_fans: Bool = false,
  // Whether a sensor that has only since proved stuck counts as dead from when it went wrong.
  // Without hindsight, the fit is the one that the board showed.
  has_hindsight: Bool = true,
}

pub type Past {
  site: read Site,
  history: read History,
  present: read Weather,
  gathered: read Evidence,
  judged: read Evidence,
  lessons: Lessons,
  // The minutes in which a fan was started.
  starts: Set<Minute>,
  fits: Map<Look, Weather> = Map(),
  suggestions: Map<Minute, Map<Text, Degrees>> = Map(),
}

// `judged` is the `gathered` evidence, with the sensors that are distrusted now marked as wrong.
pub fn Past.new(
  site: Site,
  history: History,
  present: Weather,
  gathered: Evidence,
  judged: Evidence,
  take lessons: Lessons,
) -> Past {
  Past { site, history, present, gathered, judged, lessons, starts: present.stirring.starts() }
}

pub fn Past.curve(edit self, look: Look, sensor: Str) -> Curve? {
  @fits[@refit(look)].cooling.curve(sensor)
}

// Returns what the other sensors suggested for this one, before any fan was started in that minute.
pub fn Past.suggestion(edit self, minute: Minute, sensor: Str) -> Degrees? {
  if not @suggestions.has(minute) {
    key = @refit(Look { minute, is_before_fans: true })
    then = @fits[key]
    @suggestions[minute] = @lessons.hollows(@judged, then.stirring, minute)
      .estimates(@judged, then.stirring, minute, then.distrusted)
  }

  @suggestions[minute].get(sensor)
}

// Makes the fit if it's new, and returns its key in `fits`.
fn Past.refit(edit self, look: Look) -> Look {
  minute = look.minute
  key = Look { ..look, is_before_fans: look.is_before_fans and @starts.has(minute) }
  if @fits.has(key) { return key }

  stirring = @present.stirring.before(if key.is_before_fans { minute } else { minute + 1 })
  @fits[key] = if key.has_hindsight {
    fit_weather(@site, @history, @judged, stirring, @present.night, minute)
  } else {
    known = Map.of(@gathered.keys(), sensor => (sensor, @gathered[sensor].as_known_at(minute)))
    fit_weather(@site, @history, known, stirring, @present.night, minute)
  }

  key
}
