// The selected block in full sentences: why the board advises what it does, and what's on record.
import extra/tui { Run, Style }
import ./app { App }
import ./board { Row }
import ./fans { fan_runs }
import ./history { History }
import ./outlook { Outlook }
import ./spot { Spot }
import ./wording { clock, degrees, span }

pub fn paragraphs(app: App, history: History, row: Row) -> List<Run> {
  outlook = row.outlook
  var runs: List<Run> = [
    Run { text: reason(app, outlook), style: wording.short_advice(app, outlook).style },
    Run {
      text: sensors(outlook),
      style: if outlook.facts.is_estimated { wording.caution } else { Style {} },
    },
  ]

  for fact in [hollow(outlook), endured(row), fan_times(app, history, outlook)] {
    if fact is some(text) { runs.push(Run { text }) }
  }

  runs
}

fn reason(app: App, outlook: Outlook) -> Text {
  match outlook.advice {
    :start_fan => "{threat(app, outlook)} {errand(app, outlook)}"
    :no_good => "{threat(app, outlook)} A fan needs the air above to be {app.site.rules.min_inversion}° warmer, and it isn't."
    :unmeasured =>
      "{threat(app, outlook)} With no reading from a pole, a fan might mix colder air down."
    :no_fan => "{threat(app, outlook)} There's no fan here."
    :keep_running => "The fan is running. The low doesn't count on more help from it."
    :check_fan => "The air above is colder than the buds, so the fan may be chilling them."
    :can_stop => "The cooling is over, and the buds are clear of their limit."
    :no_data => "There's no reading, and nothing to estimate from."
    :watch if app.board.weather.cooling.overall is none and not outlook.facts.is_morning =>
      "A fit needs half an hour of readings after sunset."
    :watch if outlook.facts.is_estimated => "No trouble is foreseen, but part of that is a guess."
    :watch if app.board.weather.cooling.rests_on_distrusted =>
      "The fit has only dead sensors to go by."
    :watch => "The air is still settling after the fan."
    :safe =>
      "On the present trend, the buds stay more than {app.site.rules.margin}° above their limit."
  }
}

fn threat(app: App, outlook: Outlook) -> Text {
  limit =
    outlook.limit_at else return "The buds come within {app.site.rules.margin}° of their limit."
  if limit <= app.now() { return "The buds have reached their limit." }
  "The buds reach their limit at {clock(app, limit)}."
}

fn errand(app: App, outlook: Outlook) -> Text {
  if app.board.is_bound_for(outlook.block.name) {
    return "You're on the way, to have the fan on at {clock(app, app.board.free_at())}."
  }

  stop = app.board.stop_at(outlook.block.name) else panic("a fan to start is on the round")
  if stop.minutes_late() > 0 {
    return "The soonest that you can have the fan on is {clock(app, stop.earliest)}."
  }

  from = if app.board.to_come[0] == stop {
    app.board.trip?.to.block else "you"
  } else {
    "the fan before it"
  }

  "Have the fan on by {clock(app, stop.machine.due)}. It's {span(stop.travel)} from {from}."
}

fn sensors(outlook: Outlook) -> Text {
  var parts = outlook.spots.map(spot => describe(spot))
  if outlook.block.pole is some(pole) {
    parts.push(if outlook.facts.above is some(above) { "{pole} {above}" } else { "{pole} DEAD" })
  }

  parts.join(", ")
}

fn describe(spot: Spot) -> Text {
  shown = degrees(spot.temperature)
  if spot.is_measured { "{spot.sensor} {shown}" } else { "{spot.sensor} DEAD (estimated {shown})" }
}

fn hollow(outlook: Outlook) -> Text? {
  offset = try outlook.spots.filter_map(spot => spot.offset).min()
  "Runs {offset.abs()}° {if offset < 0 { "colder" } else { "warmer" }} than the average."
}

fn endured(row: Row) -> Text {
  exposure = row.exposure
  tallies = exposure.tallies.map(tally => "{tally.minutes}m below {tally.threshold}").join(", ")
  gap = if exposure.blind_minutes > 0 {
    " A sensor was dead for {exposure.blind_minutes}m."
  } else {
    ""
  }

  "Lowest {degrees(exposure.lowest)}; {tallies}.{gap}"
}

fn fan_times(app: App, history: History, outlook: Outlook) -> Text? {
  runs = fan_runs(history, outlook.block.name, app.board.weather.night, app.now())
  if runs.is_empty() { return none }
  times = runs.map(run => match run.until {
    some(until) => "{clock(app, run.from)} to {clock(app, until)}"
    none => "since {clock(app, run.from)}"
  })

  "Fan on {times.join(", ")}."
}
