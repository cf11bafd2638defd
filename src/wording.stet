// The words and colors in which the board gives its advice.
import extra/tui { Run, Style }
import ./advice { Advice }
import ./app { App }
import ./outlook { Outlook }
import ./round { Stop }
import ./units { Degrees, Minute, moment_of }

pub const urgent = Style { color: :red, bold: true }
pub const caution = Style { color: :yellow }
pub const muted = Style { dim: true }
const reassuring = Style { color: :green }

// For a danger that no fan is to be started against.
const helpless = Style { color: :magenta }

pub fn clock(app: App, minute: Minute) -> Text {
  time = app.local.to_local(moment_of(minute)).time
  "{time.hour.zero_pad(2)}:{time.minute.zero_pad(2)}"
}

pub fn span(minutes: Int) -> Text {
  if minutes < 60 { "{minutes}m" } else { "{minutes / 60}h{(minutes % 60).zero_pad(2)}" }
}

pub fn degrees(value: Degrees?) -> Text {
  if value is some(known) { "{known}" } else { "?" }
}

pub fn signed(value: Degrees) -> Text {
  if value > 0 { "+{value}" } else { "{value}" }
}

pub fn time_left(app: App, outlook: Outlook) -> Text {
  if outlook.limit_at is some(limit) {
    return if limit > app.now() { span(limit - app.now()) } else { "NONE" }
  }

  has_forecast = outlook.facts.is_morning or app.board.weather.cooling.overall is not none
  if has_forecast and outlook.facts.buds is not none { "-" } else { "?" }
}

table brief(advice: Advice) -> (Str, Style) {
  :start_fan    => ("GO NOW: start fan", urgent)
  :no_good      => ("fan would do no good", helpless)
  :unmeasured   => ("no fan: air unmeasured", helpless)
  :no_fan       => ("at risk, has no fan", helpless)
  :keep_running => ("fan running", Style { color: :cyan })
  :check_fan    => ("CHECK FAN: cold above", urgent)
  :can_stop     => ("fan can stop", reassuring)
  :no_data      => ("NO DATA", urgent)
  :watch        => ("keep watch", caution)
  :safe         => ("safe", reassuring)
}

// The advice in a few words, for the table.
pub fn short_advice(app: App, outlook: Outlook) -> Run {
  claim if result.text == "safe" { outlook.advice is :safe }

  if app.board.is_bound_for(outlook.block.name) {
    return Run { text: "on the way", style: caution }
  }

  if app.board.stop_at(outlook.block.name) is some(stop) and stop.leave_by > app.now() {
    return Run { text: "fan: leave by {clock(app, stop.leave_by)}", style: caution }
  }

  (text, style) = brief(outlook.advice)
  Run { text, style }
}

// The one thing to do next.
pub fn headline(app: App) -> Run {
  // It says GO NOW just when the time to leave has come, and it counts every fan that will be late.
  spec stops = app.board.to_come
  spec late = app.board.stops().count(stop => stop.earliest > stop.machine.due)
  claim result.text.starts_with("GO NOW")
    == (app.board.trip is none and stops.size > 0 and stops[0].leave_by <= app.now())
  claim if app.board.under_way is none { result.text.ends_with(" will be late.") == (late > 0) }
  claim if app.board.under_way is some(stop) and late == 0 {
    result.text.ends_with(", fan on at {clock(app, stop.earliest)}.")
  }

  claim if late > 0 {
    result.text.ends_with(" {late.with_noun("fan", "fans")} will be late.")
  }

  // It never says "All safe" with a fan to start, or a block that's in danger or in doubt.
  spec rows = app.board.rows
  claim if result.text.starts_with("All safe") {
    app.board.stops().is_empty()
      and every row in rows { row.outlook.advice is :safe and row.outlook.limit_at is none }
  }

  // With nothing to do, it names the block with the least time left, or else the closest.
  spec is_idle = app.board.trip is none and stops.is_empty()
  claim if is_idle {
    every row in rows {
      if row.outlook.limit_at is some(limit) {
        name = rows[0].outlook.block.name
        rows[0].outlook.limit_at is some(first)
          and first <= limit
          and if first > app.now() {
            result.text == "No fan to start, but {name} reaches its limit at {clock(app, first)}."
          } else {
            result.text == "No fan to start, but {name} has reached its limit."
          }
      }
    }
  }

  claim if is_idle and rows.all(row => row.outlook.limit_at is none) {
    if app.board.is_harmless(app.site.rules.margin) {
      any i, row in rows {
        name = row.outlook.block.name
        app.board.low(row) is some(low) and {
          above = low - row.outlook.block.tolerates
          app.board.is_closest(i, above)
            and result.text
              == "All safe. The closest is {name}, with a low {above}° above its limit."
        }
      }
    } else {
      result.text == "No fan to start for now."
    }
  }

  if app.board.trip is some(trip) {
    (news, style) = if app.board.under_way is none {
      ("but don't start its fan", urgent)
    } else {
      ("fan on at {clock(app, trip.expected)}", caution)
    }

    return Run {
      text: "On the way to {trip.to.block}, {news}.{lateness(app.board.stops())}",
      style,
    }
  }

  proof round.late_only_if_past(app.board.to_come, app.site.drives, app.board.position, app.now())
  stop = app.board.to_come.first() else return idle_headline(app)
  errand = "start the fan in {stop.machine.place.block}, {span(stop.travel)} away"
  if stop.leave_by > app.now() {
    wait = span(stop.leave_by - app.now())
    return Run {
      text: "Leave by {clock(app, stop.leave_by)} (in {wait}) to {errand}.",
      style: caution,
    }
  }

  Run { text: "GO NOW to {errand}.{lateness(app.board.to_come)}", style: urgent }
}

// With no fan to start, the headline says whether the adviser can go to bed.
fn idle_headline(app: App) -> Run {
  if app.board.first_limit() is some((block, limit)) {
    news = if limit > app.now() {
      "reaches its limit at {clock(app, limit)}"
    } else {
      "has reached its limit"
    }

    return Run { text: "No fan to start, but {block} {news}.", style: helpless }
  }

  if app.board.closest_if_harmless(app.site.rules.margin) is some((block, clearance)) {
    return Run {
      text: "All safe. The closest is {block}, with a low {clearance}° above its limit.",
      style: reassuring,
    }
  }

  Run { text: "No fan to start for now.", style: muted }
}

fn lateness(stops: [Stop]) -> Text {
  late = stops.count(stop => stop.minutes_late() > 0)
  if late == 0 { "" } else { " {late.with_noun("fan", "fans")} will be late." }
}
