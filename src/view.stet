// What the screen shows, and what each key does.
import extra/term_ui as ui
import extra/tui { Key, Run, Style }
import ./app { App }
import ./board { Row }
import ./chart
import ./details
import ./entry { Event }
import ./history { History }
import ./reading_form { ReadingForm }
import ./round_panel
import ./units { moment_of }
import ./wording { clock, degrees, muted, urgent }

table Column | title: Str | width: ui.Length | align: ui.Align {
  block      | "Block"    | :weighted(2)     | :left
  buds       | "Buds"     | :fixed(5)        | :right
  estimated  | ""         | :fixed(3)        | :left
  limit      | "Limit"    | :fixed(5)        | :right
  low        | "Low"      | :fixed(5)        | :right
  left       | "Left"     | :fixed(5)        | :right
  above      | "Above"    | :fixed(5)        | :right
  below      | "Below"    | :fixed(5)        | :right
  advice     | " Advice"  | :weighted(3)     | :left
}

const panel_height: ui.Length = :percent(50)

// More would crowd the blocks off a small screen.
const max_warning_lines = 3

const help_text = """
  Buds   The block's coldest spot. "est" means that a sensor is dead.
  Limit  What its buds tolerate.
  Low    How cold it's projected to get by dawn.
  Left   The time until it reaches its limit, or - if it won't.
  Above  How much warmer the pole is than the buds.
  Below  Minutes under the limit tonight. With +, maybe more.

  ↑ ↓    Choose a block.
  f      Record that its fan has stopped, or that you've started it there.
  g      Record that you've left for its fan. h or b calls that off.
  h, b   Record that you're there, or back at base.
  r      Enter a thermometer that you've read by hand.
  v      Show the round in place of the block, and back.
  s      Silence the alarm, until something new comes up.
  """

// Returns what the adviser has just told the board, for the caller to record.
pub fn show(edit app: App, history: History) -> Event? {
  status_line(app)
  ui.styled_text([wording.headline(app)])
  ui.with_size((_, height) => block_table(edit app, room: max(height - 1, 1)))
  if app.is_showing_round {
    round_panel.show(app, panel_height)
  } else {
    selected_block(app, history)
  }

  alarm_line(edit app)
  warning_lines(app.warnings)
  pressed = block_keys(edit app)
  if ui.is_pressed(:char('v'), help: if app.is_showing_round { "block" } else { "round" }) {
    app.is_showing_round = not app.is_showing_round
  }

  if ui.is_pressed(:char('?'), help: "help") { app.is_helping = true }
  if ui.is_pressed(:char('q'), help: "quit") { ui.quit() }
  ui.key_help()
  if app.is_helping { help_dialog(edit app) }
  reading_dialog(edit app) else pressed
}

fn alarm_line(edit app: App) {
  alerts = app.alarm.ringing()
  if alerts.is_empty() { return }
  causes = alerts.map(alert => "{alert.block} {alert.cause.words}").join(", ")
  ui.label(" ALARM (s silences): {causes}", style: Style { ..urgent, reverse: true })
  if ui.is_pressed(:char('s')) { app.alarm.silence() }
}

fn warning_lines(warnings: [Text]) {
  shown = if warnings.size <= max_warning_lines { warnings.size } else { max_warning_lines - 1 }
  for warning in warnings[..shown] { ui.label(warning, style: urgent) }
  if shown < warnings.size {
    ui.label("{warnings.size - shown} more warnings, which --report lists", style: urgent)
  }
}

fn block_keys(edit app: App) -> Event? {
  row = app.selected_row()
  block = row.outlook.block
  var event: Event? = none
  if row.outlook.facts.fan is not :absent {
    is_on = row.outlook.facts.fan is :running
    if ui.is_pressed(:char('f'), help: if is_on { "fan stopped" } else { "fan started" }) {
      event = :fan(block.name, not is_on)
    }
  }

  can_set_out = row.outlook.advice is :start_fan and app.board.trip is none
  if can_set_out and ui.is_pressed(:char('g'), help: "go") { event = :departure(block.name) }
  if ui.is_pressed(:char('h'), help: "I'm here") { event = :arrival(block.name) }
  if ui.is_pressed(:char('b'), help: "at base") { event = :arrival(none) }
  if ui.is_pressed(:char('r'), help: "reading") { app.form = ReadingForm.new(block) }
  event
}

fn help_dialog(edit app: App) {
  ui.dialog("help", "Help", width: :fixed(76), () => {
    ui.text(help_text)
    if ui.is_pressed(:escape, help: "close") or ui.is_pressed(:char('?')) { app.is_helping = false }
    ui.key_help()
  })
}

fn reading_dialog(edit app: App) -> Event? {
  edit form = app.form else return none
  outcome = form.show(app.site.unit)
  if outcome is not :still_open { app.form = none }
  if outcome is :entered(event) { event } else { none }
}

fn status_line(app: App) {
  weather = app.board.weather
  sun = if app.now() < weather.night.sunset {
    "sunset {clock(app, weather.night.sunset)}"
  } else {
    "sunrise {clock(app, weather.night.sunrise)}"
  }

  symbol = app.site.unit.symbol
  cooling = match weather.cooling.overall {
    _ if app.now() >= weather.night.coldest() => "cooling is over, {symbol}"
    some(curve) => "falling {curve.fall(app.now(), app.now() + 60)}{symbol} in 1h"
    none => "no fit yet, {symbol}"
  }

  time = app.local.format("%a %-d %b %H:%M", moment_of(app.now()))
  place = app.board.position?.block else "base"
  adviser = if app.board.trip is none { "you're at {place}" } else { "on the way to {place}" }
  ui.label(" {time} · {sun} · {cooling} · {adviser}", style: Style { reverse: true })
}

// The table never scrolls, since that would hide the blocks with the least time left. If there
// isn't `room` for the selected block in its own place, it takes the last line.
fn block_table(edit app: App, room: Int) {
  count = app.board.rows.size
  selection_keys(edit app, page: room)
  shown =
    List.filled_by(min(count, room), i => if i == room - 1 { max(i, app.selected) } else { i })

  share = "{room} of {count} blocks"
  columns = Column.all.map(column => ui.TableColumn {
    title: if column is :block and room < count { share[..] } else { column.title },
    width: column.width,
    align: column.align,
  })

  clicked = ui.table_list(
    "blocks",
    columns,
    shown.size,
    min(app.selected, room - 1),
    takes_focus: false,
    (line, position) => {
      (row, column) = (app.board.rows[shown[line]], Column.all[position])
      ui.styled_text([cell(app, row, column)], wraps: false, align: column.align)
    },
  )

  app.select(shown[clicked])
}

// These come before the table's own keys, which would only reach the blocks that it shows.
fn selection_keys(edit app: App, page: Int) {
  count = app.board.rows.size
  moves: List<(Key, Int)> = [
    (:up, -1),
    (:down, 1),
    (:page_up, -page),
    (:page_down, page),
    (:home, -count),
    (:end, count),
  ]
  for (key, rows) in moves {
    if ui.is_pressed(key) { app.select((app.selected + rows).clamp(0, count - 1)) }
  }
}

fn cell(app: App, row: Row, column: Column) -> Run {
  outlook = row.outlook
  facts = outlook.facts
  match column {
    :block => Run { text: outlook.block.name }
    :buds => Run {
      text: degrees(facts.buds),
      style: if outlook.limit_at == app.now() { urgent } else { Style {} },
    }
    :estimated => Run { text: if facts.is_estimated { "est" } else { "" }, style: wording.caution }
    :limit => Run { text: "{outlook.block.tolerates}", style: muted }
    :low => Run { text: degrees(app.board.low(row)) }
    :left => Run { text: wording.time_left(app, outlook), style: Style { bold: true } }
    :above => Run { text: inversion(row) }
    :below => Run { text: minutes_below(row) }
    :advice => {
      advice = wording.short_advice(app, outlook)
      Run { ..advice, text: " {advice.text}" }
    }
  }
}

fn inversion(row: Row) -> Text {
  if row.outlook.block.pole is none { return "-" }
  (some(above), some(buds)) = (row.outlook.facts.above, row.outlook.facts.buds) else return "?"
  wording.signed(above - buds)
}

// A plus says that a sensor was dead for a time, so there may have been more.
fn minutes_below(row: Row) -> Text {
  minutes =
    row.exposure.minutes_below(row.outlook.block.tolerates) else panic("the limit has a tally")
  if row.exposure.blind_minutes > 0 { "{minutes}m+" } else { "{minutes}m" }
}

fn selected_block(app: App, history: History) {
  row = app.selected_row()
  title = "{row.outlook.block.name}, {row.place.orchard}"
  ui.panel(title, height: panel_height, padding: (1, 0), () => ui.row(gap: 1, () => {
    ui.column(width: :fill, () => {
      for paragraph in details.paragraphs(app, history, row) { ui.styled_text([paragraph]) }
    })

    ui.canvas((edit frame) => chart.draw(edit frame, app, history, row.outlook))
  }))
}
