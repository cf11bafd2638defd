// The panel that lists the round's stops.
import extra/term_ui as ui
import extra/tui { Style }
import ./app { App }
import ./round { Stop }
import ./wording { clock, span }

pub fn show(app: App, height: ui.Length) {
  stops = app.board.stops()
  ui.panel("The round", height: height, padding: (1, 0), () => ui.with_size((_, room) => {
    if stops.is_empty() {
      ui.label("The round is empty: no fan to start.", style: wording.muted)
    }

    shown = if stops.size <= room { stops.size } else { max(room - 1, 0) }
    for stop in stops[..shown] { stop_line(app, stop) }
    if shown < stops.size { ui.label("{stops.size - shown} more", style: wording.muted) }
  }))
}

// Only the block's name gives way on a narrow screen.
fn stop_line(app: App, stop: Stop) {
  block = stop.machine.place.block
  leaving = stop.leaving_time()
  late = stop.minutes_late()
  verb = if app.board.is_bound_for(block) { "left" } else { "leave" }
  ui.row(gap: 2, style: if late > 0 { wording.urgent } else { Style {} }, () => {
    ui.label(block, width: :fill)
    ui.label("{verb} {clock(app, leaving)}", align: :right, width: :fixed(11))
    ui.label(span(stop.travel), align: :right, width: :fixed(5))
    ui.label("on {clock(app, leaving + stop.travel)}", width: :fixed(8))
    ui.label("due {clock(app, stop.machine.due)}", width: :fixed(9))
    ui.label(if late > 0 { "{late}m late" } else { "" }, align: :right, width: :fixed(11))
  })
}
