// A Session runs the view with no terminal.
import ./fixtures { small_site }

test "the screen lists the blocks" {
  var session = ui.Session.new((80, 24))
  frame = session.render((edit provider) => with ui.View = edit provider { show(small_site()) })
  expect frame.text().contains("Ridge tolerates -1.0°C")
}
