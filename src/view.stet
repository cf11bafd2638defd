// What the screen shows, and what each key does.
import extra/term_ui as ui
import ./site { Site }

pub fn show(site: Site) {
  ui.panel(
    "Frost night",
    height: :fill,
    () => for block in site.blocks() {
      ui.label("{block.name} tolerates {block.tolerates}{site.unit.symbol}")
    },
  )

  if ui.is_pressed(:char('q'), help: "quit") { ui.quit() }
  ui.key_help()
}
