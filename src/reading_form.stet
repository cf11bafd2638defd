// The dialog for a thermometer that the adviser reads by hand.
import extra/term_ui as ui
import ./entry { Event }
import ./site { Block }
import ./units { Unit }
import ./wording

pub type ReadingForm { block: Block, chosen: Size = 0, typed: Text = "", is_refused: Bool = false }

pub type Outcome = still_open | canceled | entered(Event)

pub fn ReadingForm.new(block: Block) -> ReadingForm { ReadingForm { block } }

pub fn ReadingForm.show(edit self, unit: Unit) -> Outcome {
  var sensors = @block.sensors.map(name => (Text(name), "at bud height"))
  if @block.pole is some(pole) { sensors.push((pole, "on the pole")) }

  var outcome = Outcome.still_open
  ui.dialog("reading", "A reading in {@block.name}", () => {
    @chosen = ui.list(
      "sensors",
      sensors.size,
      @chosen,
      takes_focus: false,
      height: :at_most(6),
      i => { ui.label("{sensors[i].0}, {sensors[i].1}") },
    )

    ui.separator()
    if ui.text_input("temperature", edit @typed, placeholder: "temperature in {unit.symbol}") {
      temperature = unit.read(@typed.trim())
      @is_refused = temperature is none
      if temperature is some(value) { outcome = :entered(:hand_reading(sensors[@chosen].0, value)) }
    }

    if @is_refused {
      ui.label("Type a number from {unit.lowest} to {unit.highest}.", style: wording.urgent)
    }

    ui.label("↑↓ sensor  Enter save  Esc cancel", style: wording.muted)
    if ui.is_pressed(:escape) { outcome = :canceled }
  })

  outcome
}
