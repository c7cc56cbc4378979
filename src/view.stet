// What the screen shows, and what each key does.
import extra/term_ui as ui
import ./app { App }

pub fn show(edit state: App) {
  ui.label("{state.mosaic.field.name}: {state.mosaic.field.archive.size} exposures")
  if ui.is_pressed(:char('q'), help: "quit") { ui.quit() }
  ui.key_help()
}
