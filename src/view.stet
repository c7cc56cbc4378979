// What the screen shows.
import extra/term_ui as ui
import extra/tui { Style }
import ./app { App }
import ./keys
import ./sky_map { Mark, Overlay, Rendering }

pub fn show(edit state: App, rendering: Rendering) {
  ui.label(state.mosaic.field.name, style: Style { bold: true })
  ui.canvas((edit frame) => sky_map.paint(edit frame, state.mosaic, overlay_of(state), rendering))
  keys.handle(edit state)
}

fn overlay_of(state: App) -> Overlay {
  Overlay {
    focus: state.cursor,
    zoom: state.zoom,
    marks: [Mark { cell: state.cursor, glyph: "X" }],
  }
}
