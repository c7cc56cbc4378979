// What the screen shows.
import extra/term_ui as ui
import extra/tui { Run, Style }
import ./app { App }
import ./keys
import ./sidebar
import ./sky_map { Mark, Overlay, Rendering }

pub fn show(edit state: App, rendering: Rendering) {
  ui.row(height: :fill, gap: 1, () => {
    ui.canvas(
      (edit frame) => sky_map.paint(edit frame, state.mosaic(), overlay_of(state), rendering)
    )
    sidebar.show(state, rendering)
  })

  if state.notice.is_empty() {
    ui.label(prompt_of(state), style: Style { bold: true })
  } else {
    ui.label(state.notice, style: Style { color: :yellow })
  }

  hint_line(state)
  keys.handle(edit state)
}

fn prompt_of(state: App) -> Text {
  match state.mode {
    :planning if state.plan().outline.is_empty() => "Press t to outline a target."
    :planning => ""
    :outlining(corners) => "Outlining the target, with {corners.size.with_noun("corner", "corners")} so far. Two make a box."
    :dithering(_) => {
      step = state.dither.step_cells * state.grid().cell_arcseconds
      "{state.dither.pattern.title}, in steps of {step} arcsec, at {state.aim().degrees()}°"
    }
    :asking(question, typed) => "{question.prompt}, in seconds: {typed}_"
  }
}

fn hint_line(state: App) {
  var runs = List<Run>()
  for (key, action) in keys.hints(state) {
    runs.push(Run { text: key, style: Style { bold: true } })
    runs.push(Run { text: " {action}  ", style: Style { dim: true } })
  }

  ui.styled_text(runs, wraps: false)
}

fn overlay_of(state: App) -> Overlay {
  pointings = state.plan().pointings
  var overlay = Overlay { focus: state.cursor, zoom: state.zoom }
  for index in state.plan().in_filter() {
    overlay.marks.push(Mark {
      cell: state.grid().cell_at(pointings[index].pose.center),
      glyph: "+",
    })
  }

  if state.mode is :outlining(placed) {
    overlay.path = state.draft_outline().map(corner => state.grid().cell_at(corner))
    for corner in placed {
      overlay.marks.push(Mark { cell: state.grid().cell_at(corner), glyph: "o" })
    }
  }

  if state.selected is some(index) {
    overlay.traced = pointings[index].exposure()
    overlay.marks.push(Mark { cell: state.grid().cell_at(state.aim().center), glyph: "@" })
  } else {
    overlay.marks.push(Mark { cell: state.cursor, glyph: "X" })
  }

  overlay
}
