// What the screen shows.
import extra/term_ui as ui
import extra/tui { Run, Style }
import ./app { App }
import ./fill_text
import ./geometry
import ./keys
import ./mode { Question }
import ./nudge_text
import ./sidebar
import ./sky_map { Mark, Overlay, Rendering }

// This only changes the highlighted exposure, since the archive's list takes its own arrows.
pub fn show(edit state: App, rendering: Rendering) {
  if state.mode.offered_fill() is not none {
    ui.label(
      " PROPOSAL: this is how the plan would be. Each * is a proposed pointing. ",
      style: Style { color: :cyan, bold: true, reverse: true },
    )
  }

  ui.row(height: :fill, gap: 1, () => {
    ui.canvas(
      (edit frame) => sky_map.paint(edit frame, state.shown(), overlay_of(state), rendering)
    )
    sidebar.show(edit state, rendering)
  })

  if state.notice.is_empty() {
    ui.label(prompt_of(state), style: Style { bold: true })
  } else {
    ui.label(state.notice, style: Style { color: :yellow })
  }

  if state.mode.offered_fill() is some(offered) {
    ui.text(fill_text.gains(offered, state.mosaic().short_count), style: Style { bold: true })
  }

  hint_line(state)
}

fn prompt_of(state: App) -> Text {
  match state.mode {
    :planning if state.plan().outline.is_empty() => "Press t to outline a target."
    :planning | :reading_help => ""
    :outlining(corners) => "Outlining the target, with {corners.size.with_noun("corner", "corners")} so far. Two make a box."
    :dithering(_) => {
      step = state.dither.step_cells * state.grid().cell_arcseconds
      "{state.dither.pattern.title}, in steps of {step} arcsec, at {state.aim_degrees()}°"
    }
    :browsing(_) => describe_archived(state)
    :searching(filling) | :offering_fill(filling) => fill_text.describe(filling)
    :offering_nudge(offered) => nudge_text.describe(offered, state.mosaic())
    :asking(question, typed) => "{subject_of(question)}, in seconds: {typed}_"
  }
}

fn subject_of(question: Question) -> Text {
  match question {
    :setting(setting) => setting.prompt
    :fill_time(offered) => "Exposure time for this fill (now {offered.seconds} s)"
  }
}

fn describe_archived(state: App) -> Text {
  past = state.browsed() else panic("the archive is being browsed")
  failed = past.exposure.failed_detectors
  var text = "{past.id}: {past.exposure.seconds} s at {geometry.in_degrees(past.angle)}°"
  if state.plan().rejects(past) != past.exposure.is_rejected {
    text += if past.exposure.is_rejected { ", restored by you" } else { ", rejected by you" }
  } else if past.exposure.is_rejected {
    text += ", rejected by the archive"
  }

  if failed.is_empty() { text } else { "{text}, without {failed.join(", ")}" }
}

fn hint_line(state: App) {
  var runs = List<Run>()
  for (key, action) in keys.hints(state) {
    if not runs.is_empty() { runs.push(Run { text: "  ", style: Style {} }) }
    runs.push(Run { text: key, style: Style { bold: true } })
    runs.push(Run { text: " {action}", style: Style { dim: true } })
  }

  ui.styled_text(runs, wraps: false)
}

fn overlay_of(state: App) -> Overlay {
  pointings = state.shown().plan.pointings
  var overlay = Overlay { focus: state.cursor, zoom: state.zoom }
  for index in state.shown().plan.in_filter() {
    overlay.marks.push(Mark {
      cell: state.grid().cell_at(pointings[index].pose.center),
      glyph: if index < state.plan().pointings.size { "+" } else { "*" },
    })
  }

  if state.browsed() is some(past) { overlay.traced = past.exposure }
  if state.mode is :outlining(placed) {
    overlay.path = state.draft_outline().map(corner => state.grid().cell_at(corner))
    for corner in placed {
      overlay.marks.push(Mark { cell: state.grid().cell_at(corner), glyph: "o" })
    }
  }

  if state.selected is some(index) {
    // While a nudge is on offer, the footprint is traced where it would go.
    overlay.traced = if state.mode is :offering_nudge(offered) {
      offered.after.plan.pointings[index].exposure()
    } else {
      pointings[index].exposure()
    }

    overlay.marks.push(Mark { cell: state.grid().cell_at(state.aim().center), glyph: "@" })
  } else {
    overlay.marks.push(Mark { cell: state.cursor, glyph: "X" })
  }

  overlay
}
