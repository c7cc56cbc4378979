// The numbers beside the map.
import extra/term_ui as ui
import extra/tui { Run, Style }
import ./app { App }
import ./bands { Band }
import ./mosaic { Mosaic }
import ./plan { Plan }
import ./sky_map { Rendering }

const width = 28
const heading = Style { bold: true }

// The most rows that the sidebar takes with its separators, besides those about the night.
const other_rows = 21

pub fn show(edit state: App, rendering: Rendering) {
  ui.with_size(width: :fixed(width), (_, rows) => {
    night = night_rows(state.shown().plan)

    // On a short screen the separators make way for the numbers.
    has_room = rows >= other_rows + night.size

    // An offer leaves the fewest rows, so there the bar makes way for the warning about the night.
    has_bar = has_room or state.mode.offered_fill() is none or state.shown().plan.overrun() is none
    ui.label(state.mosaic().field.name, style: heading)
    ui.label("Filter {state.plan().filter}, goal {state.mosaic().goal().with_commas()} s")
    shortfall(state.shown(), has_bar)
    for (text, style) in night { ui.label(text, style: style) }
    if has_room { ui.separator() }
    if state.mode is :browsing(place) {
      state.highlight(archive_list(state, place))
      return
    }

    legend(state.shown(), rendering)
    if has_room { ui.separator() }
    readout(state)
    if has_room { ui.separator() }
    new_time(state)
  })
}

fn night_rows(chosen: Plan) -> List<(Text, Style)> {
  var used = "{chosen.time_used().with_commas()} s used"
  if chosen.night > 0 { used += " of {chosen.night.with_commas()}" }
  var rows: List<(Text, Style)> = [(used, Style {})]
  if chosen.overrun() is some(over) {
    rows.push(("{over.with_commas()} s over the night", Style { color: :red, bold: true }))
  }

  if chosen.overhead > 0 {
    rows.push(("Overhead {chosen.overhead.with_commas()} s each", Style { dim: true }))
  }

  rows
}

// Returns the place that's highlighted after any key that the list took.
fn archive_list(state: App, place: Size) -> Size {
  indexes = state.archive_in_filter()
  ui.list("archive", indexes.size, place, row => {
    past = state.mosaic().field.archive[indexes[row]]
    is_rejected = state.plan().rejects(past)
    ui.row(gap: 1, () => {
      ui.label(past.id, style: Style { strike: is_rejected }, width: :fill)
      ui.label(if is_rejected { "rejected" } else { "{past.exposure.seconds} s" })
    })
  })
}

fn shortfall(shown: Mosaic, has_bar: Bool) {
  (size, short) = (shown.target_size(), shown.short_count)
  if size == 0 {
    return ui.label("No target cells yet", style: Style { color: :yellow })
  }

  if short == 0 {
    ui.label("All {size.with_commas()} cells are deep", style: Style { color: :green, bold: true })
  } else {
    ui.label("{short} of {size} cells short", style: Style { color: :yellow, bold: true })
  }

  if has_bar {
    ui.progress_bar(size - short, size, style: Style { color: :green })
  }
}

// Each band's color, the total at which it starts, and how many target cells are in it.
fn legend(shown: Mosaic, rendering: Rendering) {
  counts = band_counts(shown)
  for band in reverse Band.all {
    least = band.least(shown.goal())

    // With a goal of a few seconds, some bands have no total to themselves.
    if bands.band_of(least, shown.goal()) != band { continue }
    swatch = match rendering {
      :colors => Run { text: "██", style: Style { color: band.rgb.color() } }
      :glyphs => Run { text: band.glyph.repeat(2), style: Style { color: band.basic } }
    }

    range = if band is :empty { "0 s" } else { "{least}+ s" }
    count = if counts[Int(band)] == 0 { "" } else { "{counts[Int(band)]}" }
    ui.styled_text(
      [swatch, Run { text: " {range.pad_end(14)}{count.pad_start(width - 17)}" }],
      wraps: false,
    )
  }
}

fn band_counts(shown: Mosaic) -> List<Int> {
  starts = Band.all.map(band => band.least(shown.goal()))
  var counts = List.filled(starts.size, 0)
  for row, wanted in shown.target {
    for column, total in shown.depth.totals[row] {
      if wanted[column] { counts[starts.count(least => total >= least) - 1] += 1 }
    }
  }

  counts
}

fn readout(state: App) {
  shown = state.shown()
  aim = state.aim()
  if state.selected is some(index) {
    // This wraps, since the end of a long one is the angle.
    ui.text(
      "@ No. {index + 1}, {shown.plan.pointings[index].seconds} s at {state.aim_degrees()}°",
      style: heading,
    )
  } else {
    ui.label("X Cursor", style: heading)
  }

  (ra, dec) = shown.field.center.position_of(aim.center).texts(5)
  ui.label("RA, Dec {ra} {dec}")
  cell = state.grid().cell_at(aim.center)
  if not state.grid().has(cell) { return ui.label("Off the patch") }
  ui.label("Depth here {shown.depth.totals[cell.row][cell.column].with_commas()} s")
}

fn new_time(state: App) {
  chosen = state.shown().plan
  places = chosen.in_filter()
  seconds = places.sum(index => Int(chosen.pointings[index].seconds))
  ui.label("{places.size.with_noun("pointing", "pointings")}, {seconds.with_commas()} s in all")
  ui.label("The next gets {state.seconds} s", style: Style { dim: true })
}
