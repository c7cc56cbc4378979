// Paints the depth of a mosaic, with north up and east to the left.
import extra/tui { Frame, Style }
import ./bands { Band, Rgb }
import ./camera { Exposure }
import ./footprint { Span }
import ./geometry { Cell }
import ./mosaic { Mosaic }
import ./viewport { Viewport }

// A character that's drawn over a cell.
pub data Mark { cell: Cell, glyph: Text }

// What to show besides the depth.
pub data Overlay {
  focus: Cell,
  zoom: Int = 1,
  marks: List<Mark> = [],
  // An exposure whose working detectors are outlined.
  traced: Exposure? = none,
  // The corners of a closed line.
  path: List<Cell> = [],
}

// With `colors`, a character shows two pixels. With `glyphs`, its shape gives their depth.
pub type Rendering = colors | glyphs

data Pixel { band: Band, is_dimmed: Bool }

const night = Rgb { red: 12, green: 12, blue: 20 }
const white = Rgb { red: 255, green: 255, blue: 255 }

pub fn paint(edit frame: Frame, shown: Mosaic, overlay: Overlay, rendering: Rendering) {
  if frame.columns == 0 or frame.rows == 0 { return }

  view = Viewport.new(shown.field.grid, frame.columns, 2 * frame.rows, overlay.zoom, overlay.focus)
  var lit = if overlay.traced is some(exposure) {
    edges_of(covered_pixels(shown, view, exposure, frame.columns, 2 * frame.rows))
  } else {
    Set<(Int, Int)>()
  }

  corners =
    overlay.path.map(cell => (view.across.pixel_of(cell.column), view.down.pixel_of(cell.row)))
  for index, corner in corners {
    add_line(edit lit, corner, corners[(index + 1) % corners.size])
  }

  for row in 0..frame.rows {
    upper = view.down.cells_at(2 * row)
    lower = view.down.cells_at(2 * row + 1)
    for column in 0..frame.columns {
      across = view.across.cells_at(column)
      (is_top_lit, is_bottom_lit) = (lit.has((column, 2 * row)), lit.has((column, 2 * row + 1)))
      match rendering {
        :colors => {
          top = color_of(pixel_at(shown, across, upper), is_top_lit)
          bottom = color_of(pixel_at(shown, across, lower), is_bottom_lit)
          frame.put(column, row, "▀", Style { color: top.color(), background: bottom.color() })
        }
        :glyphs => {
          pixel = pixel_at(shown, across, Span { first: upper.first, end: lower.end }) else continue
          frame.put(column, row, pixel.band.glyph, Style {
            color: pixel.band.basic,
            dim: pixel.is_dimmed,
            reverse: is_top_lit or is_bottom_lit,
          })
        }
      }
    }
  }

  mark_style = Style { color: white.color(), background: night.color(), bold: true }
  for mark in overlay.marks {
    row = view.down.pixel_of(mark.cell.row).floor_div(2)
    frame.put(view.across.pixel_of(mark.cell.column), row, mark.glyph, mark_style)
  }
}

// A pixel shows the mean of its cells, or of just its target cells if it has any. If one of those
// is short, time beyond the goal is left out of the mean, so that a deep neighbor can't hide a gap.
fn pixel_at(shown: Mosaic, across: Span, down: Span) -> Pixel? {
  goal = shown.goal()
  var count = 0, sum = 0, wanted_count = 0, wanted_sum = 0, useful_sum = 0
  for row in down.first..down.end {
    for column in across.first..across.end {
      total = shown.depth.totals[row][column]
      count += 1
      sum += total
      if shown.target[row][column] {
        wanted_count += 1
        wanted_sum += total
        useful_sum += min(total, goal)
      }
    }
  }

  if count == 0 { return none }
  if wanted_count == 0 {
    return Pixel {
      band: bands.band_of(sum / count, goal),
      is_dimmed: not shown.plan.outline.is_empty(),
    }
  }

  has_short_cell = useful_sum < wanted_count * goal
  mean = if has_short_cell { useful_sum / wanted_count } else { wanted_sum / wanted_count }
  Pixel { band: bands.band_of(mean, goal), is_dimmed: false }
}

fn color_of(pixel: Pixel?, is_lit: Bool) -> Rgb {
  shown = pixel else return night
  base = if shown.is_dimmed { shown.band.rgb.mixed(night, 62) } else { shown.band.rgb }
  if is_lit { base.mixed(white, 50) } else { base }
}

// Returns whether the exposure covers the middle cell of each pixel, by row and then by column.
fn covered_pixels(
  shown: Mosaic,
  view: Viewport,
  exposure: Exposure,
  width: Int,
  height: Int,
) -> List<List<Bool>> {
  List.filled_by(height, y => {
    row = middle(view.down.cells_at(y)) else return List.filled(width, false)
    covered = footprint.covered_in_row(shown.field.grid, shown.field.camera, exposure, row)
    List.filled_by(width, x => middle(view.across.cells_at(x)) is some(column) and covered[column])
  })
}

fn middle(span: Span) -> Int? {
  if span.first < span.end { (span.first + span.end - 1) / 2 } else { none }
}

// The covered pixels that are next to one that isn't.
fn edges_of(covered: [List<Bool>]) -> Set<(Int, Int)> {
  var edges = Set<(Int, Int)>()
  for y, row in covered {
    for x, is_covered in row {
      around = [(x - 1, y), (x + 1, y), (x, y - 1), (x, y + 1)]
      if is_covered and around.any(((i, j)) => covered.get(j)?.get(i) == some(false)) {
        edges.add((x, y))
      }
    }
  }

  edges
}

fn add_line(edit pixels: Set<(Int, Int)>, from: (Int, Int), to: (Int, Int)) {
  (across, down) = (to.0 - from.0, to.1 - from.1)
  steps = max(across.abs(), down.abs())
  for step in 0..steps {
    pixels.add(
      (
        from.0 + (across * step + steps / 2).floor_div(steps),
        from.1 + (down * step + steps / 2).floor_div(steps),
      )
    )
  }
}
