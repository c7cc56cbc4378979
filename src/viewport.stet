// Which cells each pixel of the map shows. A pixel is half of a character, and so is about square.
import ./footprint { Span }
import ./geometry { Cell, Grid }

// How one direction of the map is laid on the screen. `pixels` pixels show `cells` cells, and the
// grid starts at pixel `start`.
pub data Scale { cells: Int, pixels: Int, start: Int, side: Int }

pub data Viewport { across: Scale, down: Scale }

// At a `zoom` of 1 the whole grid fits. Beyond that, the view follows `focus`.
pub fn Viewport.new(grid: Grid, width: Int, height: Int, zoom: Int, focus: Cell) -> Viewport {
  require width >= 1, height >= 1, zoom >= 1

  is_wide = grid.columns * height > grid.rows * width
  (side, room) = if is_wide { (Int(grid.columns), width) } else { (Int(grid.rows), height) }

  // Once a cell is larger than a pixel, it takes a whole number of them, so that all look alike.
  (cells, pixels) = if room * zoom >= side { (1, room * zoom / side) } else { (side, room * zoom) }
  Viewport {
    across: scale_for(cells, pixels, grid.columns, width, focus.column),
    down: scale_for(cells, pixels, grid.rows, height, focus.row),
  }
}

fn scale_for(cells: Int, pixels: Int, side: Int, room: Int, focus: Int) -> Scale {
  extent = (side * pixels).ceil_div(cells)
  focus_pixel = Scale { cells, pixels, start: 0, side }.pixel_of(focus)
  start = if extent <= room {
    (room - extent) / 2
  } else {
    (room / 2 - focus_pixel).clamp(room - extent, 0)
  }

  Scale { cells, pixels, start, side }
}

// The cells that a pixel shows, which are none if it's off the grid.
pub fn Scale.cells_at(self, pixel: Int) -> Span {
  first = ((pixel - @start) * @cells).floor_div(@pixels)
  end = max(first + 1, ((pixel - @start + 1) * @cells).floor_div(@pixels))
  Span { first: max(first, 0), end: min(end, @side) }
}

// A pixel that shows this cell.
pub fn Scale.pixel_of(self, cell: Int) -> Int {
  last = ((cell + 1) * @pixels - 1).floor_div(@cells)
  @start + last - @pixels / @cells / 2
}

test "the whole grid is in view at first, and the focus at any zoom" (
  grid: Grid,
  width: u8,
  height: u8,
  doublings: u8,
  at: u16,
) {
  (room_across, room_down, zoom) = (Int(width) + 1, Int(height) + 1, 1 << (Int(doublings) % 7))
  focus = Cell { column: at % grid.columns, row: at % grid.rows }
  view = Viewport.new(grid, room_across, room_down, zoom, focus)
  for (along, room, cell) in [
    (view.across, room_across, focus.column),
    (view.down, room_down, focus.row),
  ] {
    pixel = along.pixel_of(cell)
    expect 0 <= pixel < room and along.cells_at(pixel).first <= cell < along.cells_at(pixel).end
    if zoom == 1 {
      expect along.pixel_of(0) >= 0 and along.pixel_of(along.side - 1) < room
    }
  }
}
