// The state of the interface, and what the scientist can do to it. There are no ports here.
import ./field { Field }
import ./geometry { Cell, Grid }
import ./mosaic { Mosaic }
import ./plan { Plan }

const max_zoom = 64

pub data App { mosaic: Mosaic, cursor: Cell, zoom: Int = 1 }

pub fn App.new(take given: Field, take chosen: Plan) -> App {
  cursor = Cell { column: given.grid.columns / 2, row: given.grid.rows / 2 }
  App { mosaic: Mosaic.new(Frozen.of(given), chosen), cursor }
}

pub fn App.grid(self) -> Grid { @mosaic.field.grid }

// How many cells a long move covers.
pub fn App.stride(self) -> Int { max(5, max(@grid().columns, @grid().rows) / 25) }

// Puts the cursor on the nearest cell of the grid.
fn App.put_cursor(edit self, cell: Cell) {
  grid = @grid()
  @cursor = Cell {
    column: cell.column.clamp(0, grid.columns - 1),
    row: cell.row.clamp(0, grid.rows - 1),
  }
}

pub fn App.move(edit self, columns: Int, rows: Int) {
  @put_cursor(Cell { column: @cursor.column + columns, row: @cursor.row + rows })
}

pub fn App.zoom_in(edit self) { @zoom = min(@zoom * 2, max_zoom) }

pub fn App.zoom_out(edit self) { @zoom = max(@zoom / 2, 1) }
