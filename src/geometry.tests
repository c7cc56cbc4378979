test "right angles are exact" {
  expect rotation(0) == Rotation { cos: unit, sin: 0 }
  expect rotation(90_000) == Rotation { cos: 0, sin: unit }
  expect rotation(180_000) == Rotation { cos: -unit, sin: 0 }
  expect rotation(270_000) == Rotation { cos: 0, sin: -unit }
}

test "at 90 degrees, the camera's y axis points east and its x axis south" {
  center = Point { east: 100, north: 200 }
  turn = rotation(90_000)
  expect turn.project(center, Point { east: 107, north: 200 }) == CameraPoint { x: 0, y: 7 * unit }
  expect turn.project(center, Point { east: 100, north: 195 }) == CameraPoint { x: 5 * unit, y: 0 }
}

test "an angle wraps around in both directions" {
  expect turned(0, -1000) == 359_000 and turned(359_500, 1000) == 500
}

test "rectangles that touch share no point" {
  low = Rect { low_x: 0, high_x: 10, low_y: 0, high_y: 10 }
  high = Rect { ..low, low_x: 10, high_x: 20 }
  on_edge = CameraPoint { x: 10 * unit, y: 0 }
  expect high.has(on_edge) and not low.has(on_edge) and not low.overlaps(high)
  expect low.overlaps(Rect { ..high, low_x: 9 })
}

test "the first cell is in the northeast corner" {
  grid = Grid { columns: 4, rows: 3, cell_arcseconds: 10 }
  expect grid.center_of(0, 0) == Point { east: 15_000, north: 10_000 }
  expect grid.center_of(3, 2) == Point { east: -15_000, north: -10_000 }
  expect not grid.has(grid.cell_at(Point { east: 20_001, north: 0 }))
}

test "a cell's center is in that cell" (grid: Grid, across: u16, down: u16) {
  cell = Cell { column: across % grid.columns, row: down % grid.rows }
  expect grid.cell_at(grid.center_of(cell.column, cell.row)) == cell
}
