// Finds the cells that an exposure covers. A row of cells lands on the camera as a straight line,
// so the columns that cross a detector are found by division, without trying each cell on each
// detector.
import ./camera { Camera, Detector, Exposure }
import ./geometry { CameraPoint, Grid, Rect }

// The columns from `first` up to, but not including, `end`.
pub data Span { first: Int, end: Int }

// Where the centers of one row's cells land on the camera.
data Line { start: CameraPoint, step: CameraPoint }

fn Line.at(self, column: Int) -> CameraPoint {
  CameraPoint { x: @start.x + column * @step.x, y: @start.y + column * @step.y }
}

fn line_of(grid: Grid, pose: geometry.Pose, row: Int) -> Line {
  require 0 <= row < grid.rows

  claim every column in 0..grid.columns {
    result.at(column)
      == geometry.rotation(pose.angle).project(pose.center, grid.center_of(column, row))
  }

  turn = geometry.rotation(pose.angle)
  Line {
    start: turn.project(pose.center, grid.center_of(0, row)),
    step: CameraPoint { x: -grid.cell_size() * turn.cos, y: -grid.cell_size() * turn.sin },
  }
}

// Returns the columns, out of `count`, at which `start + column * step` is in `low..high`.
fn span_between(start: Int, step: Int, low: Int, high: Int, count: Int) -> Span {
  claim every column in 0..count {
    (result.first <= column < result.end) == (low <= start + column * step < high)
  }

  if step > 0 {
    Span { first: (low - start).ceil_div(step), end: (high - start).ceil_div(step) }
  } else if step < 0 {
    Span { first: (start - high).floor_div(-step) + 1, end: (start - low).floor_div(-step) + 1 }
  } else {
    Span { first: 0, end: if low <= start < high { count } else { 0 } }
  }
}

fn Line.span_in(self, area: Rect, count: Int) -> Span {
  claim 0 <= result.first and result.end <= count
  claim every column in 0..count {
    (result.first <= column < result.end) == area.has(@at(column))
  }

  unit = geometry.unit
  in_x = span_between(@start.x, @step.x, area.low_x * unit, area.high_x * unit, count)
  in_y = span_between(@start.y, @step.y, area.low_y * unit, area.high_y * unit, count)
  Span { first: max(0, max(in_x.first, in_y.first)), end: min(count, min(in_x.end, in_y.end)) }
}

spec fn is_live_at(detector: Detector, point: CameraPoint) -> Bool {
  detector.area.has(point) and not detector.dead_areas.any(dead => dead.has(point))
}

fn mark_detector(edit covered: List<Bool>, line: Line, detector: Detector) {
  claim covered.size == old covered.size
  claim every column in 0..covered.size {
    covered[column] == ((old covered)[column] or is_live_at(detector, line.at(column)))
  }

  span = line.span_in(detector.area, covered.size)
  if span.first >= span.end { return }

  // Whether each column of the span is outside all the dead areas.
  var is_live = List.filled(span.end - span.first, true)
  for done, dead in detector.dead_areas {
    invariant is_live.size == span.end - span.first
    invariant every column in span.first..span.end {
      is_live[column - span.first]
        == not detector.dead_areas[..done].any(earlier => earlier.has(line.at(column)))
    }

    gap = line.span_in(dead, covered.size)
    for column in max(gap.first, span.first)..min(gap.end, span.end) {
      is_live[column - span.first] = false
    }
  }

  for column in span.first..span.end {
    invariant covered.size == old covered.size
    invariant every other in 0..covered.size {
      covered[other]
        == ((old covered)[other] or (other < column and is_live_at(detector, line.at(other))))
    }

    if is_live[column - span.first] { covered[column] = true }
  }
}

// One of the map's axes, as a direction on the camera.
data MapAxis { x: geometry.Fraction, y: geometry.Fraction }

// Whether the area, measured along the axis from the camera's center, meets `low..=high`.
fn MapAxis.meets(self, area: Rect, low: Int, high: Int) -> Bool {
  least = min(area.low_x * @x, area.high_x * @x) + min(area.low_y * @y, area.high_y * @y)
  most = max(area.low_x * @x, area.high_x * @x) + max(area.low_y * @y, area.high_y * @y)

  // This is only about `unit` squared, since sines are rounded.
  scale = i128(@x * @x + @y * @y)
  i128(least) * geometry.unit <= scale * high and scale * low <= i128(most) * geometry.unit
}

// An area meets any stretch that one of its points is in.
proof fn meets_at(axis: MapAxis, area: Rect, point: CameraPoint, at: Int, low: Int, high: Int) {
  require point.x * axis.x + point.y * axis.y == (axis.x * axis.x + axis.y * axis.y) * at
  require low <= at <= high

  claim if area.has(point) and axis.meets(area, low, high) returns is_met { is_met }
}

// Whether the box around the area, as it lies on the map, meets the patch.
fn may_reach(grid: Grid, aim: geometry.Point, turn: geometry.Rotation, area: Rect) -> Bool {
  claim result or every row in 0..grid.rows {
    every column in 0..grid.columns { not area.has(turn.project(aim, grid.center_of(column, row))) }
  }

  (east, north) = (MapAxis { x: turn.cos, y: turn.sin }, MapAxis { x: -turn.sin, y: turn.cos })
  corner = grid.center_of(0, 0)
  meets_east = east.meets(area, -corner.east - aim.east, corner.east - aim.east)
  meets_north = north.meets(area, -corner.north - aim.north, corner.north - aim.north)
  prove every row in 0..grid.rows {
    every column in 0..grid.columns {
      if area.has(turn.project(aim, grid.center_of(column, row))) { meets_east and meets_north }
    }
  } by {
    spec center = grid.center_of(column, row)
    spec landed = turn.project(aim, center)
    meets_at(
      east,
      area,
      landed,
      center.east - aim.east,
      -corner.east - aim.east,
      corner.east - aim.east,
    )
    meets_at(
      north,
      area,
      landed,
      center.north - aim.north,
      -corner.north - aim.north,
      corner.north - aim.north,
    )
  }

  meets_east and meets_north
}

// Returns false only if the exposure covers no cell's center. It's a quick look that doesn't go
// through the rows, so it may return true for one that covers none.
pub fn may_cover(grid: Grid, instrument: Camera, exposure: Exposure) -> Bool {
  claim result or every row in 0..grid.rows {
    every column in 0..grid.columns {
      not camera.covers(instrument, exposure, grid.center_of(column, row))
    }
  }

  pose = exposure.pose else return false
  turn = geometry.rotation(pose.angle)
  instrument.detectors.any(detector => may_reach(grid, pose.center, turn, detector.area))
}

// Returns whether the exposure covers the center of each cell in this row.
pub fn covered_in_row(grid: Grid, instrument: Camera, exposure: Exposure, row: Int) -> List<Bool> {
  require 0 <= row < grid.rows

  claim result.size == grid.columns
  claim every column in 0..grid.columns {
    result[column] == camera.covers(instrument, exposure, grid.center_of(column, row))
  }

  var covered = List.filled(grid.columns, false)
  pose = exposure.pose else return covered
  line = line_of(grid, pose, row)
  for done, detector in instrument.detectors {
    invariant covered.size == grid.columns
    invariant every column in 0..grid.columns {
      covered[column] == any earlier in instrument.detectors[..done] {
        camera.sees(earlier, exposure, grid.center_of(column, row))
      }
    }

    if detector.is_working and not exposure.failed_detectors.has(detector.name) {
      mark_detector(edit covered, line, detector)
    }
  }

  covered
}
