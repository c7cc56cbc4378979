// Finds the cells that an exposure covers. A row of cells lands on the camera as a straight line,
// so the columns that cross a detector are found by division, without trying each cell on each
// detector.
import ./camera { Camera, Detector, Exposure }
import ./geometry { CameraPoint, Grid, Rect }

// The columns from `first` up to, but not including, `end`.
pub data Span { first: Int, end: Int }

// Where the centers of one row's cells land on the camera.
data Line { start: CameraPoint, step: CameraPoint }

fn Line.at(self, column: Int) -> CameraPoint {
  CameraPoint { x: @start.x + column * @step.x, y: @start.y + column * @step.y }
}

fn line_of(grid: Grid, pose: geometry.Pose, row: Int) -> Line {
  require 0 <= row < grid.rows

  claim every column in 0..grid.columns {
    result.at(column)
      == geometry.rotation(pose.angle).project(pose.center, grid.center_of(column, row))
  }

  turn = geometry.rotation(pose.angle)
  Line {
    start: turn.project(pose.center, grid.center_of(0, row)),
    step: CameraPoint { x: -grid.cell_size() * turn.cos, y: -grid.cell_size() * turn.sin },
  }
}

// Returns the columns, out of `count`, at which `start + column * step` is in `low..high`.
fn span_between(start: Int, step: Int, low: Int, high: Int, count: Int) -> Span {
  claim every column in 0..count {
    (result.first <= column < result.end) == (low <= start + column * step < high)
  }

  if step > 0 {
    Span { first: (low - start).ceil_div(step), end: (high - start).ceil_div(step) }
  } else if step < 0 {
    Span { first: (start - high).floor_div(-step) + 1, end: (start - low).floor_div(-step) + 1 }
  } else {
    Span { first: 0, end: if low <= start < high { count } else { 0 } }
  }
}

fn Line.span_in(self, area: Rect, count: Int) -> Span {
  claim 0 <= result.first and result.end <= count
  claim every column in 0..count {
    (result.first <= column < result.end) == area.has(@at(column))
  }

  unit = geometry.unit
  in_x = span_between(@start.x, @step.x, area.low_x * unit, area.high_x * unit, count)
  in_y = span_between(@start.y, @step.y, area.low_y * unit, area.high_y * unit, count)
  Span { first: max(0, max(in_x.first, in_y.first)), end: min(count, min(in_x.end, in_y.end)) }
}

spec fn is_live_at(detector: Detector, point: CameraPoint) -> Bool {
  detector.area.has(point) and not detector.dead_areas.any(dead => dead.has(point))
}

fn mark_detector(edit covered: List<Bool>, line: Line, detector: Detector) {
  claim covered.size == old covered.size
  claim every column in 0..covered.size {
    covered[column] == ((old covered)[column] or is_live_at(detector, line.at(column)))
  }

  span = line.span_in(detector.area, covered.size)
  if span.first >= span.end { return }

  // Whether each column of the span is outside all the dead areas.
  var is_live = List.filled(span.end - span.first, true)
  for done, dead in detector.dead_areas {
    invariant is_live.size == span.end - span.first
    invariant every column in span.first..span.end {
      is_live[column - span.first]
        == not detector.dead_areas[..done].any(earlier => earlier.has(line.at(column)))
    }

    gap = line.span_in(dead, covered.size)
    for column in max(gap.first, span.first)..min(gap.end, span.end) {
      is_live[column - span.first] = false
    }
  }

  for column in span.first..span.end {
    invariant covered.size == old covered.size
    invariant every other in 0..covered.size {
      covered[other]
        == ((old covered)[other] or (other < column and is_live_at(detector, line.at(other))))
    }

    if is_live[column - span.first] { covered[column] = true }
  }
}

// A box on the camera that all the cells' centers land in. It includes all its edges.
data Bounds { low: CameraPoint, high: CameraPoint }

spec fn Bounds.has(self, point: CameraPoint) -> Bool {
  @low.x <= point.x <= @high.x and @low.y <= point.y <= @high.y
}

fn Bounds.meets(self, area: Rect) -> Bool {
  unit = geometry.unit
  area.low_x * unit <= @high.x
    and @low.x < area.high_x * unit
    and area.low_y * unit <= @high.y
    and @low.y < area.high_y * unit
}

proof fn product_is_bounded(offset: Int, most: Int, factor: Int) {
  require -most <= offset <= most

  claim -most * factor.abs() <= offset * factor <= most * factor.abs()
}

fn bounds_of(grid: Grid, pose: geometry.Pose) -> Bounds {
  claim every row in 0..grid.rows {
    every column in 0..grid.columns {
      result.has(geometry.rotation(pose.angle).project(pose.center, grid.center_of(column, row)))
    }
  }

  turn = geometry.rotation(pose.angle)
  middle = turn.project(pose.center, geometry.Point { east: 0, north: 0 })
  corner = grid.center_of(0, 0)
  half_x = corner.east * turn.cos.abs() + corner.north * turn.sin.abs()
  half_y = corner.east * turn.sin.abs() + corner.north * turn.cos.abs()
  bounds = Bounds {
    low: CameraPoint { x: middle.x - half_x, y: middle.y - half_y },
    high: CameraPoint { x: middle.x + half_x, y: middle.y + half_y },
  }

  // No center is farther from the middle than the corner's, along either axis.
  prove every row in 0..grid.rows {
    every column in 0..grid.columns {
      bounds.has(turn.project(pose.center, grid.center_of(column, row)))
    }
  } by {
    spec point = grid.center_of(column, row)
    product_is_bounded(point.east, corner.east, turn.cos)
    product_is_bounded(point.east, corner.east, turn.sin)
    product_is_bounded(point.north, corner.north, turn.cos)
    product_is_bounded(point.north, corner.north, turn.sin)
  }

  bounds
}

// A quick look, without going through the rows.
pub fn may_cover(grid: Grid, instrument: Camera, exposure: Exposure) -> Bool {
  claim result or every row in 0..grid.rows {
    every column in 0..grid.columns {
      not camera.covers(instrument, exposure, grid.center_of(column, row))
    }
  }

  pose = exposure.pose else return false
  bounds = bounds_of(grid, pose)
  instrument.detectors.any(detector => bounds.meets(detector.area))
}

// Returns whether the exposure covers the center of each cell in this row.
pub fn covered_in_row(grid: Grid, instrument: Camera, exposure: Exposure, row: Int) -> List<Bool> {
  require 0 <= row < grid.rows

  claim result.size == grid.columns
  claim every column in 0..grid.columns {
    result[column] == camera.covers(instrument, exposure, grid.center_of(column, row))
  }

  var covered = List.filled(grid.columns, false)
  pose = exposure.pose else return covered
  line = line_of(grid, pose, row)
  for done, detector in instrument.detectors {
    invariant covered.size == grid.columns
    invariant every column in 0..grid.columns {
      covered[column] == any earlier in instrument.detectors[..done] {
        camera.sees(earlier, exposure, grid.center_of(column, row))
      }
    }

    if detector.is_working and not exposure.failed_detectors.has(detector.name) {
      mark_detector(edit covered, line, detector)
    }
  }

  covered
}
