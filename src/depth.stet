// The exposure time that has accumulated in each cell.
import ./camera { Camera, Exposure, seconds_from, total_at }
import ./footprint
import ./geometry { Grid, Point }

pub type Depth {
  pub readonly grid: Grid,
  pub readonly camera: Camera,
  pub readonly filter: Text,
  pub readonly exposures: List<Exposure>,
  // Seconds, by row and then by column.
  pub readonly totals: List<List<Int>>,
}
  // Each total is exactly the seconds from working detectors that cover the cell's center.
  claim fits(@totals, @grid) and every row in 0..@grid.rows {
    every column in 0..@grid.columns {
      @totals[row][column] == total_at(@camera, @exposures, @filter, @grid.center_of(column, row))
    }
  }

pub spec fn fits<T: Exact>(cells: [[T]], grid: Grid) -> Bool {
  cells.size == grid.rows and every row in 0..grid.rows { cells[row].size == grid.columns }
}

pub fn Depth.new(grid: Grid, camera: Camera, filter: Str, take exposures: List<Exposure>) -> Depth {
  claim result.grid == grid and result.camera == camera
  claim result.filter == filter and result.exposures == exposures

  var totals = List.filled(grid.rows, List.filled(grid.columns, 0))
  add_all(edit totals, grid, camera, filter, exposures, 1)
  Depth { grid, camera, filter, exposures, totals }
}

// Only the stretch of the list that differs is stamped again, so moving one pointing is as quick
// over a large archive as over a small one.
pub fn Depth.set_exposures(edit self, take exposures: List<Exposure>) {
  claim @grid == old @grid and @camera == old @camera and @filter == old @filter
  claim @exposures == exposures

  (head, tail) = common_ends(@exposures, exposures)
  removed = @exposures[head..@exposures.size - tail]
  added = exposures[head..exposures.size - tail]

  add_all(edit @totals, @grid, @camera, @filter, removed, -1)
  add_all(edit @totals, @grid, @camera, @filter, added, 1)
  @exposures = exposures
}

// Returns how many items the lists have in common at the start, and how many more at the end.
fn common_ends(a: [Exposure], b: [Exposure]) -> (Size, Size) {
  claim result.0 + result.1 <= min(a.size, b.size)
  claim a[..result.0] == b[..result.0]
  claim a[a.size - result.1..] == b[b.size - result.1..]

  shorter = min(a.size, b.size)
  var head: Size = 0, tail: Size = 0
  while head < shorter and a[head] == b[head] { head += 1 }

  while head + tail < shorter and a[a.size - 1 - tail] == b[b.size - 1 - tail] { tail += 1 }

  (head, tail)
}

// Adds the exposures to the totals if `sign` is 1, or takes them away if it's -1.
fn add_all(
  edit totals: List<List<Int>>,
  grid: Grid,
  camera: Camera,
  filter: Str,
  exposures: [Exposure],
  sign: Int,
) {
  proved require fits(totals, grid), sign == 1 or sign == -1

  claim fits(totals, grid)
  claim every row in 0..grid.rows {
    every column in 0..grid.columns {
      totals[row][column]
        == (old totals)[row][column]
          + sign * total_at(camera, exposures, filter, grid.center_of(column, row))
    }
  }

  counted = those_that_count(grid, camera, filter, exposures)
  for row in 0..grid.rows {
    invariant fits(totals, grid)
    invariant every later in row..grid.rows { totals[later] == (old totals)[later] }
    invariant every done in 0..row {
      every column in 0..grid.columns {
        totals[done][column]
          == (old totals)[done][column]
            + sign * total_at(camera, exposures, filter, grid.center_of(column, done))
      }
    }

    seconds = row_totals(grid, camera, filter, counted, row)
    totals[row] =
      List.filled_by(grid.columns, column => totals[row][column] + sign * seconds[column])
  }
}

// An archive may list a whole survey, so those that plainly add nothing are left out once, and not
// on every row.
fn those_that_count(
  grid: Grid,
  camera: Camera,
  filter: Str,
  exposures: [Exposure],
) -> List<Exposure> {
  claim every exposure in result { not exposure.is_rejected and exposure.filter == filter }
  claim every row in 0..grid.rows {
    every column in 0..grid.columns {
      total_at(camera, result, filter, grid.center_of(column, row))
        == total_at(camera, exposures, filter, grid.center_of(column, row))
    }
  }

  exposures.filter(
    exposure => not exposure.is_rejected
      and exposure.filter == filter
      and footprint.may_cover(grid, camera, exposure)
  )
}

fn row_totals(
  grid: Grid,
  camera: Camera,
  filter: Str,
  exposures: [Exposure],
  row: Int,
) -> List<Int> {
  require 0 <= row < grid.rows
  proved require every exposure in exposures {
    not exposure.is_rejected and exposure.filter == filter
  }

  claim result.size == grid.columns
  claim every column in 0..grid.columns {
    result[column] == total_at(camera, exposures, filter, grid.center_of(column, row))
  }

  var totals = List.filled(grid.columns, 0)
  for done, exposure in exposures {
    invariant totals.size == grid.columns
    invariant every column in 0..grid.columns {
      totals[column] == total_at(camera, exposures[..done], filter, grid.center_of(column, row))
    }

    prove not exposure.is_rejected and exposure.filter == filter
    add_where(edit totals, footprint.covered_in_row(grid, camera, exposure, row), exposure.seconds)
  }

  totals
}

fn add_where(edit totals: List<Int>, covered: [Bool], seconds: Int) {
  require covered.size == totals.size

  claim totals.size == old totals.size
  claim every column in 0..totals.size {
    totals[column] == (old totals)[column] + if covered[column] { seconds } else { 0 }
  }

  for column, is_covered in covered {
    if is_covered { totals[column] += seconds }
  }
}

// A rejected exposure changes no total, wherever it is in the list.
pub proof fn rejected_adds_nothing(
  camera: Camera,
  before: [Exposure],
  bad: Exposure,
  after: [Exposure],
  filter: Str,
  at: Point,
) {
  require bad.is_rejected

  claim total_at(camera, before + [bad] + after, filter, at)
    == total_at(camera, before + after, filter, at)
}

// Nor does one that was aimed too far away to be on the map.
pub proof fn off_the_map_adds_nothing(
  camera: Camera,
  before: [Exposure],
  far: Exposure,
  after: [Exposure],
  filter: Str,
  at: Point,
) {
  require far.pose is none

  claim total_at(camera, before + [far] + after, filter, at)
    == total_at(camera, before + after, filter, at)
}

// No point is credited with more time than the shutter was open, or with less than none.
pub proof fn no_time_is_invented(camera: Camera, exposures: [Exposure], filter: Str, at: Point) {
  claim 0 <= total_at(camera, exposures, filter, at) <= exposures.sum(exposure => exposure.seconds)
}
