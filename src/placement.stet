// Looks for the cell on which an upright pointing takes away the most missing seconds. The work is
// done in slices, so that keys can be handled in between.
//
// A shift by whole cells keeps the footprint's shape, so that's traced once. It's then a signed sum
// of quarter planes, one at each of its corners, and a table has the gain from every quarter plane.
// So trying a cell takes one lookup for each corner.
import ./camera { Exposure }
import ./field { PlannedSeconds }
import ./footprint
import ./geometry { Cell, Grid, Pose }
import ./mosaic { Mosaic }

// `gain` is how many missing seconds a pointing takes away if it's centered on `cell`.
pub data Place { cell: Cell, gain: Int }

// Among equal gains, the nearest to the patch's center comes first, then the northernmost, and then
// the easternmost.
fn Place.rank(self, grid: Grid) -> (Int, Int, Int, Int) {
  east = grid.columns - 1 - 2 * @cell.column
  north = grid.rows - 1 - 2 * @cell.row
  (-@gain, east * east + north * north, -north, -east)
}

// Stands for all the cells that are at least this far to the right of the footprint's center, and
// at least this far below it.
data Corner { columns: Int, rows: Int, is_added: Bool }

// A row's best place. Gains only fall as pointings are added, so one that's stale is still a bound.
data Leader { place: Place, is_stale: Bool }

pub type Search {
  seconds: PlannedSeconds,
  // The corners of the rows that have been traced, from the top, and the last of those rows.
  corners: List<Corner> = [],
  traced_count: Int = 0,
  last_traced: List<Bool>,
  // The gain from covering each cell and all that are below it or to its right, or both. It's
  // frozen because the interface copies its state at each event.
  quarters: Frozen<List<List<Int>>>,
  leaders: List<Leader>,
}

pub fn Search.new(now: Mosaic, seconds: PlannedSeconds) -> Search {
  grid = now.field.grid
  Search {
    seconds,
    last_traced: List.filled(2 * grid.columns - 1, false),
    quarters: Frozen.of(quarter_gains(now, seconds)),
    leaders: List.filled_by(grid.rows, row => Leader {
      place: Place { cell: Cell { column: 0, row }, gain: Int.max_value() },
      is_stale: true,
    }),
  }
}

// Carries on from `now`, which is the last mosaic with one more pointing. Stamping that one is paid
// for here.
pub fn Search.catch_up(edit self, now: Mosaic, edit budget: Int) {
  @quarters = Frozen.of(quarter_gains(now, @seconds))
  for edit leader in @leaders { leader.is_stale = true }
  budget -= now.field.grid.rows * work_to_stamp_row(now)
}

// Returns the best place, or none if the budget runs out first, and then the next call goes on from
// there. The budget is counted in lookups.
pub fn Search.best(edit self, now: Mosaic, edit budget: Int) -> Place? {
  grid = now.field.grid
  while budget > 0 {
    if @traced_count < 2 * grid.rows - 1 {
      @trace_row(now)
      budget -= work_to_stamp_row(now)
      continue
    }

    first = @leaders.min_by(each => each.place.rank(grid)) else panic("a grid has a row")
    if not first.is_stale { return first.place }
    row = first.place.cell.row
    @leaders[row] = Leader { place: @best_in_row(grid, row), is_stale: false }
    budget -= @corners.size * grid.columns + work_per_item * (grid.columns + grid.rows)
  }

  none
}

// Roughly how many lookups take as long as any other work on one cell or one rectangle.
const work_per_item = 50

fn work_to_stamp_row(now: Mosaic) -> Int {
  rectangles = now.field.camera.detectors.sum(detector => 1 + detector.dead_areas.size)
  work_per_item * (now.field.grid.columns + rectangles)
}

fn Search.trace_row(edit self, now: Mosaic) {
  grid = now.field.grid
  rows = @traced_count - (grid.rows - 1)
  covered = footprint_row(now, rows)
  var before = 0
  for index, is_covered in covered {
    change = Int(is_covered) - Int(@last_traced[index])
    for _ in 0..(change - before).abs() {
      @corners.push(Corner { columns: index - (grid.columns - 1), rows, is_added: change > before })
    }

    before = change
  }

  @last_traced = covered
  @traced_count += 1
}

// Returns what an upright footprint covers this many rows below its center, as far to each side as
// the patch is wide. Each half is what it covers from one of the patch's corners.
fn footprint_row(now: Mosaic, rows: Int) -> List<Bool> {
  grid = now.field.grid
  center_row = if rows < 0 { grid.rows - 1 } else { 0 }
  halves = [grid.columns - 1, 0].map(column => {
    pose = Pose { center: grid.center_of(column, center_row) }
    exposure = Exposure { pose, filter: now.plan.filter, seconds: 0 }
    footprint.covered_in_row(grid, now.field.camera, exposure, center_row + rows)
  })

  halves[0] + halves[1][1..]
}

fn quarter_gains(now: Mosaic, seconds: Int) -> List<List<Int>> {
  (grid, goal) = (now.field.grid, now.goal())
  var quarters = List<List<Int>>(), sums = List.filled(grid.columns, 0)
  for row in reverse 0..grid.rows {
    var in_row = 0
    for column, total in reverse now.depth.totals[row] {
      if now.target[row][column] and total < goal { in_row += min(goal - total, seconds) }
      sums[column] += in_row
    }

    quarters.push(copy sums)
  }

  quarters.reverse()
  quarters
}

fn Search.best_in_row(self, grid: Grid, row: Int) -> Place {
  var added = List.filled(grid.columns, 0), taken = List.filled(grid.columns, 0)
  for corner in @corners {
    // A quarter plane that starts below the patch has none of it, and one from above has every row.
    if row + corner.rows >= grid.rows { break }
    edit sums = if corner.is_added { added } else { taken }
    add_shifted(edit sums, @quarters.value[max(row + corner.rows, 0)], corner.columns)
  }

  places = List.filled_by(grid.columns, column => Place {
    cell: Cell { column, row },
    gain: added[column] - taken[column],
  })

  places.min_by(place => place.rank(grid)) else panic("a grid has a column")
}

// Adds to each column the quarter that starts `shift` columns to its right. One that starts left of
// the patch has every column, and one that starts right of it has none.
//
// A guard would keep these loops from being vectorized. They can't overflow: the whole patch gains
// under 2^39 seconds, and under 2^24 corners have each sign.
simd fn add_shifted(edit sums: [Int], quarters: [Int], shift: Int) {
  require sums.size == quarters.size, -sums.size < shift < sums.size

  (first, end) = (max(-shift, 0), sums.size - max(shift, 0))
  whole = quarters[0]
  for column in 0..first { sums[column] +%= whole }

  edit moved = sums[first..end]
  source = quarters[first + shift..end + shift]
  for index in 0..moved.size { moved[index] +%= source[index] }
}
