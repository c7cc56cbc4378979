// A plan laid over a field, with the depth, the target and the shortfall that follow from the two.
import ./camera
import ./depth { Depth, fits }
import ./field { Field }
import ./geometry { Point }
import ./plan { Plan }
import ./target

pub type Mosaic {
  pub readonly field: Frozen<Field>,
  pub readonly plan: Plan,
  pub readonly depth: Depth,
  // Whether each cell is in the target, by row and then by column.
  pub readonly target: List<List<Bool>>,
  // How many target cells are below the goal.
  pub readonly short_count: Int,
}
  // Nothing here is ever out of date.
  claim @depth.grid == @field.grid and @depth.camera == @field.camera
  claim @depth.filter == @plan.filter and @depth.exposures == @plan.exposures(@field.archive)
  claim @depth.exposures == @plan.exposures_with(@field.archive, [])
  claim fits(@target, @field.grid) and @target == target.cells(@field.grid, @plan.outline)
  claim @short_count == short_cells(@depth.totals, @target, @plan.goal(@field.value), @target.size)

// The number of target cells in the first `rows` rows whose totals are below the goal.
spec fn short_cells(totals: [[Int]], wanted: [[Bool]], goal: Int, rows: Int) -> Int {
  if rows <= 0 or rows > totals.size or rows > wanted.size { return 0 }
  short_cells(totals, wanted, goal, rows - 1)
    + short_in_row(totals[rows - 1], wanted[rows - 1], goal, wanted[rows - 1].size)
}

spec fn short_in_row(totals: [Int], wanted: [Bool], goal: Int, columns: Int) -> Int {
  if columns <= 0 or columns > totals.size or columns > wanted.size { return 0 }
  short_in_row(totals, wanted, goal, columns - 1)
    + if wanted[columns - 1] and totals[columns - 1] < goal { 1 } else { 0 }
}

fn count_short(totals: [List<Int>], wanted: [List<Bool>], goal: Int) -> Int {
  claim result == short_cells(totals, wanted, goal, wanted.size)

  var count = 0
  for row in 0..wanted.size { count += count_short_in_row(totals[row], wanted[row], goal) }

  count
}

fn count_short_in_row(totals: [Int], wanted: [Bool], goal: Int) -> Int {
  require totals.size == wanted.size

  claim result == short_in_row(totals, wanted, goal, wanted.size)

  var count = 0
  for column in 0..wanted.size {
    if wanted[column] and totals[column] < goal { count += 1 }
  }

  count
}

pub fn Mosaic.new(take given: Frozen<Field>, take chosen: Plan) -> Mosaic {
  claim identical(result.field, given) and identical(result.plan, chosen)

  sums = Depth.new(given.grid, given.camera, chosen.filter, chosen.exposures(given.archive))
  wanted = target.cells(given.grid, chosen.outline)
  short_count = count_short(sums.totals, wanted, chosen.goal(given.value))
  Mosaic { field: given, plan: chosen, depth: sums, target: wanted, short_count }
}

// Every change comes through here, and only what it affects is worked out again.
pub fn Mosaic.set_plan(edit self, take chosen: Plan) {
  claim identical(@field, old @field) and identical(@plan, chosen)

  exposures = chosen.exposures(@field.archive)
  if chosen.filter == @plan.filter {
    @depth.set_exposures(exposures)
  } else {
    @depth = Depth.new(@field.grid, @field.camera, chosen.filter, exposures)
  }

  if chosen.outline != @plan.outline { @target = target.cells(@field.grid, chosen.outline) }
  @short_count = count_short(@depth.totals, @target, chosen.goal(@field.value))
  @plan = chosen
}

pub fn Mosaic.goal(self) -> field.Goal {
  claim result == goal_in(self)

  @plan.goal(@field.value)
}

pub fn Mosaic.target_size(self) -> Int { @target.sum(row => row.count(is_wanted => is_wanted)) }

// What the short cells lack of the goal, all together.
pub fn Mosaic.missing_seconds(self) -> Int {
  claim result == missing_under(@field.value, @plan, @depth.exposures)

  var missing = 0
  for row in 0..@target.size {
    proof lacks_agree(self, @field.grid.columns, row)
    missing += missing_in_row(@depth.totals[row], @target[row], @goal())
  }

  missing
}

spec fn lack_in_row(totals: [Int], wanted: [Bool], goal: Int, columns: Int) -> Int {
  if columns <= 0 or columns > totals.size or columns > wanted.size { return 0 }
  lack_in_row(totals, wanted, goal, columns - 1)
    + if wanted[columns - 1] { max(goal - totals[columns - 1], 0) } else { 0 }
}

fn missing_in_row(totals: [Int], wanted: [Bool], goal: Int) -> Int {
  require totals.size == wanted.size

  claim result == lack_in_row(totals, wanted, goal, wanted.size)

  var missing = 0
  for column in 0..wanted.size {
    if wanted[column] and totals[column] < goal { missing += goal - totals[column] }
  }

  missing
}

// The totals are exact for the archive and the plan as they are now.
pub proof fn totals_are_exact(shown: Mosaic, column: Int, row: Int) {
  require 0 <= column < shown.field.grid.columns, 0 <= row < shown.field.grid.rows

  claim shown.depth.totals[row][column] == camera.total_at(
    shown.field.camera,
    shown.plan.exposures(shown.field.archive),
    shown.plan.filter,
    shown.field.grid.center_of(column, row),
  )
}

spec fn goal_in(shown: Mosaic) -> Int {
  if shown.plan.goals.get(shown.plan.filter) is some(own) { own } else { shown.field.goal }
}

// Whether a cell is short, from the plan and the field alone: the outline encloses its center, and
// the selected filter has less time there than that filter's goal.
spec fn is_short(shown: Mosaic, exposures: [camera.Exposure], column: Int, row: Int) -> Bool {
  if not (0 <= column < shown.field.grid.columns and 0 <= row < shown.field.grid.rows) {
    return false
  }

  center = shown.field.grid.center_of(column, row)
  target.is_inside(shown.plan.outline, center)
    and camera.total_at(shown.field.camera, exposures, shown.plan.filter, center) < goal_in(shown)
}

// The count is exact for the outline, the goal and the exposures as they are now.
pub proof fn short_count_is_exact(shown: Mosaic) {
  spec exposures = shown.plan.exposures(shown.field.archive)
  claim shown.short_count == short_above(shown, exposures, shown.field.grid.rows)

  rows_agree(shown, shown.field.grid.rows)
}

spec fn short_above(shown: Mosaic, exposures: [camera.Exposure], rows: Int) -> Int {
  range_list(0, rows).sum(row => short_left_of(shown, exposures, shown.field.grid.columns, row))
}

spec fn short_left_of(shown: Mosaic, exposures: [camera.Exposure], columns: Int, row: Int) -> Int {
  range_list(0, columns).count(column => is_short(shown, exposures, column, row))
}

proof fn rows_agree(shown: Mosaic, rows: Int) {
  require 0 <= rows <= shown.field.grid.rows

  claim short_cells(shown.depth.totals, shown.target, goal_in(shown), rows)
    == short_above(shown, shown.depth.exposures, rows)

  if rows > 0 {
    rows_agree(shown, rows - 1)
    columns_agree(shown, shown.field.grid.columns, rows - 1)
  }
}

proof fn columns_agree(shown: Mosaic, columns: Int, row: Int) {
  require 0 <= columns <= shown.field.grid.columns, 0 <= row < shown.field.grid.rows

  claim short_in_row(shown.depth.totals[row], shown.target[row], goal_in(shown), columns)
    == short_left_of(shown, shown.depth.exposures, columns, row)

  if columns > 0 { columns_agree(shown, columns - 1, row) }
}

// The missing seconds that these exposures would leave, from the field and from the plan's target,
// filter and goal alone.
pub spec fn missing_under(given: Field, chosen: Plan, exposures: [camera.Exposure]) -> Int {
  goal = if chosen.goals.get(chosen.filter) is some(own) { own } else { given.goal }
  missing_above(given, chosen.outline, chosen.filter, goal, exposures, given.grid.rows)
}

spec fn missing_above(
  given: Field,
  outline: [Point],
  filter: Str,
  goal: Int,
  exposures: [camera.Exposure],
  rows: Int,
) -> Int {
  if rows <= 0 { return 0 }
  missing_above(given, outline, filter, goal, exposures, rows - 1)
    + missing_left_of(given, outline, filter, goal, exposures, given.grid.columns, rows - 1)
}

spec fn missing_left_of(
  given: Field,
  outline: [Point],
  filter: Str,
  goal: Int,
  exposures: [camera.Exposure],
  columns: Int,
  row: Int,
) -> Int {
  if not (0 < columns <= given.grid.columns and 0 <= row < given.grid.rows) { return 0 }
  center = given.grid.center_of(columns - 1, row)
  total = camera.total_at(given.camera, exposures, filter, center)
  missing_left_of(given, outline, filter, goal, exposures, columns - 1, row)
    + if target.is_inside(outline, center) and total < goal { goal - total } else { 0 }
}

proof fn lacks_agree(shown: Mosaic, columns: Int, row: Int) {
  require 0 <= columns <= shown.field.grid.columns, 0 <= row < shown.field.grid.rows

  claim lack_in_row(shown.depth.totals[row], shown.target[row], goal_in(shown), columns)
    == missing_left_of(
      shown.field.value,
      shown.plan.outline,
      shown.plan.filter,
      goal_in(shown),
      shown.depth.exposures,
      columns,
      row,
    )

  if columns > 0 { lacks_agree(shown, columns - 1, row) }
}
