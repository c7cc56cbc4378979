import ./samples { pose, small_grid }

test "every pattern is centered, and repeats no x or y" {
  shifts = each(Pattern.all).half_steps()
  expect shifts.sum(shift => shift.0) == 0 and shifts.sum(shift => shift.1) == 0
  expect Set.of(shifts.map(shift => shift.0)).size == shifts.size
  expect Set.of(shifts.map(shift => shift.1)).size == shifts.size
}

test "a pattern turns with the camera" {
  pair = Dither { pattern: :pair, step_cells: 2 }
  expect pair.poses(small_grid, pose(5, 0)) == [pose(-5, -10), pose(15, 10)]
  expect pair.poses(small_grid, pose(5, 0, 90)) == [pose(-5, 10, 90), pose(15, -10, 90)]
}
