import ./samples { NearPose, exposure, pose, rect, small_camera, small_grid }

fn picture(instrument: Camera, taken: Exposure) -> List<Text> {
  List.filled_by(small_grid.rows, row => {
    covered = covered_in_row(small_grid, instrument, taken, row)
    covered.map(is_covered => if is_covered { "#" } else { "." }).join("")
  })
}

test "gaps, dead areas and a detector that never works are left out" {
  expect picture(small_camera(), exposure(pose(0, 0))).join("\n") == """
    ...........
    ...........
    ...##.##...
    ..###.##...
    ..###.##...
    ...........
    ...........
    """
}

test "a quarter turn takes the camera's east side to the south" {
  expect picture(small_camera(), exposure(pose(10, 0, 90))).join("\n") == """
    ...........
    ...###.....
    ...###.....
    ...........
    ...###.....
    ...###.....
    ....##.....
    """
}

test "a detector that failed for one exposure is left out of it" {
  failed = Exposure { ..exposure(pose(0, 0)), failed_detectors: ["E"] }
  expect picture(small_camera(), failed)[3] == "......##..."
}

test "dead areas may overlap, and only hide their own detector" {
  dead_areas = [rect(-5, 15, -5, 5), rect(5, 25, -5, 15)]
  detectors = [
    Detector { name: "W", area: rect(-25, -5, -15, 15) },
    Detector { name: "E", area: rect(-5, 35, -15, 15), dead_areas },
  ]

  expect picture(Camera { detectors }, exposure(pose(0, 0)))[2..5]
    == ["..#..###...", "..#...##...", "..######..."]
}

test "a center on a detector's low edge is covered, and one on its high edge isn't" {
  square = Camera { detectors: [Detector { name: "A", area: rect(0, 20, -10, 10) }] }
  expect picture(square, exposure(pose(0, 0)))[3] == "....##....."
  expect picture(square, exposure(pose(0, 0, 180)))[3] == ".....##...."
}

test "the farthest exposure on the widest grid overflows nothing" {
  grid = Grid { columns: 2048, rows: 2048, cell_arcseconds: 300 }
  far = exposure(pose(each(-648_000, 648_000), each(-648_000, 648_000), each(0, 45, 135)))
  expect not covered_in_row(grid, small_camera(), far, each(0, 2047)).has(true)
}

// The model works in floats, by distance and bearing, and so shares no arithmetic with the code.
test "any pose covers what plain trigonometry says" (near: NearPose) {
  aim = near.pose()
  drawn = picture(small_camera(), exposure(aim))
  for row in 0..7 {
    for column in 0..11 {
      east = F64(50 - 10 * column) - F64(aim.center.east) / 1000.0
      north = F64(30 - 10 * row) - F64(aim.center.north) / 1000.0
      bearing = east.atan2(north) - (F64(aim.angle) / 1000.0).to_radians()
      (x, y) = (east.hypot(north) * bearing.sin(), east.hypot(north) * bearing.cos())

      // Every edge is at a multiple of 5, where floats can't decide. Edges have their own test.
      if [x, y].any(value => (value / 5.0 - (value / 5.0).round()).abs() < 1e-6) { continue }
      on_east = 5.0 < x < 35.0 and y.abs() < 15.0 and not (x > 25.0 and y > 5.0)
      on_west = -25.0 < x < -5.0 and y.abs() < 15.0
      expect (drawn[row][column] == '#') == (on_east or on_west)
    }
  }
}
