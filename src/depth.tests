import ./geometry
import ./samples { NearPose, exposure, pose, small_camera, small_grid }

fn depth_of(take exposures: List<Exposure>) -> Depth {
  Depth.new(small_grid, small_camera(), "r", exposures)
}

test "overlapping exposures add up" {
  depth = depth_of([exposure(pose(0, 0), 100), exposure(pose(10, 0), 7)])
  expect depth.totals[3] == [0, 7, 107, 107, 100, 7, 107, 100, 0, 0, 0]
}

test "rejected exposures and other filters add nothing" {
  good = exposure(pose(0, 0))
  others = [Exposure { ..good, is_rejected: true }, Exposure { ..good, filter: "R" }]
  expect depth_of([others[0], good, others[1]]).totals == depth_of([good]).totals
  expect depth_of([]).totals.all(row => row.all(total => total == 0))
}

test "an exposure that's off the map adds nothing" {
  good = exposure(pose(0, 0))
  expect depth_of([Exposure { ..good, pose: none }, good]).totals == depth_of([good]).totals
}

test "one of two identical exposures can be taken away" {
  same = exposure(pose(0, 0))
  var depth = depth_of([same, same])
  depth.set_exposures([same])
  expect depth.totals[3][3] == 100
}

type Change = insert(u8, NearPose, u8) | move(u8, NearPose) | reject(u8) | remove(u8)

test "after any changes, the totals are those of a fresh start" (changes: List<Change>) {
  var exposures = List<Exposure>(), depth = depth_of([])
  for change in changes {
    count = exposures.size
    match change {
      :insert(at, near, seconds) =>
        exposures.insert(at % (count + 1), exposure(near.pose(), seconds))
      _ if count == 0 => {}
      :move(at, near) => exposures[at % count].pose = near.pose()
      :reject(at) => exposures[at % count].is_rejected = true
      :remove(at) => _ = exposures.remove(at % count)
    }

    depth.set_exposures(exposures)
    expect depth.totals == depth_of(exposures).totals
  }
}

// Stamping these on every row would take a thousand times as long, which is over a test's limit.
test "exposures that add nothing aren't stamped row by row" (
  bearing: geometry.Angle,
  angle: geometry.Angle,
  beyond: u16,
) {
  // The patch's corners and the camera's are together under 1100 arcseconds from their centers.
  grid = Grid { columns: 200, rows: 2000, cell_arcseconds: 1 }
  (way, distance) = (geometry.in_degrees(bearing).to_radians(), 1100.0 + F64(beyond))
  (east, north) = (distance * way.sin(), distance * way.cos())
  center =
    samples.point(east.to_int_clamped(-99_999, 99_999), north.to_int_clamped(-99_999, 99_999))

  good = exposure(pose(0, 0))
  useless = [
    exposure(geometry.Pose { center, angle }),
    Exposure { ..good, pose: none },
    Exposure { ..good, is_rejected: true },
    Exposure { ..good, filter: "g" },
  ]

  survey = List.filled_by(100_000, i => copy useless[i % 4])
  expect Depth.new(grid, small_camera(), "r", survey + [good]).totals
    == Depth.new(grid, small_camera(), "r", [good]).totals
}

test "nor is a turned exposure that just misses the patch" {
  grid = Grid { columns: 200, rows: 2000, cell_arcseconds: 1 }
  aim = geometry.Pose { center: samples.point(0, 1104), angle: each(45_000, 232_928) }
  expect those_that_count(grid, small_camera(), "r", [exposure(aim)]).is_empty()
}
