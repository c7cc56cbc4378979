import ./samples { NearPose, exposure, pose, small_camera, small_grid }

fn depth_of(take exposures: List<Exposure>) -> Depth {
  Depth.new(small_grid, small_camera(), "r", exposures)
}

test "overlapping exposures add up" {
  depth = depth_of([exposure(pose(0, 0), 100), exposure(pose(10, 0), 7)])
  expect depth.totals[3] == [0, 7, 107, 107, 100, 7, 107, 100, 0, 0, 0]
}

test "rejected exposures and other filters add nothing" {
  good = exposure(pose(0, 0))
  others = [Exposure { ..good, is_rejected: true }, Exposure { ..good, filter: "R" }]
  expect depth_of([others[0], good, others[1]]).totals == depth_of([good]).totals
  expect depth_of([]).totals.all(row => row.all(total => total == 0))
}

test "an exposure that's off the map adds nothing" {
  good = exposure(pose(0, 0))
  expect depth_of([Exposure { ..good, pose: none }, good]).totals == depth_of([good]).totals
}

test "one of two identical exposures can be taken away" {
  same = exposure(pose(0, 0))
  var depth = depth_of([same, same])
  depth.set_exposures([same])
  expect depth.totals[3][3] == 100
}

type Change = insert(u8, NearPose, u8) | move(u8, NearPose) | reject(u8) | remove(u8)

test "after any changes, the totals are those of a fresh start" (changes: List<Change>) {
  var exposures = List<Exposure>(), depth = depth_of([])
  for change in changes {
    count = exposures.size
    match change {
      :insert(at, near, seconds) =>
        exposures.insert(at % (count + 1), exposure(near.pose(), seconds))
      _ if count == 0 => {}
      :move(at, near) => exposures[at % count].pose = near.pose()
      :reject(at) => exposures[at % count].is_rejected = true
      :remove(at) => _ = exposures.remove(at % count)
    }

    depth.set_exposures(exposures)
    expect depth.totals == depth_of(exposures).totals
  }
}
