import ./plan { Plan }
import ./samples { Scene, pointing, small_field, small_plan }

// Searches in slices of this size until there's an answer.
fn finish(edit search: Search, now: Mosaic, slice: Int) -> Place {
  loop {
    var budget = slice
    if search.best(now, edit budget) is some(place) { return place }
  }
}

test "the best place covers the archive's gaps" {
  now = Mosaic.new(Frozen.of(small_field()), small_plan())
  var search = Search.new(now, 70)
  expect finish(edit search, now, 1) == Place { cell: Cell { column: 4, row: 3 }, gain: 4 * 70 }
}

test "detectors that only touch at a corner both count" {
  detectors = [
    camera.Detector { name: "NE", area: samples.rect(5, 25, 5, 25) },
    camera.Detector { name: "SW", area: samples.rect(-15, 5, -15, 5) },
  ]

  given = field.Field { ..small_field(), camera: camera.Camera { detectors }, archive: [] }
  now = Mosaic.new(Frozen.of(given), small_plan())
  var search = Search.new(now, 100)
  expect finish(edit search, now, 1) == Place { cell: Cell { column: 5, row: 3 }, gain: 6 * 100 }
}

test "a slice ends when its budget is spent" {
  now = Mosaic.new(Frozen.of(small_field()), small_plan())
  var search = Search.new(now, 100), budget = 1
  expect search.best(now, edit budget) is none and search.traced_count == 1
}

test "each place is the one that stamping on every cell finds, however the work is sliced" (
  scene: Scene,
  slice: u16,
) {
  set_time_limit(120s)
  var now = scene.mosaic()
  var search = Search.new(now, scene.seconds)
  for _ in 0..4 {
    (center, gain) = samples.best_by_stamping(now, scene.seconds)
    place = finish(edit search, now, Int(slice) + 1)
    expect now.field.grid.center_of(place.cell.column, place.cell.row) == center
    expect place.gain == gain

    new = plan.Pointing { ..pointing(Pose { center }), seconds: scene.seconds }
    now.set_plan(Plan { ..now.plan, pointings: now.plan.pointings + [new] })
    var budget = 0
    search.catch_up(now, edit budget)
  }
}
