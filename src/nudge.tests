import ./camera
import ./field
import ./plan { Plan }
import ./samples { NearPose, point, pointing, pose, small_field, small_plan }

fn mosaic_of(take chosen: Plan) -> Mosaic { Mosaic.new(Frozen.of(small_field()), chosen) }

test "a pointing that repeats the archive's gaps is moved as little as will fill them" {
  offer = suggest(mosaic_of(small_plan([pointing(pose(0, 0))])), [0]) else panic("no nudge")
  expect offer.move == Move { columns: -1, rows: 0, degrees: 0 } and offer.after.short_count == 0
  expect offer.after.plan == small_plan([pointing(pose(10, 0))])
}

test "a footprint that's wholly off the patch can be nudged onto it" {
  offer = suggest(mosaic_of(small_plan([pointing(pose(0, 120))])), [0]) else panic("no nudge")
  expect offer.after.short_count == 0
}

test "nothing is suggested when nothing would help" {
  new = pointing(pose(0, 0))
  expect suggest(mosaic_of(small_plan([pointing(pose(10, 0))])), [0]) is none
  expect suggest(mosaic_of(small_plan([plan.Pointing { ..new, seconds: 99 }])), [0]) is none
  expect suggest(mosaic_of(small_plan([plan.Pointing { ..new, filter: "g" }])), [0]) is none
  expect suggest(mosaic_of(Plan { ..small_plan([new]), outline: [] }), [0]) is none
  expect suggest(mosaic_of(small_plan([new])), []) is none
}

test "the widest field leaves room for the search's margin" {
  grid = Grid { columns: field.max_side, rows: 7, cell_arcseconds: 10 }
  given = Frozen.of(field.Field { ..small_field(), grid })
  expect suggest(Mosaic.new(given, small_plan([pointing(pose(0, 0))])), [0]) is not none
}

// The one target cell is two cells east of the only detector.
test "a nudge never takes a pointing over 10° from the center" {
  (east, is_offered) = each((35_980, true), (35_990, false))
  detector = camera.Detector { name: "W", area: samples.rect(-35_985, -35_975, -5, 5) }
  given = field.Field {
    ..small_field(),
    camera: camera.Camera { detectors: [detector] },
    archive: [],
  }

  chosen = Plan { ..small_plan([pointing(pose(east, 0))]), outline: [point(east - 35_960, 0)] }
  offer = suggest(Mosaic.new(Frozen.of(given), chosen), [0])
  expect (offer is not none) == is_offered
}

table TestGoal | seconds: field.Goal {
  low          | 100
  between      | 150
  high         | 200
}

test "the nudge is as good as the best that trying every move finds" (
  first: NearPose,
  second: NearPose,
  goal: TestGoal,
) {
  chosen = Plan {
    ..small_plan([pointing(first.pose()), pointing(second.pose())]),
    outline: [point(50, 30), point(-50, 10), point(-30, -30), point(50, -20)],
    goals: Map.of_pairs([("r", goal.seconds)]),
  }

  now = mosaic_of(chosen)
  var fewest = now.short_count, trial = copy now
  for index, new in chosen.pointings {
    for degrees in [-5, -2, -1, 0, 1, 2, 5] {
      for step in 0..25 {
        east = new.pose.center.east + (step % 5 - 2) * 10_000
        north = new.pose.center.north + (step / 5 - 2) * 10_000
        angle = (new.pose.angle + 360_000 + degrees * 1000) % 360_000
        trial.set_plan(chosen.with_pose(index, Pose {
          center: geometry.Point { east, north },
          angle,
        }))

        fewest = min(fewest, trial.short_count)
      }
    }
  }

  offer = suggest(now, [0, 1], reach: 2)
  expect offer?.after.short_count == if fewest < now.short_count { some(fewest) } else { none }
}
