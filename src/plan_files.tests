import ./camera
import ./field_files
import ./geometry { Point, Pose }
import ./mosaic { Mosaic }
import ./samples { InReach, pointing, pose, small_field, small_plan, southern_field }

test "a plan reads back as it was saved" (generated: Plan, center: sky.Center) {
  filters = [generated.filter] + generated.pointings.map(new => new.filter)
  given = Field { ..small_field(), center, filters }
  expect read_plan(given, plan_json(given, generated)) == generated
}

test "a plan from before there was a night opens as it was, with no limit and no overhead" {
  text = `{"stet_version":2,"center":{"ra":0,"dec":-60},"plan":{"filter":"r","goals":{},"outline":[],"pointings":[{"pose":{"center":{"east":10000,"north":-20000},"angle":15000},"filter":"r","seconds":100}],"verdicts":{}}}`
  expect read_plan(small_field(), text)
    == Plan { filter: "r", pointings: [pointing(pose(10, -20, 15))], night: 0, overhead: 0 }

  flat = read_plan(southern_field(), samples.flat_plan_json)
  expect flat.night == 0 and flat.overhead == 0 and flat.pointings.size == 1
}

test "a plan that doesn't fit the field is refused" {
  text = plan_json(small_field(), small_plan([pointing(pose(1, 0))]))
  moved = Field { ..small_field(), center: sky.Center { ra: 1.0, dec: -60.0 } }
  expect read_plan(moved, text) fails Invalid {
    reason: "it's for a patch centered at RA 0, Dec -60",
  }

  expect read_plan(Field { ..small_field(), filters: ["g"] }, text) fails Invalid {
    reason: "it uses filter r, which field.json doesn't list",
  }

  expect read_plan(small_field(), text.replace(`"east":1000,`, `"east":36000001,`)) fails Invalid {
    ..,
  }
}

// The exposures that an archive would hold once the export had been observed.
fn observed(given: Field, chosen: Plan) -> List<camera.Exposure> {
  lines = pointings_csv(given, chosen).lines()
  rows = ["{lines[0]},rejected,failed_detectors"] + lines[1..].map(line => "{line},no,")
  field_files.with_archive(copy given, rows.join("\n")).archive.map(past => past.exposure)
}

test "exported pointings come back through the archive exactly as planned" (
  center: sky.Center,
  planned: List<(InReach, InReach, geometry.Angle, field.PlannedSeconds)>,
) {
  given = Field { ..small_field(), center }
  chosen = small_plan(planned.map(((east, north, angle, seconds)) => plan.Pointing {
    pose: Pose { center: Point { east, north }, angle },
    filter: `r, "wide"`,
    seconds,
  }))

  expect observed(given, chosen) == chosen.exposures([])
}

test "a pointing comes back in its own filter, however field.json spells that" {
  name = each("r ", " r", `\tr`, "r band", "=r", "ř")
  given = field_files.read_field(samples.field_json.replace(`["r"]`, "[\"{name}\"]"))
  new = plan.Pointing { ..pointing(pose(0, 0)), filter: given.filters[0] }
  chosen = Plan { ..Plan.new(given), pointings: [new] }
  expect observed(given, chosen) == chosen.exposures([])
}

test "a right ascension that rounds up to 360 is exported as 0" {
  given = Field { ..small_field(), center: sky.Center { ra: 359.999999999, dec: -60.0 } }
  expect pointings_csv(given, small_plan([pointing(pose(0, 0))])).contains("1,0.00000000,")
}

test "the export has the telescope's positions and angles" {
  chosen = small_plan([pointing(pose(3600, 0)), pointing(pose(0, 0))])
  expect pointings_csv(southern_field(), chosen) == """
    id,ra,dec,angle,filter,seconds
    1,56.92127044,-69.97604297,357.255,r,100
    2,54.00000000,-70.00000000,0.000,r,100

    """
}

test "an observed pointing gives every cell the total that it gave in the plan" {
  planned = Mosaic.new(Frozen.of(southern_field()), small_plan([pointing(pose(3600, 0))]))
  after = Mosaic.new(Frozen.of(southern_field(["56.92127044,-69.97604297,357.255"])), small_plan())
  expect after.depth.totals == planned.depth.totals
  expect planned.depth.totals.sum(row => row.sum()) == 31 * 61 * 100
}

// At these two, the lean rounds one way at the pointing's own center, and the other way at the
// eight places of it that are exported.
test "a pointing comes back at its own angle where the lean is on the edge of rounding" {
  center = Point { east: each(3_961_410, 4_456_945), north: 0 }
  chosen = small_plan([pointing(Pose { center })])
  expect observed(southern_field(), chosen) == chosen.exposures([])
}

test "pointings come back exactly from the edge of the map that's nearest a pole" {
  side = each(-1, 1)
  given = Field { ..small_field(), center: sky.Center { ra: 359.0, dec: 80.0 * F64(side) } }
  chosen = small_plan(List.filled_by(2000, step => {
    pointing(Pose { center: Point { east: (step - 1000) * 997, north: 36_000_000 * side } })
  }))

  expect observed(given, chosen) == chosen.exposures([])
}

// What the program saved when the map was a flat patch.
fn flat_json(center: sky.Center, flat: Plan) -> Text {
  json.encode(SavedPlanV1 { center, plan: flat })
}

// The RA, Dec and angle that it exported then.
fn flat_export(center: sky.Center, flat: Pose) -> Text {
  (ra, dec) = sky.Position {
    ra: (center.ra + F64(flat.center.east) / (center.dec.to_radians().cos() * 3.6e6)).floor_mod(
      360.0
    ),
    dec: center.dec + F64(flat.center.north) / 3.6e6,
  }.texts(8)

  "{ra},{dec},{(F64(flat.angle) / 1000.0).to_fixed(3)}"
}

fn numbers_in(row: Str) -> List<F64> { row.split(',').filter_map(cell => cell.to_float()) }

test "a pointing from the flat patch keeps its place on the sky, unless that's out of reach" (
  center: sky.Center,
  east: InReach,
  north: InReach,
  angle: geometry.Angle,
) {
  given = Field { ..small_field(), center }
  flat = Pose { center: Point { east, north }, angle }
  queued = flat_export(center, flat)
  taken = samples.with_exposures(copy given, [queued]).archive[0].exposure
  opened = read_plan(given, flat_json(center, small_plan([pointing(flat)]))) catch e {
    expect e.reason.starts_with("pointing 1 ")
    expect taken.pose is some(far)
      and max(far.center.east.abs(), far.center.north.abs()) > 36_000_000
    return
  }

  // What's already in the telescope's queue comes back just where the plan now has it.
  expect opened.exposures([]) == [taken]

  // Rounding to the map's milliarcseconds moves a point by 0.71 at most, and eight places by 0.03.
  was = numbers_in(queued)
  now = numbers_in(pointings_csv(given, opened).lines()[1])[1..]
  east_degrees = ((now[0] - was[0] + 180.0).floor_mod(360.0) - 180.0) * was[1].to_radians().cos()
  expect east_degrees.hypot(now[1] - was[1]) * 3.6e6 < 0.74 and now[2] == was[2]

  expect read_plan(given, plan_json(given, opened)) == opened
}

test "a plan from the flat patch keeps everything but its pointings' offsets" {
  in_green = plan.Pointing { pose: pose(-900, 500, 30), filter: "g", seconds: 7 }
  flat = Plan {
    ..small_plan([in_green, pointing(pose(3600, 0))]),
    filter: "g",
    goals: Map.of_pairs([("r", 5), ("g", 6)]),
    verdicts: Map.of_pairs([("good", true), ("cloudy", false)]),
  }

  opened = read_plan(small_field(), flat_json(small_field().center, flat))
  expect Plan { ..opened, pointings: flat.pointings } == flat
  expect opened.pointings.map(new => (new.filter, Int(new.seconds))) == [("g", 7), ("r", 100)]
}

test "a refusal counts the pointings of every filter, and the 10 degrees are on the map" {
  given = Field { ..small_field(), center: sky.Center { ra: 54.0, dec: 0.0 } }
  in_green = plan.Pointing { ..pointing(pose(0, 0)), filter: "g" }

  // The tangent of 35640.998 arcseconds is 10 degrees.
  near = small_plan([in_green, pointing(pose(35_640, 0)), pointing(pose(0, -35_640))])
  expect read_plan(given, flat_json(given.center, near)).pointings.size == 3

  far = near.with_pose(2, pose(0, -35_641))
  expect read_plan(given, flat_json(given.center, far)) fails Invalid {
    reason: "pointing 3 would be over 10 degrees from the patch's center on the map",
  }
}

test "a pointing from the flat patch that's on a pole is refused" {
  side = each(-1, 1)
  given = Field { ..small_field(), center: sky.Center { ra: 54.0, dec: 80.0 * F64(side) } }
  flat = small_plan([pointing(pose(each(0, 36_000), 36_000 * side))])
  expect read_plan(given, flat_json(given.center, flat)) fails Invalid { .. }
}
