import ./camera
import ./field_files
import ./geometry { Point, Pose }
import ./mosaic { Mosaic }
import ./samples { InReach, pointing, pose, small_field, small_plan, southern_field }

test "a plan reads back as it was saved" (generated: Plan, center: sky.Center) {
  filters = [generated.filter] + generated.pointings.map(new => new.filter)
  given = Field { ..small_field(), center, filters }
  expect read_plan(given, plan_json(given, generated)) == generated
}

test "a plan that doesn't fit the field is refused" {
  text = plan_json(small_field(), small_plan([pointing(pose(1, 0))]))
  moved = Field { ..small_field(), center: sky.Center { ra: 1.0, dec: -60.0 } }
  expect read_plan(moved, text) fails Invalid {
    reason: "it's for a patch centered at RA 0, Dec -60",
  }

  expect read_plan(Field { ..small_field(), filters: ["g"] }, text) fails Invalid {
    reason: "it uses filter r, which field.json doesn't list",
  }

  expect read_plan(small_field(), text.replace(`"east":1000,`, `"east":36000001,`)) fails Invalid {
    ..,
  }
}

// The exposures that an archive would hold once the export had been observed.
fn observed(given: Field, chosen: Plan) -> List<camera.Exposure> {
  lines = pointings_csv(given, chosen).lines()
  rows = ["{lines[0]},rejected,failed_detectors"] + lines[1..].map(line => "{line},no,")
  field_files.with_archive(copy given, rows.join("\n")).archive.map(past => past.exposure)
}

test "exported pointings come back through the archive exactly as planned" (
  center: sky.Center,
  planned: List<(InReach, InReach, geometry.Angle, field.PlannedSeconds)>,
) {
  given = Field { ..small_field(), center }
  chosen = small_plan(planned.map(((east, north, angle, seconds)) => plan.Pointing {
    pose: Pose { center: Point { east, north }, angle },
    filter: `r, "wide"`,
    seconds,
  }))

  expect observed(given, chosen) == chosen.exposures([])
}

test "a pointing comes back in its own filter, however field.json spells that" {
  name = each("r ", " r", `\tr`, "r band", "=r", "ř")
  given = field_files.read_field(samples.field_json.replace(`["r"]`, "[\"{name}\"]"))
  new = plan.Pointing { ..pointing(pose(0, 0)), filter: given.filters[0] }
  chosen = Plan { ..Plan.new(given), pointings: [new] }
  expect observed(given, chosen) == chosen.exposures([])
}

test "a right ascension that rounds up to 360 is exported as 0" {
  given = Field { ..small_field(), center: sky.Center { ra: 359.999999999, dec: -60.0 } }
  expect pointings_csv(given, small_plan([pointing(pose(0, 0))])).contains("1,0.00000000,")
}

test "the export has the telescope's positions and angles" {
  chosen = small_plan([pointing(pose(3600, 0)), pointing(pose(0, 0))])
  expect pointings_csv(southern_field(), chosen) == """
    id,ra,dec,angle,filter,seconds
    1,56.92127044,-69.97604297,357.255,r,100
    2,54.00000000,-70.00000000,0.000,r,100

    """
}

test "an observed pointing gives every cell the total that it gave in the plan" {
  planned = Mosaic.new(Frozen.of(southern_field()), small_plan([pointing(pose(3600, 0))]))
  after = Mosaic.new(Frozen.of(southern_field(["56.92127044,-69.97604297,357.255"])), small_plan())
  expect after.depth.totals == planned.depth.totals
  expect planned.depth.totals.sum(row => row.sum()) == 31 * 61 * 100
}

// At these two, the lean rounds one way at the pointing's own center, and the other way at the
// eight places of it that are exported.
test "a pointing comes back at its own angle where the lean is on the edge of rounding" {
  center = Point { east: each(3_961_410, 4_456_945), north: 0 }
  chosen = small_plan([pointing(Pose { center })])
  expect observed(southern_field(), chosen) == chosen.exposures([])
}

test "pointings come back exactly from the edge of the map that's nearest a pole" {
  side = each(-1, 1)
  given = Field { ..small_field(), center: sky.Center { ra: 359.0, dec: 80.0 * F64(side) } }
  chosen = small_plan(List.filled_by(2000, step => {
    pointing(Pose { center: Point { east: (step - 1000) * 997, north: 36_000_000 * side } })
  }))

  expect observed(given, chosen) == chosen.exposures([])
}
