import ./camera
import ./field_files
import ./geometry { Point, Pose }
import ./samples { InReach, pointing, pose, small_field, small_plan }

test "a plan reads back as it was saved" (generated: Plan, center: sky.Center) {
  filters = [generated.filter] + generated.pointings.map(new => new.filter)
  given = Field { ..small_field(), center, filters }
  expect read_plan(given, plan_json(given, generated)) == generated
}

test "a plan that doesn't fit the field is refused" {
  text = plan_json(small_field(), small_plan([pointing(pose(1, 0))]))
  moved = Field { ..small_field(), center: sky.Center { ra: 1.0, dec: -60.0 } }
  expect read_plan(moved, text) fails Invalid {
    reason: "it's for a patch centered at RA 0, Dec -60",
  }

  expect read_plan(Field { ..small_field(), filters: ["g"] }, text) fails Invalid {
    reason: "it uses filter r, which field.json doesn't list",
  }

  expect read_plan(small_field(), text.replace(`"east":1000,`, `"east":36000001,`)) fails Invalid {
    ..,
  }
}

// The exposures that an archive would hold once the export had been observed.
fn observed(given: Field, chosen: Plan) -> List<camera.Exposure> {
  lines = pointings_csv(given, chosen).lines()
  rows = ["{lines[0]},rejected,failed_detectors"] + lines[1..].map(line => "{line},no,")
  field_files.with_archive(copy given, rows.join("\n")).archive.map(past => past.exposure)
}

test "exported pointings come back through the archive exactly as planned" (
  center: sky.Center,
  planned: List<(InReach, InReach, geometry.Angle, field.PlannedSeconds)>,
) {
  given = Field { ..small_field(), center }
  chosen = small_plan(planned.map(((east, north, angle, seconds)) => plan.Pointing {
    pose: Pose { center: Point { east, north }, angle },
    filter: `r, "wide"`,
    seconds,
  }))

  expect observed(given, chosen) == chosen.exposures([])
}

test "a pointing comes back in its own filter, however field.json spells that" {
  name = each("r ", " r", `\tr`, "r band", "=r", "ř")
  given = field_files.read_field(samples.field_json.replace(`["r"]`, "[\"{name}\"]"))
  new = plan.Pointing { ..pointing(pose(0, 0)), filter: given.filters[0] }
  chosen = Plan { ..Plan.new(given), pointings: [new] }
  expect observed(given, chosen) == chosen.exposures([])
}

test "a right ascension that rounds up to 360 is exported as 0" {
  given = Field { ..small_field(), center: sky.Center { ra: 359.999999999, dec: -60.0 } }
  expect pointings_csv(given, small_plan([pointing(pose(0, 0))])).contains("1,0.00000000,")
}
