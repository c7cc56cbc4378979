// The text of plan.json, which is for this program, and of pointings.csv, which is for the
// telescope.
import csv
import json { Json }
import ./field { Field }
import ./field_files { Invalid }
import ./flat_plan
import ./geometry
import ./plan { Plan }
import ./sky

// A plan's positions are offsets from `center`, so they mean nothing without it.
data SavedPlan { center: sky.Center, plan: Plan, is_flat: Bool = false }

// An upgrade can't refuse a plan, so it only marks one for `read_plan` to convert.
SavedPlan is Json {
  is_saved = true
  version = 2
  skip is_flat

  fn upgrade(take old: SavedPlanV1) -> SavedPlan {
    SavedPlan { center: old.center, plan: old.plan, is_flat: true }
  }
}

// Its offsets and angles are on a flat patch, and not on the tangent plane.
data SavedPlanV1 { center: sky.Center, plan: Plan }

SavedPlanV1 is Json

pub fn plan_json(given: Field, chosen: Plan) -> Text {
  "{json.encode(SavedPlan { center: given.center, plan: chosen })}\n"
}

pub fn read_plan(given: Field, text: Str) -> Plan {
  saved = json.decode_saved<SavedPlan>(text) catch e { fail Invalid { reason: "{e}" } }
  if saved.center != given.center {
    fail Invalid {
      reason: "it's for a patch centered at RA {saved.center.ra}, Dec {saved.center.dec}",
    }
  }

  // The pointings of an unknown filter would be exported, though they could never be shown.
  for filter in [saved.plan.filter] + saved.plan.pointings.map(new => new.filter) {
    if not given.filters.has(filter) {
      fail Invalid { reason: "it uses filter {filter}, which field.json doesn't list" }
    }
  }

  if saved.is_flat { flat_plan.on_tangent_plane(saved.center, saved.plan) } else { saved.plan }
}

// Eight places of a degree are finer than the milliarcsecond that a position is kept in, so a
// pointing that comes back through the archive lands exactly where it was planned.
const places = 8

// Lists the pointings of every filter, under the archive's own column names.
pub fn pointings_csv(given: Field, chosen: Plan) -> Text {
  var out = csv.Writer.for_programs(',', line_ending: :lf)
  out.write_row(["id", "ra", "dec", "angle", "filter", "seconds"])
  for index, new in chosen.pointings {
    (ra, dec) = given.center.position_of(new.pose.center).texts(places)
    angle = geometry.in_degrees(given.center.angle_of(new.pose)).to_fixed(3)
    out.write_row(["{index + 1}", ra, dec, angle, new.filter, "{new.seconds}"])
  }

  out.take_text()
}
