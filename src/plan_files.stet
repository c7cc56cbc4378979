// The text of the files that hold a plan.
import json { Json }
import ./field { Field }
import ./field_files { Invalid }
import ./plan { Plan }
import ./sky

// A plan's positions are offsets from `center`, so they mean nothing without it.
data SavedPlan { center: sky.Center, plan: Plan }

SavedPlan is Json { is_saved = true }

pub fn plan_json(given: Field, chosen: Plan) -> Text {
  "{json.encode(SavedPlan { center: given.center, plan: chosen })}\n"
}

pub fn read_plan(given: Field, text: Str) -> Plan {
  saved = json.decode_saved<SavedPlan>(text) catch e { fail Invalid { reason: "{e}" } }
  if saved.center != given.center {
    fail Invalid {
      reason: "it's for a patch centered at RA {saved.center.ra}, Dec {saved.center.dec}",
    }
  }

  // The pointings of an unknown filter would be exported, though they could never be shown.
  for filter in [saved.plan.filter] + saved.plan.pointings.map(new => new.filter) {
    if not given.filters.has(filter) {
      fail Invalid { reason: "it uses filter {filter}, which field.json doesn't list" }
    }
  }

  saved.plan
}
