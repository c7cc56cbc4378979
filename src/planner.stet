// The mosaic that's being worked on, and the plans that came before it.
import ./mosaic { Mosaic }
import ./nudge { Nudge }
import ./plan { Plan }

pub type Planner {
  pub readonly mosaic: Mosaic,
  pub readonly offer: Nudge? = none,
  past: List<Frozen<Plan>> = [],
  undone: List<Frozen<Plan>> = [],
}
  // A nudge that's on offer helps the plan as it is now, and never just an earlier one.
  claim if @offer is some(offered) { nudge.helps(offered, @mosaic) }

pub fn Planner.new(take start: Mosaic) -> Planner { Planner { mosaic: start } }

// Makes a change that can be undone.
pub fn Planner.change(edit self, take chosen: Plan) {
  @past.push(Frozen.of(@mosaic.plan))
  @amend(chosen)
}

// Adds to the last change, so that one undo takes back both.
pub fn Planner.amend(edit self, take chosen: Plan) {
  @undone.clear()
  @show(chosen)
}

// Returns false if there's nothing to undo.
pub fn Planner.undo(edit self) -> Bool {
  earlier = @past.pop() else return false
  @undone.push(Frozen.of(@mosaic.plan))
  @show(earlier.value)
  true
}

// Returns false if there's nothing to redo.
pub fn Planner.redo(edit self) -> Bool {
  later = @undone.pop() else return false
  @past.push(Frozen.of(@mosaic.plan))
  @show(later.value)
  true
}

fn Planner.show(edit self, take chosen: Plan) {
  @offer = none
  @mosaic.set_plan(chosen)
}

pub fn Planner.suggest(edit self, indexes: [Size]) {
  claim identical(self, Planner { ..old self, offer: @offer })

  @offer = nudge.suggest(@mosaic, indexes)
}

pub fn Planner.decline(edit self) {
  claim identical(self, Planner { ..old self, offer: none })

  @offer = none
}

pub fn Planner.accept(edit self) {
  require @offer is not none

  claim @mosaic.short_count < old @mosaic.short_count

  // She gets the very plan that was offered, with the depth and the count that went with it.
  claim old @offer is some(offered) and identical(@mosaic, offered.after)

  offered = @offer.take() else panic("an offer is required")
  @past.push(Frozen.of(@mosaic.plan))
  @undone.clear()
  @mosaic = offered.after
}
