// The mosaic that's being worked on, and the plans that came before it.
import ./mosaic { Mosaic }
import ./plan { Plan }

pub type Planner {
  pub readonly mosaic: Mosaic,
  past: List<Frozen<Plan>> = [],
  undone: List<Frozen<Plan>> = [],
}

pub fn Planner.new(take start: Mosaic) -> Planner { Planner { mosaic: start } }

// Makes a change that can be undone.
pub fn Planner.change(edit self, take chosen: Plan) {
  @past.push(Frozen.of(@mosaic.plan))
  @amend(chosen)
}

// Adds to the last change, so that one undo takes back both.
pub fn Planner.amend(edit self, take chosen: Plan) {
  @undone.clear()
  @mosaic.set_plan(chosen)
}

// Returns false if there's nothing to undo.
pub fn Planner.undo(edit self) -> Bool {
  earlier = @past.pop() else return false
  @undone.push(Frozen.of(@mosaic.plan))
  @mosaic.set_plan(earlier.value)
  true
}

// Returns false if there's nothing to redo.
pub fn Planner.redo(edit self) -> Bool {
  later = @undone.pop() else return false
  @past.push(Frozen.of(@mosaic.plan))
  @mosaic.set_plan(later.value)
  true
}
