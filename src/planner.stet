// The mosaic that's being worked on, and the plans that came before it.
import ./mosaic { Mosaic }
import ./plan { Plan }

pub type Planner {
  pub readonly mosaic: Mosaic,
  // The plans that undo and redo bring back, each with the next one last.
  pub readonly past: List<Frozen<Plan>> = [],
  pub readonly undone: List<Frozen<Plan>> = [],
}
  // So the same plan always means the same depth and the same shortfall.
  claim every method { identical(@mosaic.field, old @mosaic.field) }

// Whether `longer` is `shorter` with this plan put on the end.
spec fn is_pushed(longer: [Frozen<Plan>], shorter: [Frozen<Plan>], last: Plan) -> Bool {
  longer.size == shorter.size + 1
    and identical(longer[..shorter.size], shorter)
    and identical(longer[shorter.size].value, last)
}

// Whether this is one change on from `before`, whose plan is the next that undo would bring back.
pub spec fn Planner.follows(self, before: Planner) -> Bool {
  is_pushed(@past, before.past, before.mosaic.plan)
}

// Whether this is one undo back from `later`, whose plan is the next that redo would bring back.
pub spec fn Planner.precedes(self, later: Planner) -> Bool {
  later.follows(self) and is_pushed(@undone, later.undone, later.mosaic.plan)
}

pub fn Planner.new(take start: Mosaic) -> Planner { Planner { mosaic: start } }

// Makes a change that can be undone.
pub fn Planner.change(edit self, take chosen: Plan) {
  claim identical(@mosaic.plan, chosen) and @follows(old self) and @undone.is_empty()

  @past.push(Frozen.of(@mosaic.plan))
  @amend(chosen)
}

// Adds to the last change, so that one undo takes back both.
pub fn Planner.amend(edit self, take chosen: Plan) {
  claim identical(@mosaic.plan, chosen) and identical(@past, old @past) and @undone.is_empty()

  @undone.clear()
  @mosaic.set_plan(chosen)
}

// Returns false if there's nothing to undo.
pub fn Planner.undo(edit self) -> Bool {
  claim result == not (old @past).is_empty()
  claim if result { @precedes(old self) } else { identical(self, old self) }

  earlier = @past.pop() else return false
  @undone.push(Frozen.of(@mosaic.plan))
  @mosaic.set_plan(earlier.value)
  true
}

// Returns false if there's nothing to redo.
pub fn Planner.redo(edit self) -> Bool {
  claim result == not (old @undone).is_empty()
  claim if result { (old self).precedes(self) } else { identical(self, old self) }

  later = @undone.pop() else return false
  @past.push(Frozen.of(@mosaic.plan))
  @mosaic.set_plan(later.value)
  true
}

// Makes a change whose mosaic has already been worked out.
pub fn Planner.adopt(edit self, take after: Mosaic) {
  proved require identical(after.field, @mosaic.field)

  claim identical(@mosaic, after) and @follows(old self) and @undone.is_empty()

  @past.push(Frozen.of(@mosaic.plan))
  @undone.clear()
  @mosaic = after
}

// Two changes, the second of them amended, are undone and redone. Each step gives exactly the plan
// that was there before. Nothing calls this: it's here to be proved.
pub fn undo_and_redo_retrace(
  take desk: Planner,
  first: Plan,
  draft: Plan,
  second: Plan,
) -> ProofOnly<Bool> {
  claim result

  spec start = desk.mosaic.plan
  desk.change(copy first)
  desk.change(copy draft)
  desk.amend(copy second)

  _ = desk.undo()
  spec one_back = desk.mosaic.plan
  _ = desk.undo()
  spec two_back = desk.mosaic.plan
  _ = desk.redo()
  spec one_on = desk.mosaic.plan
  _ = desk.redo()
  proof_only(
    identical(one_back, first)
      and identical(two_back, start)
      and identical(one_on, first)
      and identical(desk.mosaic.plan, second)
  )
}
