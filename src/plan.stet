// What the scientist decides: the target, the goals, the new pointings and her own rejections.
import ./camera { Exposure }
import ./field { Archived, Field, Goal, PlannedSeconds }
import ./geometry { Point, Pose, is_in_reach }

pub data Pointing { pose: Pose, filter: Text, seconds: PlannedSeconds }
  where is_in_reach(pose.center)

// A night of 0 has no limit.
pub type NightSeconds = Int where 0 <= it <= 86_400
pub type OverheadSeconds = Int where 0 <= it <= 3_600

pub data Plan {
  // The selected filter.
  filter: Text,
  goals: Map<Text, Goal> = Map(),
  outline: List<Point> = [],
  pointings: List<Pointing> = [],
  // Whether each exposure is rejected, by its id, where she has overruled the archive.
  verdicts: Map<Text, Bool> = Map(),
  night: NightSeconds = 0,
  // What each pointing takes of the night, besides its exposure.
  overhead: OverheadSeconds = 0,
}

pub fn Plan.new(given: Field) -> Plan {
  claim result.verdicts.is_empty()

  Plan { filter: given.filters[0] }
}

pub fn Plan.goal(self, given: Field) -> Goal {
  // The goal is the one that she set for the selected filter, or the field's if she set none.
  claim result == if @goals.has(@filter) { @goals[@filter] } else { given.goal }

  @goals.get(@filter) else given.goal
}

// Whether this is the other plan with this goal for the selected filter, and for no other.
pub spec fn Plan.sets_goal(self, other: Plan, seconds: Int) -> Bool {
  identical(self, Plan { ..other, goals: @goals })
    and @goals.has(@filter)
    and @goals[@filter] == seconds
    and every rest: Text { rest == @filter or @goals.get(rest) == other.goals.get(rest) }
}

pub fn Plan.rejects(self, past: Archived) -> Bool {
  // Her verdict stands if she gave one, and otherwise the archive's does, either way.
  claim if @verdicts.has(past.id) {
    result == @verdicts[past.id]
  } else {
    result == past.exposure.is_rejected
  }

  @verdicts.get(past.id) else past.exposure.is_rejected
}

// Whether this is the other plan with, at most, another verdict on the exposure with this id.
pub spec fn Plan.differs_by_verdict(self, other: Plan, id: Text) -> Bool {
  identical(self, Plan { ..other, verdicts: @verdicts }) and every rest: Text {
    rest == id or @verdicts.get(rest) == other.verdicts.get(rest)
  }
}

// A verdict that agrees with the archive isn't kept, so the archive can still change its mind.
pub fn Plan.with_verdict(self, past: Archived, is_rejected: Bool) -> Plan {
  claim result.rejects(past) == is_rejected
  claim result.verdicts.has(past.id) == (is_rejected != past.exposure.is_rejected)
  claim result.differs_by_verdict(self, past.id)

  var verdicts = copy @verdicts
  if is_rejected == past.exposure.is_rejected {
    _ = verdicts.swap_remove(past.id)
  } else {
    verdicts[past.id] = is_rejected
  }

  Plan { ..self, verdicts }
}

// The archive's exposures with her verdicts, and then one for each pointing.
pub fn Plan.exposures(self, archive: [Archived]) -> List<Exposure> {
  claim result.size == archive.size + @pointings.size
  claim every i in 0..archive.size {
    result[i] == Exposure { ..archive[i].exposure, is_rejected: @rejects(archive[i]) }
  }

  claim every i, new in @pointings {
    result[archive.size + i]
      == Exposure { pose: new.pose, filter: new.filter, seconds: new.seconds }
  }

  claim result == @exposures_with(archive, [])

  past = archive.map(each => Exposure { ..each.exposure, is_rejected: @rejects(each) })
  past + @pointings.map(new => new.exposure())
}

// What those would be with these pointings added.
pub spec fn Plan.exposures_with(self, archive: [Archived], added: [Pointing]) -> [Exposure] {
  archive.map(past => Exposure { ..past.exposure, is_rejected: @rejects(past) })
    + (@pointings + added).map(new => new.exposure())
}

// A verdict on one exposure changes nothing about any other, archived or planned.
pub proof fn verdict_spares_the_rest(
  chosen: Plan,
  archive: [Archived],
  index: Size,
  is_rejected: Bool,
) {
  require index < archive.size, field.has_unique_ids(archive)

  spec before = chosen.exposures(archive)
  spec after = chosen.with_verdict(archive[index], is_rejected).exposures(archive)
  claim after.size == before.size and after[index] == Exposure { ..before[index], is_rejected }
  claim every other in 0..before.size { other == index or after[other] == before[other] }
}

// Whether this is the other plan with, at most, another pose for the pointing at `index`.
pub spec fn Plan.differs_by_pose(self, other: Plan, index: Int) -> Bool {
  identical(self, Plan { ..other, pointings: @pointings })
    and 0 <= index < @pointings.size
    and @pointings.size == other.pointings.size
    and every i, new in @pointings {
      new.filter == other.pointings[i].filter
        and new.seconds == other.pointings[i].seconds
        and (i == index or new.pose == other.pointings[i].pose)
    }
}

pub fn Plan.with_pose(self, index: Size, pose: Pose) -> Plan {
  require index < @pointings.size, is_in_reach(pose.center)

  claim result.differs_by_pose(self, index) and result.pointings[index].pose == pose

  var pointings = copy @pointings
  pointings[index] = Pointing { ..pointings[index], pose }
  Plan { ..self, pointings }
}

// Whether this is the other plan with these pointings on the end, and nothing else changed.
pub spec fn Plan.adds_to(self, other: Plan, added: [Pointing]) -> Bool {
  identical(self, Plan { ..other, pointings: @pointings }) and @pointings == other.pointings + added
}

pub fn Plan.with_added(self, added: [Pointing]) -> Plan {
  claim result.adds_to(self, added)

  Plan { ..self, pointings: @pointings + added }
}

// The places in the list of the pointings in the selected filter.
pub fn Plan.in_filter(self) -> List<Size> {
  var places = List<Size>()
  for index, new in @pointings {
    if new.filter == @filter { places.push(index) }
  }

  places
}

// The seconds that the pointings of every filter take, with their overheads.
pub fn Plan.time_used(self) -> Int {
  claim result == time_for(@pointings, @overhead)

  @pointings.sum(new => Int(new.seconds) + @overhead)
}

pub spec fn time_for(pointings: [Pointing], overhead: Int) -> Int {
  pointings.sum(new => new.seconds) + pointings.size * overhead
}

pub spec fn Plan.fits_night(self) -> Bool {
  @night == 0 or time_for(@pointings, @overhead) <= @night
}

// How far that's over the night's length, or none if it fits.
pub fn Plan.overrun(self) -> Int? {
  claim (result is none) == @fits_night()
  claim if result is some(over) { @night + over == time_for(@pointings, @overhead) }

  used = @time_used()
  if @night > 0 and used > @night { used - @night } else { none }
}

pub fn Pointing.exposure(self) -> Exposure {
  Exposure { pose: @pose, filter: @filter, seconds: @seconds }
}
