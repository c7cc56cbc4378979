// Proposes pointings for the selected filter one after another, and keeps the mosaic that they'd
// give.
import ./field { Field, PlannedSeconds }
import ./geometry { Pose }
import ./mosaic { Mosaic }
import ./placement { Place, Search }
import ./plan { Plan, Pointing }

pub const max_pointings = 100

// Why a search ended.
pub type Stop = nothing_short | night_full | at_most | nothing_helps | interrupted

pub type Fill {
  pub readonly before: Plan,
  // How long each pointing was for the search, and how long it is now.
  pub readonly searched_seconds: PlannedSeconds,
  pub readonly seconds: PlannedSeconds,
  pub readonly found: List<Pointing> = [],
  // How many of those are on offer, from the first, and the mosaic once they're in the plan.
  pub readonly count: Size = 0,
  pub readonly after: Mosaic,
  // The missing seconds with none of those found, with the first, with the first two, and so on.
  pub readonly missing: List<Int>,
  // This is none until the search ends.
  pub readonly stop: Stop? = none,
  search: Search,
}
  // What's on offer is the old plan, untouched, with the first of those found on the end.
  claim @count <= @found.size <= max_pointings and @after.plan.adds_to(@before, @found[..@count])
  claim every new in @found {
    new.filter == @before.filter and new.seconds == @seconds and new.pose.angle == 0
  }
  // Every pointing takes away some missing seconds, counting those before it.
  claim @missing.size == @found.size + 1
  claim every i in 0..@missing.size {
    @missing[i] == missing_with(@after.field.value, @before, @found[..i])
  }
  claim every i in 0..@found.size { @missing[i + 1] < @missing[i] }
  // As they were found, they all fit in the night, and while the search goes on, so would another.
  claim @found.is_empty() or has_room(@before, @searched_seconds, @found.size)
  claim if @stop is none {
    @seconds == @searched_seconds
      and @count == @found.size
      and @count < max_pointings
      and has_room(@before, @seconds, @count + 1)
  }
  claim every method {
    identical(@before, old @before)
      and identical(@after.field, old @after.field)
      and @searched_seconds == old @searched_seconds
  }

// The missing seconds if these pointings were added to the plan.
spec fn missing_with(given: Field, chosen: Plan, added: [Pointing]) -> Int {
  mosaic.missing_under(given, chosen, chosen.exposures_with(given.archive, added))
}

proof fn exposures_agree(before: Plan, added: [Pointing], after: Mosaic) {
  require after.plan.adds_to(before, added)

  claim after.depth.exposures == before.exposures_with(after.field.archive, added)
}

proof fn seconds_add_up(added: [Pointing], seconds: Int) {
  require every new in added { new.seconds == seconds }

  claim added.sum(new => new.seconds) == added.size * seconds
}

proof fn time_adds_up(before: Plan, added: [Pointing], seconds: Int, after: Plan) {
  require after.adds_to(before, added), every new in added { new.seconds == seconds }

  claim has_room(after, seconds, 1) == has_room(before, seconds, added.size + 1)
}

spec fn has_room(chosen: Plan, seconds: Int, count: Int) -> Bool {
  chosen.night == 0
    or plan.time_for(chosen.pointings, chosen.overhead) + count * (seconds + chosen.overhead)
      <= chosen.night
}

pub spec fn Fill.starts_from(self, now: Mosaic) -> Bool {
  identical(@before, now.plan) and identical(@after.field, now.field)
}

// The numbers that are offered are those of the plan before and after. That one fits the night,
// unless its pointings have been made longer.
pub proof fn offer_is_true(offered: Fill, now: Mosaic) {
  require offered.starts_from(now), offered.count > 0

  spec after = offered.after
  claim offered.missing[0] == mosaic.missing_under(now.field.value, now.plan, now.depth.exposures)
  claim offered.missing[offered.count]
    == mosaic.missing_under(after.field.value, after.plan, after.depth.exposures)
  claim if offered.seconds <= offered.searched_seconds { after.plan.fits_night() }

  seconds_add_up(offered.found[..offered.count], offered.seconds)
  spec each = offered.seconds + now.plan.overhead
  spec searched = offered.searched_seconds + now.plan.overhead
  prove if each <= searched { offered.count * each <= offered.found.size * searched }
}

pub fn Fill.new(now: Mosaic, seconds: PlannedSeconds) -> Fill {
  claim result.starts_from(now) and result.seconds == seconds and result.found.is_empty()

  Fill {
    before: now.plan,
    searched_seconds: seconds,
    seconds,
    after: now,
    missing: [now.missing_seconds()],
    stop: reason_to_stop(now, seconds, 0),
    search: Search.new(now, seconds),
  }
}

// The first reason that can be seen without a search, once `count` pointings have led to `now`.
fn reason_to_stop(now: Mosaic, seconds: Int, count: Int) -> Stop? {
  if now.short_count == 0 { return :nothing_short }
  if now.plan.night > 0 and now.plan.time_used() + seconds + now.plan.overhead > now.plan.night {
    return :night_full
  }

  if count >= max_pointings { :at_most } else { none }
}

// Searches until it stops, or has done about this much work.
pub fn Fill.advance(edit self, work: Int) {
  claim if old @stop is not none { identical(self, old self) }

  var budget = work
  while @stop is none {
    place = @search.best(@after, edit budget) else return
    if place.gain == 0 {
      @stop = :nothing_helps
    } else {
      @add(place)
      @search.catch_up(@after, edit budget)
    }
  }
}

fn Fill.add(edit self, place: Place) {
  proved require @stop is none

  pose = Pose { center: @after.field.grid.center_of(place.cell.column, place.cell.row) }
  new = Pointing { pose, filter: @before.filter, seconds: @seconds }
  @found.push(new)
  @after.set_plan(@before.with_added(@found))
  left = @after.missing_seconds()
  proof exposures_agree(@before, @found, @after)

  // The search isn't proved, so the proved count has the last word.
  if place.gain <= 0 or left != @missing[@count] - place.gain {
    panic("the search for a pointing miscounted")
  }

  @missing.push(left)
  @count += 1
  @stop = reason_to_stop(@after, @seconds, @count)
  proof time_adds_up(@before, @found, @seconds, @after.plan)
}

pub fn Fill.interrupt(edit self) {
  if @stop is none { @stop = :interrupted }
}

// Offers just the first `count` of those that were found.
pub fn Fill.offer_first(edit self, count: Size) {
  require @stop is not none, count <= @found.size

  claim @count == count and @found == old @found and @stop == old @stop

  @after.set_plan(@before.with_added(@found[..count]))
  @count = count
}

// The place among those found of a pointing that would take away no missing seconds.
pub data Needless { place: Size }

// Gives this time to all those that were found, unless that would make one of them needless. `now`
// is the mosaic without the fill.
pub fn Fill.set_seconds(edit self, now: Mosaic, seconds: PlannedSeconds) {
  proved require @starts_from(now), @stop is not none

  // Each stays where it is, in the same order, and as many are on offer.
  claim @found.size == old @found.size and @count == old @count and @stop == old @stop
  claim every i, new in @found { new.pose == (old @found)[i].pose }
  claim if succeeds { @seconds == seconds } else { identical(self, old self) }

  // It's refused exactly if one of them would then take nothing away.
  spec timed = (old @found).map(new => Pointing { ..new, seconds })
  claim fails == any i in 0..timed.size {
    missing_with(now.field.value, now.plan, timed[..i + 1])
      >= missing_with(now.field.value, now.plan, timed[..i])
  }

  found = @found.map(new => Pointing { ..new, seconds })
  var after = copy now, missing: List<Int> = [@missing[0]]
  for place in 0..found.size {
    invariant identical(after.field, now.field) and missing.size == place + 1
    invariant every i in 0..=place {
      missing[i] == missing_with(now.field.value, @before, found[..i])
    }

    invariant every i in 0..place { missing[i + 1] < missing[i] }

    after.set_plan(@before.with_added(found[..place + 1]))
    left = after.missing_seconds()
    proof exposures_agree(@before, found[..place + 1], after)
    if left >= missing[place] { fail Needless { place } }
    missing.push(left)
  }

  after.set_plan(@before.with_added(found[..@count]))
  @seconds = seconds
  @found = found
  @missing = missing
  @after = after
}
