// Proposes pointings for the selected filter one after another, and keeps the mosaic that they'd
// give.
import ./field { PlannedSeconds }
import ./geometry { Pose }
import ./mosaic { Mosaic }
import ./placement { Place, Search }
import ./plan { Plan, Pointing }

pub const max_pointings = 100

// Why a search ended.
pub type Stop = nothing_short | night_full | at_most | nothing_helps | interrupted

pub type Fill {
  pub readonly before: Plan,
  pub readonly seconds: PlannedSeconds,
  pub readonly found: List<Pointing> = [],
  // How many of those are on offer, from the first, and the mosaic once they're in the plan.
  pub readonly count: Size = 0,
  pub readonly after: Mosaic,
  // The missing seconds with none of those found, with the first, with the first two, and so on.
  pub readonly missing: List<Int>,
  // This is none until the search ends.
  pub readonly stop: Stop? = none,
  search: Search,
}

pub fn Fill.new(now: Mosaic, seconds: PlannedSeconds) -> Fill {
  Fill {
    before: now.plan,
    seconds,
    after: now,
    missing: [now.missing_seconds()],
    stop: reason_to_stop(now, seconds, 0),
    search: Search.new(now, seconds),
  }
}

// The first reason that can be seen without a search, once `count` pointings have led to `now`.
fn reason_to_stop(now: Mosaic, seconds: Int, count: Int) -> Stop? {
  if now.short_count == 0 { return :nothing_short }
  if now.plan.night > 0 and now.plan.time_used() + seconds + now.plan.overhead > now.plan.night {
    return :night_full
  }

  if count >= max_pointings { :at_most } else { none }
}

// Searches until it stops, or has done about this much work.
pub fn Fill.advance(edit self, work: Int) {
  var budget = work
  while @stop is none {
    place = @search.best(@after, edit budget) else return
    if place.gain == 0 {
      @stop = :nothing_helps
    } else {
      @add(place)
      @search.catch_up(@after, edit budget)
    }
  }
}

fn Fill.add(edit self, place: Place) {
  pose = Pose { center: @after.field.grid.center_of(place.cell.column, place.cell.row) }
  new = Pointing { pose, filter: @before.filter, seconds: @seconds }
  @found.push(new)
  @after.set_plan(@before.with_added(@found))
  left = @after.missing_seconds()

  // The search isn't proved, so the proved count has the last word.
  if place.gain <= 0 or left != @missing[@count] - place.gain {
    panic("the search for a pointing miscounted")
  }

  @missing.push(left)
  @count += 1
  @stop = reason_to_stop(@after, @seconds, @count)
}

pub fn Fill.interrupt(edit self) {
  if @stop is none { @stop = :interrupted }
}

// Offers just the first `count` of those that were found.
pub fn Fill.offer_first(edit self, count: Size) {
  require @stop is not none, count <= @found.size

  @after.set_plan(@before.with_added(@found[..count]))
  @count = count
}
