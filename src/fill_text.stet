// The words in which a fill is offered.
import ./fill { Fill, Needless, Stop }

fn reason(stop: Stop) -> Text {
  match stop {
    :nothing_short => "no cell is short"
    :night_full => "another wouldn't fit in the night"
    :at_most => "{fill.max_pointings} is the most at a time"
    :nothing_helps => "no position helps"
    :interrupted => "you pressed Esc"
  }
}

pub fn why_none(stop: Stop) -> Text {
  match stop {
    :night_full => "No pointings to propose: none fits in the night."
    :interrupted => "The search was stopped before it found any pointings."
    :nothing_short | :at_most | :nothing_helps => "No pointings to propose: {reason(stop)}."
  }
}

pub fn why_too_long(filling: Fill, needless: Needless) -> Text {
  which = "pointing {needless.place + 1} of the {filling.found.size} found"
  "Too long: {which} would take away no missing seconds."
}

pub fn why_not_accepted(overrun: Int) -> Text {
  "Not accepted: {overrun.with_commas()} s over the night. Drop some, or set a shorter time."
}

pub fn describe(filling: Fill) -> Text {
  pointings = filling.count.with_noun("pointing", "pointings")
  stop = filling.stop else return "Searching: {pointings} found so far."
  added = filling.after.plan.time_used() - filling.before.time_used()
  verb = if filling.count == 1 { "adds" } else { "add" }
  offer = "{pointings} of {filling.seconds} s {verb} {added.with_commas()} s."

  // Why the search stopped may not be true of fewer pointings, or of another time.
  dropped = filling.found.size - filling.count
  if dropped > 0 {
    "{offer} You dropped {dropped} of the {filling.found.size} found."
  } else if filling.seconds != filling.searched_seconds {
    offer
  } else {
    "{offer} Stopped: {reason(stop)}."
  }
}

// `short_now` is the number of short cells without the fill.
pub fn gains(filling: Fill, short_now: Int) -> Text {
  short = "Short cells {change(short_now, filling.after.short_count)},"
  missing = "missing seconds {change(filling.missing[0], filling.missing[filling.count])}"

  // On a large field the two take a row each.
  line = "{short} {missing}"
  if line.char_count() <= 80 { line } else { "{short}\n{missing}" }
}

fn change(before: Int, after: Int) -> Text { "{before.with_commas()} → {after.with_commas()}" }
