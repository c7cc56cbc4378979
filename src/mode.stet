// What the interface is doing. That alone decides which keys work, and what the screen asks or
// offers.
import ./fill { Fill }
import ./geometry { Point, Pose }
import ./nudge { Nudge }

pub type Mode =
  | planning
  | outlining(List<Point>)
  | dithering(Stamp)
  // The place of the highlighted exposure among those in the selected filter.
  | browsing(Size)
  | reading_help
  // The text is what has been typed so far.
  | asking(Question, Text)
  | searching(Fill)
  | offering_fill(Fill)
  | offering_nudge(Nudge)

// A pattern that's still being placed. Its pointings are already in the plan, from `first` on.
pub data Stamp { around: Pose, first: Size }

// Every question is answered in seconds. A fill stays on offer while its time is asked for.
pub type Question = setting(Setting) | fill_time(Fill)

pub table Setting | prompt: Str                            | least: Int | most: Int {
  goal            | "Goal for this filter"                 | 1          | 1_000_000_000
  exposure        | "Exposure time"                        | 1          | 86_400
  night           | "Length of the night (0 for no limit)" | 0          | 86_400
  overhead        | "Overhead of each pointing"            | 0          | 3_600
}

// This is none unless it's whole seconds in range.
pub fn Setting.seconds_in(self, typed: Str) -> Int? {
  seconds = try typed.to_int()
  if @least <= seconds <= @most { seconds } else { none }
}

pub fn Setting.refusal(self) -> Text { "Type whole seconds, from {@least} to {@most}." }

// The fill that's being searched for, or is on offer.
pub fn Mode.fill(self) -> read Fill? {
  claim (result is not none)
    == (self is :searching(_) | :offering_fill(_) | :asking(:fill_time(_), _))

  if self is :searching(filling) { filling } else { @offered_fill() }
}

pub fn Mode.offered_fill(self) -> read Fill? {
  claim (result is not none) == (self is :offering_fill(_) | :asking(:fill_time(_), _))

  match self {
    :offering_fill(offered) | :asking(:fill_time(offered), _) => offered
    else => none
  }
}

// Whether this is still the same mode as before, though a pattern may have been moved or changed.
pub spec fn Mode.continues(self, before: Mode) -> Bool {
  if before is :dithering(_) { self is :dithering(_) } else { identical(self, before) }
}

// During a search or an offer the plan stays as it is, and it matters when a key was pressed.
pub type Stage = editing | searching | offering

pub fn Mode.stage(self) -> Stage {
  match self {
    :planning | :outlining(_) | :dithering(_) | :browsing(_) | :reading_help => :editing
    :asking(:setting(_), _) => :editing
    :searching(_) => :searching
    :offering_fill(_) | :asking(:fill_time(_), _) | :offering_nudge(_) => :offering
  }
}
