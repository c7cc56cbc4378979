// Why an export may not be written, and the words for how one went.
import ./app { App }
import ./plan { Plan }

pub type Miss = busy | no_pointings | write_failed(Text)

// This is none if an export may be tried now.
pub fn refusal(state: App) -> Miss? {
  if state.mode is not :planning { return :busy }
  if state.plan().pointings.is_empty() { :no_pointings } else { none }
}

pub fn Miss.notice(self) -> Text {
  match self {
    :busy => "Nothing was exported. Finish or cancel this first."
    :no_pointings => "There are no pointings to export."
    :write_failed(problem) => "Not exported: {problem}"
  }
}

// What's printed as the program ends.
pub fn Miss.reminder(self) -> Text {
  reason: Str = match self {
    :busy => "you had to finish or cancel something first"
    :no_pointings => "there were no pointings"
    :write_failed(problem) => problem
  }

  "the last export wasn't written: {reason}"
}

pub fn success_notice(exported: Plan) -> Text {
  count = exported.pointings.size
  notice = "Exported {count.with_noun("pointing", "pointings")} to pointings.csv."
  over = exported.overrun() else return notice
  "{notice} That's {over.with_commas()} s over the night."
}
