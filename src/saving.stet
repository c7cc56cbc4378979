// Whether her plan is saved, and when a save is tried. This goes by how the last save went, and
// folder.stet says whether the file has been touched since.
import extra/term_ui as ui
import ./folder
import ./mosaic { Mosaic }
import ./plan { Plan }

const retry_interval = 500ms

pub type LastSave =
  // Until there has been a save, this is the plan that was read.
  | wrote(Plan)
  // It may still have replaced the file, so another is owed even if the change is undone.
  | failed(Text)

pub type Saver { pub readonly last_save: LastSave }

pub fn Saver.new(take opened: Plan) -> Saver { Saver { last_save: :wrote(opened) } }

fn Saver.has_saved(self, chosen: Plan) -> Bool { @last_save is :wrote(saved) and saved == chosen }

// A change is saved at once, since a timer can't fire during a search or while keys are waiting.
// Work goes on after a failure, and the save is tried again.
pub fn Saver.autosave(edit self, path: Path, now: Mosaic) {
  is_due = if @last_save is :failed(_) {
    ui.every("save", retry_interval)
  } else {
    not @has_saved(now.plan)
  }

  if is_due { @save(path, now) }
}

// This looks at the file too, and doesn't wait to try again after a failure.
pub fn Saver.make_sure(edit self, path: Path, now: Mosaic) {
  if not (@has_saved(now.plan) and folder.is_plan_file_as_left(path)) { @save(path, now) }
}

pub fn Saver.save(edit self, path: Path, now: Mosaic) {
  // A plan only counts as saved once that very plan has been written.
  claim if @last_save is :wrote(saved) {
    last folder.save_plan(_, _, written) returned _
      and identical(written, now.plan)
      and identical(saved, written)
  }

  folder.save_plan(path, now.field.value, now.plan) catch e {
    @last_save = :failed(e.message)
    return
  }

  @last_save = :wrote(now.plan)
}
