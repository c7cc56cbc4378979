// The files in a field's folder. Nothing else in the program touches the disk.
import file_changes { Snapshot }
import io
import ./field { Field }
import ./field_files
import ./plan { Plan }
import ./plan_files

pub data Problem { message: Text }

table File | title: Str {
  field    | "field.json"
  archive  | "exposures.csv"
  plan     | "plan.json"
  export   | "pointings.csv"
}

// The names are written out, since a path with a name from data wouldn't follow her own links.
fn File.path(self, folder: Path) -> Path {
  match self {
    :field => "{folder}/field.json"
    :archive => "{folder}/exposures.csv"
    :plan => "{folder}/plan.json"
    :export => "{folder}/pointings.csv"
  }
}

// Takes a step on the disk, and fails with a Problem whatever goes wrong.
fn on_disk<T>(step: fn() -> T fails io.Error | Problem) -> T {
  step() catch io.Error(e) { fail Problem { message: e.unquoted() } }
}

pub fn load_field(folder: Path) -> Field {
  field_text = on_disk(() => io.read_text(File.field.path(folder)))
  bare = field_files.read_field(field_text) catch e {
    fail Problem { message: "field.json: {e.reason}" }
  }

  archive_text = on_disk(() => io.read_text(File.archive.path(folder)))
  field_files.with_archive(bare, archive_text) catch e {
    fail Problem { message: "exposures.csv: {e.reason}" }
  }
}

// Two copies of the program would overwrite each other's plans, so only one may have the folder.
pub fn lock(folder: Path) -> io.Lock {
  on_disk(() => io.lock("{folder}/", 0s) catch io.Error { reason: :busy, .. } {
    fail Problem { message: "that folder is open in another window" }
  })
}

// What plan.json holds now.
type PlanFile =
  // Just what was last read or saved, or nothing if there has been no file.
  | as_left
  | from_failed_save
  // Something else has written or removed it.
  | changed_elsewhere

// What this program knows to be its own in plan.json. That's kept apart from the screen's state,
// since a panic takes that back, but doesn't take back a save.
pub shared port KnownPlan = PlanBytes { recognize, note_held, note_try }

pub type PlanBytes {
  // What was last read or saved. It's none if there has been no file.
  held: List<u8>? = none,
  // A save that failed may still have replaced the file.
  tried: List<u8>? = none,
}

pub fn PlanBytes.new() -> PlanBytes { PlanBytes {} }

fn PlanBytes.recognize(self, found: Snapshot) -> PlanFile {
  if found.bytes == @held { return :as_left }
  if @tried is not none and found.bytes == @tried { :from_failed_save } else { :changed_elsewhere }
}

fn PlanBytes.note_held(edit self, bytes: [u8]) { self = PlanBytes { held: copy bytes } }

fn PlanBytes.note_try(edit self, bytes: [u8]) { @tried = copy bytes }

pub fn load_plan(folder: Path, given: Field) -> Plan {
  text = on_disk(() => read_if_there(File.plan.path(folder))) else return Plan.new(given)
  KnownPlan.note_held(text)
  plan_files.read_plan(given, text) catch e { fail Problem { message: "plan.json: {e.reason}" } }
}

fn read_if_there(path: Path) -> Text? {
  io.read_text(path) catch io.Error { reason: :missing, .. } { return none }
}

fn look_at_plan(folder: Path) -> Snapshot {
  path = File.plan.path(folder)
  on_disk(() => {
    // Reading a pipe could wait forever.
    if io.stat(path) is some(found) and found.kind is not :file | :folder {
      fail io.error(path, :not_file)
    }

    file_changes.snapshot(path)
  })
}

// Whether plan.json can be read, and is just as this program last read or saved it.
pub fn is_plan_file_as_left(folder: Path) -> Bool {
  found = look_at_plan(folder) catch _ { return false }
  KnownPlan.recognize(found) is :as_left
}

const left_alone = "something else has changed plan.json, which is left alone"

pub fn save_plan(folder: Path, given: Field, chosen: Plan) {
  // It only replaces a file that's missing or is this program's own, and only while it stays so.
  claim before Snapshot.replace_if_unchanged(found, path, _, _) {
    is_apart(path, folder, :archive)
      and is_apart(path, folder, :field)
      and (found.bytes is none
        or KnownPlan.recognize(found) returned (:as_left | :from_failed_save))
  }

  claim if succeeds {
    Snapshot.replace_if_unchanged(_, File.plan.path(folder)) returned _
  }

  keep_apart(folder, :plan, :archive)
  keep_apart(folder, :plan, :field)
  found = look_at_plan(folder)
  if found.bytes is some(bytes) {
    if KnownPlan.recognize(found) is :changed_elsewhere { fail Problem { message: left_alone } }
    KnownPlan.note_held(bytes)
  }

  text = plan_files.plan_json(given, chosen)
  KnownPlan.note_try(text)
  on_disk(() => found.replace_if_unchanged(File.plan.path(folder), text))
  KnownPlan.note_held(text)
}

pub fn export_pointings(folder: Path, given: Field, chosen: Plan) {
  // Nothing is exported over the archive, the field or the plan.
  claim before io.save(path, _, _) {
    is_apart(path, folder, :archive)
      and is_apart(path, folder, :field)
      and is_apart(path, folder, :plan)
  }

  claim if succeeds { io.save(File.export.path(folder)) returned _ }

  keep_apart(folder, :export, :archive)
  keep_apart(folder, :export, :field)
  keep_apart(folder, :export, :plan)
  on_disk(() => io.save(File.export.path(folder), plan_files.pointings_csv(given, chosen)))
}

// Whether the system has said that the path leads to some other file than `kept`.
spec fn is_apart(path: Path, folder: Path, kept: File) -> Bool {
  io.is_same_file(path, kept.path(folder)) returned false
}

// A save follows symbolic links, so a file's name doesn't say which file it would replace.
fn keep_apart(folder: Path, file: File, kept: File) {
  is_same = on_disk(() => io.is_same_file(file.path(folder), kept.path(folder)))
  if is_same {
    fail Problem { message: "{file.title} is the same file as {kept.title}" }
  }
}
