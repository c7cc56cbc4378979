// The files in a field's folder. Nothing else in the program touches the disk.
import io
import ./field { Field }
import ./field_files
import ./plan { Plan }
import ./plan_files

pub data Problem { message: Text }

table File | title: Str {
  field    | "field.json"
  archive  | "exposures.csv"
  plan     | "plan.json"
  export   | "pointings.csv"
}

// The names are written out, since a path with a name from data wouldn't follow her own links.
fn File.path(self, folder: Path) -> Path {
  match self {
    :field => "{folder}/field.json"
    :archive => "{folder}/exposures.csv"
    :plan => "{folder}/plan.json"
    :export => "{folder}/pointings.csv"
  }
}

fn read(path: Path) -> Text {
  io.read_text(path) catch e { fail Problem { message: e.unquoted() } }
}

pub fn load_field(folder: Path) -> Field {
  field_text = read(File.field.path(folder))
  bare = field_files.read_field(field_text) catch e {
    fail Problem { message: "field.json: {e.reason}" }
  }

  archive_text = read(File.archive.path(folder))
  field_files.with_archive(bare, archive_text) catch e {
    fail Problem { message: "exposures.csv: {e.reason}" }
  }
}

// Two copies of the program would overwrite each other's plans, so only one may have the folder.
pub fn lock(folder: Path) -> io.Lock {
  io.lock("{folder}/", 0s) catch e {
    if e.reason is :busy {
      fail Problem { message: "that folder is open in another window" }
    }

    fail Problem { message: e.unquoted() }
  }
}

pub fn load_plan(folder: Path, given: Field) -> Plan {
  text = io.read_text(File.plan.path(folder)) catch e {
    if e.reason is :missing { return Plan.new(given) }
    fail Problem { message: e.unquoted() }
  }

  plan_files.read_plan(given, text) catch e { fail Problem { message: "plan.json: {e.reason}" } }
}

pub fn save_plan(folder: Path, given: Field, chosen: Plan) {
  claim if succeeds { is_written(folder, :plan) }

  write(folder, :plan, plan_files.plan_json(given, chosen))
}

pub fn export_pointings(folder: Path, given: Field, chosen: Plan) {
  claim if succeeds { is_written(folder, :export) }

  write(folder, :export, plan_files.pointings_csv(given, chosen))
}

// Whether the system has said that it saved this file.
spec fn is_written(folder: Path, file: File) -> Bool { io.save(file.path(folder)) returned _ }

// A save follows symbolic links, so a file's name doesn't say which file it would replace.
fn write(folder: Path, file: File, text: Str) {
  // Nothing is saved over the archive or the field, and only a plan is saved over the plan.
  claim before io.save(path, _, _) {
    is_apart(path, folder, :archive)
      and is_apart(path, folder, :field)
      and (file is :plan or is_apart(path, folder, :plan))
  }

  claim if succeeds { is_written(folder, file) }

  keep_apart(folder, file, :archive)
  keep_apart(folder, file, :field)
  if file is not :plan { keep_apart(folder, file, :plan) }
  io.save(file.path(folder), text) catch e { fail Problem { message: e.unquoted() } }
}

// Whether the system has said that the path leads to some other file than `kept`.
spec fn is_apart(path: Path, folder: Path, kept: File) -> Bool {
  io.is_same_file(path, kept.path(folder)) returned false
}

fn keep_apart(folder: Path, file: File, kept: File) {
  is_same = io.is_same_file(file.path(folder), kept.path(folder)) catch e {
    fail Problem { message: e.unquoted() }
  }

  if is_same {
    fail Problem { message: "{file.title} is the same file as {kept.title}" }
  }
}
