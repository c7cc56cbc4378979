// The files in a field's folder. Nothing else in the program touches the disk.
import io
import ./field { Field }
import ./field_files
import ./plan { Plan }
import ./plan_files

pub data Problem { message: Text }

fn read(path: Path) -> Text {
  io.read_text(path) catch e { fail Problem { message: e.unquoted() } }
}

pub fn load_field(folder: Path) -> Field {
  field_text = read("{folder}/field.json")
  bare = field_files.read_field(field_text) catch e {
    fail Problem { message: "field.json: {e.reason}" }
  }

  archive_text = read("{folder}/exposures.csv")
  field_files.with_archive(bare, archive_text) catch e {
    fail Problem { message: "exposures.csv: {e.reason}" }
  }
}

// Two copies of the program would overwrite each other's plans, so only one may have the folder.
pub fn lock(folder: Path) -> io.Lock {
  io.lock("{folder}/", 0s) catch e {
    if e.reason is :busy {
      fail Problem { message: "that folder is open in another window" }
    }

    fail Problem { message: e.unquoted() }
  }
}

pub fn load_plan(folder: Path, given: Field) -> Plan {
  text = io.read_text("{folder}/plan.json") catch e {
    if e.reason is :missing { return Plan.new(given) }
    fail Problem { message: e.unquoted() }
  }

  plan_files.read_plan(given, text) catch e { fail Problem { message: "plan.json: {e.reason}" } }
}

pub fn save_plan(folder: Path, given: Field, chosen: Plan) {
  write("{folder}/plan.json", plan_files.plan_json(given, chosen))
}

pub fn export_pointings(folder: Path, given: Field, chosen: Plan) {
  write("{folder}/pointings.csv", plan_files.pointings_csv(given, chosen))
}

fn write(path: Path, text: Str) {
  io.save(path, text) catch e { fail Problem { message: e.unquoted() } }
}
