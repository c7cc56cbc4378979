// The files in a field's folder. Nothing else in the program touches the disk.
import io
import ./field { Field }
import ./field_files

pub data Problem { message: Text }

fn read(path: Path) -> Text {
  io.read_text(path) catch e { fail Problem { message: e.unquoted() } }
}

pub fn load_field(folder: Path) -> Field {
  field_text = read("{folder}/field.json")
  bare = field_files.read_field(field_text) catch e {
    fail Problem { message: "field.json: {e.reason}" }
  }

  archive_text = read("{folder}/exposures.csv")
  field_files.with_archive(bare, archive_text) catch e {
    fail Problem { message: "exposures.csv: {e.reason}" }
  }
}
