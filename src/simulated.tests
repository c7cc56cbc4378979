// Types into the real program on a simulated machine, where waiting takes no time. main.tests has
// the two ways to begin a scene.
import file_details
import io
import system
import tasks
import extra/tui
import server/scenarios { CommandResult, HostProcess, becomes_true, start_command, write_file }
import ./plan { Plan }
import ./plan_files
import ./samples { exposures_csv, field_json }
import /test/archive_text { archive_csv }

// The files of the folder sky, as a scene begins.
pub fn sky_folder(field_text: Str, archive: Str, plan_text: Str? = none) -> List<(Str, [u8])> {
  var files: List<(Str, [u8])> = [
    ("sky/field.json", field_text.bytes),
    ("sky/exposures.csv", archive.bytes),
  ]
  if plan_text is some(text) { files.push(("sky/plan.json", text.bytes)) }
  files
}

pub fn screen(program: HostProcess, columns: Int = 80) -> Text {
  var pane = tui.Pane.new(columns, 24, 0)

  // A terminal starts each printed line at its left edge.
  _ = pane.push(program.terminal_output().replace("\n", "\r\n").bytes)
  pane.frame(0).text()
}

// Types the keys, and waits for the screen to show the text.
pub fn press(program: HostProcess, keys: Str, expected: Str) {
  program.type_text(keys)
  expect becomes_true(2s, () => screen(program).contains(expected))
}

// Returns within half a slice of when the screen shows the text.
pub fn watch_for(program: HostProcess, text: Str) {
  for _ in 0..1000 {
    if screen(program).contains(text) { return }
    _ = tasks.sleep(500us)
  }

  expect screen(program).contains(text)
}

// Gives each key time to be handled and drawn.
pub fn type_slowly(program: HostProcess, keys: Str) {
  for key in keys.chars {
    program.type_text("{key}")
    _ = tasks.sleep(100ms)
  }
}

pub fn start() -> HostProcess {
  program = start_command("sky", has_terminal: true)
  press(program, "", "Test patch")
  program
}

// Starts on the field with two detectors, and outlines the 5 by 5 cells around its center.
pub fn start_in_box() -> HostProcess {
  write_file("sky/field.json", samples.box_json)
  write_file("sky/exposures.csv", archive_csv())
  program = start()
  press(program, "thhkk lllljjjj\r", "25 of 25 cells short")
  program
}

pub fn quit(program: HostProcess) {
  program.type_text("q")
  expect program.wait_for_exit(5s) == 0
}

// Quits, and expects the plan not to be saved. Returns the plan that was printed instead.
pub fn quit_unsaved(program: HostProcess) -> Plan {
  program.type_text("q")
  expect program.wait_for_exit(5s) == 1
  expect program.terminal_output().contains("the plan couldn't be saved, so it's printed above")

  // This screen is too wide to wrap a plan.
  printed = screen(program, columns: 2000).lines().first_where(line => line.starts_with("\{"))
    else panic("nothing was printed")
  plan_files.read_plan(samples.box_field(), printed)
}

pub fn saved_plan() -> Plan {
  plan_files.read_plan(samples.box_field(), io.read_text("sky/plan.json"))
}

pub fn refusal(message: Str) -> CommandResult {
  CommandResult { exit_code: 1, stderr: "skymosaic: {message}\n" }
}

// Makes `name` a symbolic link to `target`, both in the field's folder.
pub fn link(name: Str, target: Str) {
  io.remove("sky/{name}")
  file_details.make_symlink(system.any_path(target), "sky/{name}")
}

pub fn expect_inputs_untouched() {
  expect io.read_text("sky/exposures.csv") == exposures_csv
  expect io.read_text("sky/field.json") == field_json
}
