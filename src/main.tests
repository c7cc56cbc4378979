// These tests run the real main on a simulated machine, where waiting takes no time.
import extra/tui
import server/scenarios {
  CommandResult, HostProcess, becomes_true, run_command, start_command, write_file,
}
import ./samples { exposures_csv, field_json }

fn with_field(scene: fn()) {
  files = [("sky/field.json", field_json), ("sky/exposures.csv", exposures_csv)]
  scenarios.run(main, autostart: false, files: files.map(x => (x.0, x.1.bytes)), scene)
}

fn screen(program: HostProcess) -> Text {
  var pane = tui.Pane.new(80, 24, 0)
  _ = pane.push(program.terminal_output().bytes)
  pane.frame(0).text()
}

// Types the keys, and waits for the screen to show the text.
fn press(program: HostProcess, keys: Str, expected: Str) {
  program.type_text(keys)
  expect becomes_true(2s, () => screen(program).contains(expected))
}

fn start() -> HostProcess {
  program = start_command("sky", has_terminal: true)
  press(program, "", "Test patch")
  program
}

fn quit(program: HostProcess) {
  program.type_text("q")
  expect program.wait_for_exit(5s) == 0
}

fn refusal(message: Str) -> CommandResult {
  CommandResult { exit_code: 1, stderr: "skymosaic: {message}\n" }
}

test "it shows the field, and q quits" with scenarios { with_field(() => quit(start())) }

test "Ctrl-C isn't a success" with scenarios {
  with_field(() => {
    program = start()
    program.type_text("\x03")
    expect program.wait_for_exit(5s) == 130
  })
}

test "it says what's wrong before it takes over the screen" with scenarios {
  with_field(() => {
    expect run_command("").exit_code == 2
    expect run_command("sky").stderr.contains("can't use the terminal")
    expect run_command("nowhere") == refusal("nowhere/field.json: no such file or folder")
    write_file("sky/exposures.csv", exposures_csv.replace("yes", "maybe"))
    expect run_command("sky")
      == refusal("exposures.csv: exposure cloudy: rejected must be yes or no")
  })
}
