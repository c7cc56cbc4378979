// Starting and stopping. These tests, and those that begin their scenes from here, run the real
// program on a simulated machine.
import sim
import server/scenarios { HostProcess, read_file, run_command, write_file }
import ./samples { exposures_csv, field_json }
import ./simulated { press, quit, refusal, sky_folder, start, watch_for }
import /test/archive_text { archive_csv }

pub fn with_field(scene: fn()) {
  scenarios.run(main, autostart: false, files: sky_folder(field_json, exposures_csv), scene)
}

// Runs the program on the field with two detectors, in which a fill needs 6 pointings for each
// 250 s of the goal. It's searched for in many small slices, a millisecond apart.
fn search_slowly() -> u8 {
  with KnownPlan = folder.PlanBytes.new() {
    given = folder.load_field("sky") catch _ { return 1 }
    saved = folder.load_plan("sky", given) catch _ { return 1 }
    var state = State.new(App.new(given, saved, given_slice: 2000))
    _ = run_on_screen("sky", edit state) catch _ { return 1 }
    0
  }
}

// The scene begins once a search has found its first pointing.
pub fn with_search(goal: Int, scene: fn(HostProcess)) {
  // A simulated read would otherwise take longer than the millisecond between two slices.
  sim.set_max_delay(0ms)
  files = sky_folder(
    samples.box_json.replace(`"goal_seconds": 100`, "\"goal_seconds\": {goal}"),
    archive_csv(),
    plan_files.plan_json(samples.box_field(), samples.box_plan()),
  )

  scenarios.run(search_slowly, autostart: false, files: files, () => {
    program = start()
    program.type_text("F")
    watch_for(program, "Searching: 1 pointing")
    scene(program)
  })
}

test "it shows the field, and q quits" with scenarios { with_field(() => quit(start())) }

test "Ctrl-C isn't a success" with scenarios {
  with_field(() => {
    program = start()
    program.type_text("\x03")
    expect program.wait_for_exit(5s) == 130
  })
}

test "it says what's wrong before it takes over the screen" with scenarios {
  with_field(() => {
    expect run_command("").exit_code == 2
    expect run_command("sky").stderr.contains("can't use the terminal")
    expect run_command("nowhere") == refusal("nowhere/field.json: no such file or folder")
    write_file("sky/exposures.csv", exposures_csv.replace("yes", "maybe"))
    expect run_command("sky")
      == refusal("exposures.csv: exposure cloudy: rejected must be yes or no")
  })
}

test "a second copy is turned away until the first has ended" with scenarios {
  with_field(() => {
    first = start()
    press(first, " ", "1 pointing,")
    expect run_command("sky") == refusal("that folder is open in another window")
    quit(first)
    quit(start())
  })
}

test "a damaged plan is left alone" with scenarios {
  with_field(() => {
    write_file("sky/plan.json", "shopping list")
    expect run_command("sky").stderr.starts_with("skymosaic: plan.json: ")
    expect read_file("sky/plan.json") == "shopping list"
  })
}
