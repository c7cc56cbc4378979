// These tests run the real main on a simulated machine, where waiting takes no time.
import sim
import tasks
import server/scenarios { HostProcess, read_file, run_command, write_file }
import ./samples { exposures_csv, field_json, flat_plan_json, southern_json }
import ./simulated {
  press, quit, refusal, saved_plan, screen, sky_folder, start, start_in_box, type_slowly, watch_for,
}
import /test/archive_text { archive_csv }

pub fn with_field(scene: fn()) {
  scenarios.run(main, autostart: false, files: sky_folder(field_json, exposures_csv), scene)
}

// Runs the program on the field with two detectors, in which a fill needs 6 pointings for each
// 250 s of the goal. It's searched for in many small slices, a millisecond apart.
fn search_slowly() -> u8 {
  with KnownPlan = folder.PlanBytes.new() {
    given = folder.load_field("sky") catch _ { return 1 }
    saved = folder.load_plan("sky", given) catch _ { return 1 }
    var state = State { app: App.new(given, saved, given_slice: 2000), saved }
    _ = run_on_screen("sky", edit state) catch _ { return 1 }
    0
  }
}

// The scene begins once a search has found its first pointing.
pub fn with_search(goal: Int, scene: fn(HostProcess)) {
  // A simulated read would otherwise take longer than the millisecond between two slices.
  sim.set_max_delay(0ms)
  files = sky_folder(
    samples.box_json.replace(`"goal_seconds": 100`, "\"goal_seconds\": {goal}"),
    archive_csv(),
    plan_files.plan_json(samples.box_field(), samples.box_plan()),
  )

  scenarios.run(search_slowly, autostart: false, files: files, () => {
    program = start()
    program.type_text("F")
    watch_for(program, "Searching: 1 pointing")
    scene(program)
  })
}

test "it shows the field, and q quits" with scenarios { with_field(() => quit(start())) }

test "Ctrl-C isn't a success" with scenarios {
  with_field(() => {
    program = start()
    program.type_text("\x03")
    expect program.wait_for_exit(5s) == 130
  })
}

test "it says what's wrong before it takes over the screen" with scenarios {
  with_field(() => {
    expect run_command("").exit_code == 2
    expect run_command("sky").stderr.contains("can't use the terminal")
    expect run_command("nowhere") == refusal("nowhere/field.json: no such file or folder")
    write_file("sky/exposures.csv", exposures_csv.replace("yes", "maybe"))
    expect run_command("sky")
      == refusal("exposures.csv: exposure cloudy: rejected must be yes or no")
  })
}

test "a second copy is turned away until the first has ended" with scenarios {
  with_field(() => {
    first = start()
    press(first, " ", "1 pointing,")
    expect run_command("sky") == refusal("that folder is open in another window")
    quit(first)
    quit(start())
  })
}

test "a damaged plan is left alone" with scenarios {
  with_field(() => {
    write_file("sky/plan.json", "shopping list")
    expect run_command("sky").stderr.starts_with("skymosaic: plan.json: ")
    expect read_file("sky/plan.json") == "shopping list"
  })
}

fn write_southern_files(field_text: Str, plan_text: Str) {
  write_file("sky/field.json", field_text)
  write_file("sky/exposures.csv", archive_csv())
  write_file("sky/plan.json", plan_text)
}

test "a plan from the flat patch opens, and its pointing stays put however often it's saved"
    with scenarios {
  with_field(() => {
    write_southern_files(southern_json, flat_plan_json)
    quit(start())
    expect read_file("sky/plan.json") == flat_plan_json

    for goal in [200, 300, 400] {
      program = start()
      expect screen(program).contains("121 of 121 cells short")
      press(program, "\t", "No. 1, 100 s at 0°")
      expect screen(program).contains("RA, Dec 56.92380 -70.00000")
      press(program, "g{goal}\r", "goal {goal} s")
      quit(program)
    }
  })
}

test "a plan from the flat patch is refused and left alone if a pointing would be out of reach"
    with scenarios {
  with_field(() => {
    text = flat_plan_json.replace("-70", "0").replace("3600000", "36000000")
    write_southern_files(southern_json.replace("-70", "0"), text)
    expect run_command("sky") == refusal(
      "plan.json: pointing 1 would be over 10 degrees from the patch's center on the map"
    )
    expect read_file("sky/plan.json") == text
  })
}

// Keys that are pressed during one slice arrive together.
test "Esc stops a search though [ follows it, and a q after that quits" with scenarios {
  with_search(6000, program => {
    press(program, "\x1b[", "Stopped: you pressed Esc")
    press(program, "\x1b", "F fill")
    program.type_text("F")
    watch_for(program, "Searching")
    program.type_text("\x1b[q")
    expect program.wait_for_exit(2s) == 0 and saved_plan().pointings.is_empty()
  })
}

// The program's own keys, but for a, F, H and R, which make other keys of Esc and [.
const other_keys = "[] \r\t\x7fhjklJKL+=-<>?erstuxfgnopUXN"

test "whatever arrives with Esc, the search stops" with scenarios {
  set_time_limit(120s)
  typed = "\x1b{each("[", "[[")}{each(other_keys.char_list())}"
  with_search(6000, program => {
    program.type_text(typed)
    _ = tasks.sleep(100ms)
    expect screen(program).contains("Stopped: you pressed Esc")
    program.signal(:kill)
  })
}

test "keys that arrive just after Esc work, in a search or out of one" with scenarios {
  set_time_limit(120s)
  is_searching = each(true, false)
  between = each("", "[", "]", "[+", "[r", "[[[")
  (typed, position) = each(("h", "54.04873"), ("\x1b[A", "-69.98333"), ("J", "-70.08333"))
  with_search(6000, program => {
    if not is_searching {
      press(program, "\x1b", "PROPOSAL")
      press(program, "\x1b", "F fill")
      press(program, "g", "Goal for")
    }

    press(program, "\x1b{between}{typed}", position)
    expect screen(program).contains(if is_searching { "PROPOSAL" } else { "F fill" })
    quit(program)
  })
}

test "other keys that begin as Esc does don't stop a search, even if they arrive in two parts"
    with scenarios {
  set_time_limit(120s)
  (typed, position) = each(
    ("\x1b[A", "-69.98333"),
    ("\x1bOB", "-70.01667"),
    ("\x1b[1;2A", "-69.91667"),
    ("\x1b[15~", "-70.00000"),
    ("\x1b[[A", "-70.00000"),
    ("\x1b[E", "-70.00000"),
    ("\x1b[?1;2c", "-70.00000"),
    ("\x1b[200~\x1b[q\x1b[201~", "-70.00000"),
  )
  cut = each(1..=typed.size)
  with_search(6000, program => {
    program.type_bytes(typed.bytes[..cut])
    _ = tasks.sleep(3ms)
    program.type_bytes(typed.bytes[cut..])
    _ = tasks.sleep(60ms)
    expect screen(program).contains("Searching") and screen(program).contains(position)
    quit(program)
  })
}

test "Esc leaves the pointings on offer, even if it's pressed twice" with scenarios {
  with_search(250, program => {
    watch_for(program, "Searching: 5 pointings")
    type_in_search(program, "\x1b\x1b")
    expect screen(program).contains("5 pointings of 100 s add 500 s")
    press(program, "\r", "Added 5 pointings")
    quit(program)
  })
}

// Types the keys while the screen still says that it's searching, and waits until that's over.
fn type_in_search(program: HostProcess, keys: Str) {
  expect screen(program).contains("Searching")
  program.type_text(keys)
  _ = tasks.sleep(1s)
}

type LateKey = Int where 0 <= it < 9

fn typed_late(choices: [LateKey]) -> Text {
  keys = ["\r", "\x1b", "s", "[", "]", "e", "s5", " ", "u"]
  choices.map(choice => Text(keys[choice])).join("")
}

test "however late in a search keys are pressed, what it found is then on offer" (
  choices: [LateKey; 3],
  half_slices: u8,
) with scenarios {
  set_time_limit(120s)
  typed = typed_late(choices)
  with_search(250, program => {
    watch_for(program, "Searching: 5 pointings")
    _ = tasks.sleep(500us * (half_slices % 32))
    if screen(program).contains("Searching") { type_in_search(program, typed) }
    has_all = screen(program).contains("6 pointings of 100 s add 600 s. Stopped: no cell is short.")
    expect has_all or (typed.contains("\x1b") and screen(program).contains("500 s. Stopped: you"))
    expect saved_plan().pointings.is_empty()
    press(program, "\r", "Added")
    quit(program)
  })
}

test "no key that's pressed before an offer appears accepts, declines or changes it" (
  choices: [LateKey; 3],
) with scenarios {
  set_time_limit(120s)

  // In the last two, the same offer is declined and asked for again before anything is drawn.
  (earlier, asking) = each(("", "F"), ("", "n"), ("F", "\x1bF"), ("n", "\x1bn"))
  typed = typed_late(choices).replace("e", "")
  with_field(() => {
    program = start_in_box()
    type_slowly(program, " \r{asking}")
    (offer, saved) = (screen(program), read_file("sky/plan.json"))
    expect offer.contains("Enter accept")
    type_slowly(program, "\x1b{earlier}")

    program.type_text("{asking}{typed}")
    _ = tasks.sleep(1s)
    expect screen(program) == offer and read_file("sky/plan.json") == saved
    press(program, "\r", "F fill")
    expect read_file("sky/plan.json") != saved
    quit(program)
  })
}

test "keys that are pressed in a search don't reach the plan if it finds nothing" (
  choices: [LateKey; 3],
) with scenarios {
  set_time_limit(120s)
  with_search(250, program => {
    type_in_search(program, "\x1b")
    type_slowly(program, "\x1b")
    program.type_text("F")
    watch_for(program, "Searching: 0")
    type_in_search(program, "\x1b{typed_late(choices)}")
    expect screen(program).contains("stopped before it found any")
    expect saved_plan() == samples.box_plan()
    press(program, " ", "1 pointing,")
    quit(program)
  })
}

test "a key that arrives while a nudge is worked out doesn't accept it" with scenarios {
  sim.set_max_delay(0ms)
  with_field(() => {
    program = start_in_box()

    // The program is held up in the save that comes before the nudge.
    _ = sim.pause_at_file_operation(
      1,
      1m,
      () => press(program, " n", "by nudging"),
      _ => { program.type_text("\r") },
    )

    _ = tasks.sleep(1s)
    press(program, "", "by nudging")
    press(program, "\r", "Nudged")
    quit(program)
  })
}

test "Ctrl-C works however late in a search it's pressed" with scenarios {
  with_search(250, program => {
    program.type_text("\x1b\x03")
    expect program.wait_for_exit(1s) is not none
  })
}
