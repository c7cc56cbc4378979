// These tests run the real main on a simulated machine, where waiting takes no time.
import sim
import tasks
import server/scenarios { HostProcess, main_host, read_file, run_command, write_file }
import ./samples { exposures_csv, field_json, flat_plan_json, southern_json }
import ./simulated {
  expect_inputs_untouched, link, press, quit, refusal, saved_plan, screen, sky_folder, start,
  start_in_box, type_slowly, watch_for,
}
import /test/archive_text { archive_csv }

pub fn with_field(scene: fn()) {
  scenarios.run(main, autostart: false, files: sky_folder(field_json, exposures_csv), scene)
}

// Runs the program on the field with two detectors, in which a fill needs 6 pointings for each
// 250 s of the goal. It's searched for in many small slices, a millisecond apart.
fn search_slowly() -> u8 {
  with KnownPlan = folder.PlanBytes.new() {
    given = folder.load_field("sky") catch _ { return 1 }
    saved = folder.load_plan("sky", given) catch _ { return 1 }
    var state = State { app: App.new(given, saved, given_slice: 2000), saved }
    _ = run_on_screen("sky", edit state) catch _ { return 1 }
    0
  }
}

// The scene begins once a search has found its first pointing.
pub fn with_search(goal: Int, scene: fn(HostProcess)) {
  // A simulated read would otherwise take longer than the millisecond between two slices.
  sim.set_max_delay(0ms)
  files = sky_folder(
    samples.box_json.replace(`"goal_seconds": 100`, "\"goal_seconds\": {goal}"),
    archive_csv(),
    plan_files.plan_json(samples.box_field(), samples.box_plan()),
  )

  scenarios.run(search_slowly, autostart: false, files: files, () => {
    program = start()
    program.type_text("F")
    watch_for(program, "Searching: 1 pointing")
    scene(program)
  })
}

test "it shows the field, and q quits" with scenarios { with_field(() => quit(start())) }

test "Ctrl-C isn't a success" with scenarios {
  with_field(() => {
    program = start()
    program.type_text("\x03")
    expect program.wait_for_exit(5s) == 130
  })
}

test "it says what's wrong before it takes over the screen" with scenarios {
  with_field(() => {
    expect run_command("").exit_code == 2
    expect run_command("sky").stderr.contains("can't use the terminal")
    expect run_command("nowhere") == refusal("nowhere/field.json: no such file or folder")
    write_file("sky/exposures.csv", exposures_csv.replace("yes", "maybe"))
    expect run_command("sky")
      == refusal("exposures.csv: exposure cloudy: rejected must be yes or no")
  })
}

test "a second copy is turned away until the first has ended" with scenarios {
  with_field(() => {
    first = start()
    press(first, " ", "1 pointing,")
    expect run_command("sky") == refusal("that folder is open in another window")
    quit(first)
    quit(start())
  })
}

test "a damaged plan is left alone" with scenarios {
  with_field(() => {
    write_file("sky/plan.json", "shopping list")
    expect run_command("sky").stderr.starts_with("skymosaic: plan.json: ")
    expect read_file("sky/plan.json") == "shopping list"
  })
}

test "e exports the pointings of every filter" with scenarios {
  with_field(() => {
    program = start()
    press(program, "e", "no pointings to export")
    expect read_file("sky/pointings.csv") is none
    press(program, " lk<fs30\r e", "Exported 2 pointings")
    expect read_file("sky/pointings.csv") == """
      id,ra,dec,angle,filter,seconds
      1,359.99444491,-59.99722211,15.005,r,100
      2,359.99444491,-59.99722211,0.005,g,30

      """

    main_host().edit_disk(disk => disk.free_bytes = 0)
    press(program, "e", "Not exported")
    program.signal(:kill)
  })
}

test "an export says if it's over the night, and leaves out the overhead" with scenarios {
  with_field(() => {
    program = start()
    press(program, "N130\ro30\r e", "Exported 1 pointing")
    expect not screen(program).contains("over the night")
    press(program, " e", "Exported 2 pointings to pointings.csv. That's 130 s over the night.")
    expect io.read_text("sky/pointings.csv").count(",r,100\n") == 2
    quit(program)
  })
}

test "an export that fails is reported, even if q follows at once" with scenarios {
  // With the Space, the plan can't be saved either.
  typed = each("eq", " eq")
  with_field(() => {
    program = start()
    press(program, " e", "Exported 1 pointing")
    press(program, " ", "2 pointings,")
    main_host().edit_disk(disk => disk.free_bytes = 0)
    program.type_text(typed)
    expect program.wait_for_exit(5s) == 1
    expect program.terminal_output().contains("skymosaic: the last export wasn't written: ")
  })
}

type ExportStep = stamp | delete | export | export_to_full_disk

test "it only ends well if pointings.csv holds what she last asked to export" (
  steps: [ExportStep; 6],
) with scenarios {
  set_time_limit(120s)
  with_field(() => {
    program = start()
    var count = 0, exported: Int? = none, has_failed = false
    for step in steps {
      if step is :export_to_full_disk { main_host().edit_disk(disk => disk.free_bytes = 0) }
      match step {
        :stamp => {
          program.type_text(" ")
          count += 1
        }
        :delete => {
          program.type_text("\tx")
          count = max(count - 1, 0)
        }
        :export | :export_to_full_disk => {
          program.type_text("e+")
          has_failed = count == 0 or step is :export_to_full_disk
          if not has_failed { exported = count }
        }
      }

      _ = tasks.sleep(1s)
      main_host().edit_disk(disk => disk.free_bytes = 1 << 20)
    }

    program.type_text("q")
    expect program.wait_for_exit(5s) == if has_failed { 1 } else { 0 }
    expect program.terminal_output().contains("the last export wasn't written") == has_failed
    expect read_file("sky/pointings.csv").map(text => text.lines().size - 1) == exported
  })
}

test "an export never replaces the archive, the field or the plan, whichever is the link"
    with scenarios {
  kept = each("exposures.csv", "field.json", "plan.json")
  is_export_the_link = each(true, false)
  with_field(() => {
    if is_export_the_link {
      link("pointings.csv", kept)
    } else {
      if read_file("sky/{kept}") is some(text) { write_file("sky/pointings.csv", text) }
      link(kept, "pointings.csv")
    }

    program = start()
    reason = "pointings.csv is the same file as {kept}"
    press(program, " e", "Not exported: {reason}")
    program.type_text("q")
    expect program.wait_for_exit(5s) == 1
    expect program.terminal_output().contains("the last export wasn't written: {reason}")
    expect_inputs_untouched()

    again = start()
    expect screen(again).contains("1 pointing,")
    quit(again)
  })
}

test "an export still follows a link to a file of its own" with scenarios {
  with_field(() => {
    link("pointings.csv", "tonight.csv")
    program = start()
    press(program, " e", "Exported 1 pointing")
    expect io.read_text("sky/tonight.csv").starts_with("id,ra,dec")
    quit(program)
  })
}

fn write_southern_files(field_text: Str, plan_text: Str) {
  write_file("sky/field.json", field_text)
  write_file("sky/exposures.csv", archive_csv())
  write_file("sky/plan.json", plan_text)
}

test "a plan from the flat patch opens, and its pointing stays put however often it's saved"
    with scenarios {
  with_field(() => {
    write_southern_files(southern_json, flat_plan_json)
    quit(start())
    expect read_file("sky/plan.json") == flat_plan_json

    for goal in [200, 300, 400] {
      program = start()
      expect screen(program).contains("121 of 121 cells short")
      press(program, "\t", "No. 1, 100 s at 0°")
      expect screen(program).contains("RA, Dec 56.92380 -70.00000")
      press(program, "g{goal}\r", "goal {goal} s")
      quit(program)
    }
  })
}

test "a plan from the flat patch is refused and left alone if a pointing would be out of reach"
    with scenarios {
  with_field(() => {
    text = flat_plan_json.replace("-70", "0").replace("3600000", "36000000")
    write_southern_files(southern_json.replace("-70", "0"), text)
    expect run_command("sky") == refusal(
      "plan.json: pointing 1 would be over 10 degrees from the patch's center on the map"
    )
    expect read_file("sky/plan.json") == text
  })
}

test "an accepted fill is exported as ordinary pointings" with scenarios {
  with_field(() => {
    program = start_in_box()
    press(program, "F", "PROPOSAL")
    press(program, "\re", "Exported 2 pointings")
    expect read_file("sky/pointings.csv") == """
      id,ra,dec,angle,filter,seconds
      1,54.00000000,-70.00000000,0.000,r,100
      2,54.04873006,-69.99999334,359.954,r,100

      """

    quit(program)
  })
}

test "a fill is exported with the time that it was given" with scenarios {
  with_field(() => {
    program = start_in_box()
    press(program, "g250\rF", "PROPOSAL")
    press(program, "s84\r\re", "Exported 6 pointings")
    expect read_file("sky/pointings.csv") == """
      id,ra,dec,angle,filter,seconds
      1,54.00000000,-70.00000000,0.000,r,84
      2,54.00000000,-70.00000000,0.000,r,84
      3,54.00000000,-70.00000000,0.000,r,84
      4,54.04873006,-69.99999334,359.954,r,84
      5,54.04873006,-69.99999334,359.954,r,84
      6,54.04873006,-69.99999334,359.954,r,84

      """

    expect screen(program).contains("The next gets 100 s")
    press(program, "u", "0 pointings,")
    quit(program)
  })
}

const not_exported = "Nothing was exported. Finish or cancel this first."

test "e says that it exported nothing while a pattern is being placed" with scenarios {
  is_tried_again = each(false, true)
  with_field(() => {
    write_file("sky/pointings.csv", "last night")
    program = start_in_box()
    press(program, "pe", not_exported)
    expect screen(program).contains("Enter keep")
    if is_tried_again {
      press(program, "\re", "Exported 5 pointings")
      quit(program)
      expect io.read_text("sky/pointings.csv").lines().size == 6
    } else {
      program.type_text("q")
      expect program.wait_for_exit(5s) == 1 and read_file("sky/pointings.csv") == "last night"
      expect program.terminal_output().contains("skymosaic: the last export wasn't written: ")
    }

    expect saved_plan().pointings.size == 5
  })
}

test "e says that it exported nothing while a fill is on offer, which can still be accepted"
    with scenarios {
  with_field(() => {
    program = start_in_box()
    press(program, "F", "PROPOSAL")
    press(program, "e", not_exported)
    press(program, "\r", "Added 2 pointings")
    program.type_text("q")
    expect program.wait_for_exit(5s) == 1 and read_file("sky/pointings.csv") is none
  })
}

// Each place that she can be in, the keys that lead there, and whether e asks for an export there.
table Place | keys: Str | asks_export: Bool {
  planning  | "\t"      | true
  outline   | "t l"     | true
  pattern   | "p"       | true
  archive   | "a"       | true
  nudge     | "n"       | true
  fill      | "F"       | true
  fill_time | "Fs"      | false
  question  | "g"       | false
  help      | "?"       | false
}

test "wherever e is pressed, it exports or says that it didn't, unless it's typing or the help"
    with scenarios {
  set_time_limit(120s)
  (first, second) = (each(Place.all), each(Place.all))
  with_field(() => {
    program = start()
    press(program, "t lll\r ", "1 pointing,")
    var is_exported = false, has_failed = false
    for place in [first, second] {
      type_slowly(program, place.keys)
      (before, saved) =
        (screen(program).lines().map(line => Text(line)), read_file("sky/plan.json"))
      type_slowly(program, "e")
      if place.asks_export { has_failed = place is not :planning }
      if place is :planning { is_exported = true }
      expect screen(program).contains(not_exported) == (place.asks_export and has_failed)
      expect (read_file("sky/pointings.csv") is not none) == is_exported

      // Only the row for messages and answers changes.
      expect screen(program).lines().count(line => not before.has(line))
        == if place is :help { 0 } else { 1 }
      expect read_file("sky/plan.json") == saved
      type_slowly(program, "\x1b\x1b")
    }

    program.type_text("q")
    expect program.wait_for_exit(5s) == if has_failed { 1 } else { 0 }
    expect program.terminal_output().contains("the last export wasn't written") == has_failed
  })
}

// Keys that are pressed during one slice arrive together.
test "Esc stops a search though [ follows it, and a q after that quits" with scenarios {
  with_search(6000, program => {
    press(program, "\x1b[", "Stopped: you pressed Esc")
    press(program, "\x1b", "F fill")
    program.type_text("F")
    watch_for(program, "Searching")
    program.type_text("\x1b[q")
    expect program.wait_for_exit(2s) == 0 and saved_plan().pointings.is_empty()
  })
}

// The program's own keys, but for a, F, H and R, which make other keys of Esc and [.
const other_keys = "[] \r\t\x7fhjklJKL+=-<>?erstuxfgnopUXN"

test "whatever arrives with Esc, the search stops" with scenarios {
  set_time_limit(120s)
  typed = "\x1b{each("[", "[[")}{each(other_keys.char_list())}"
  with_search(6000, program => {
    program.type_text(typed)
    _ = tasks.sleep(100ms)
    expect screen(program).contains("Stopped: you pressed Esc")
    program.signal(:kill)
  })
}

test "keys that arrive just after Esc work, in a search or out of one" with scenarios {
  set_time_limit(120s)
  is_searching = each(true, false)
  between = each("", "[", "]", "[+", "[r", "[[[")
  (typed, position) = each(("h", "54.04873"), ("\x1b[A", "-69.98333"), ("J", "-70.08333"))
  with_search(6000, program => {
    if not is_searching {
      press(program, "\x1b", "PROPOSAL")
      press(program, "\x1b", "F fill")
      press(program, "g", "Goal for")
    }

    press(program, "\x1b{between}{typed}", position)
    expect screen(program).contains(if is_searching { "PROPOSAL" } else { "F fill" })
    quit(program)
  })
}

test "other keys that begin as Esc does don't stop a search, even if they arrive in two parts"
    with scenarios {
  set_time_limit(120s)
  (typed, position) = each(
    ("\x1b[A", "-69.98333"),
    ("\x1bOB", "-70.01667"),
    ("\x1b[1;2A", "-69.91667"),
    ("\x1b[15~", "-70.00000"),
    ("\x1b[[A", "-70.00000"),
    ("\x1b[E", "-70.00000"),
    ("\x1b[?1;2c", "-70.00000"),
    ("\x1b[200~\x1b[q\x1b[201~", "-70.00000"),
  )
  cut = each(1..=typed.size)
  with_search(6000, program => {
    program.type_bytes(typed.bytes[..cut])
    _ = tasks.sleep(3ms)
    program.type_bytes(typed.bytes[cut..])
    _ = tasks.sleep(60ms)
    expect screen(program).contains("Searching") and screen(program).contains(position)
    quit(program)
  })
}

test "Esc leaves the pointings on offer, even if it's pressed twice" with scenarios {
  with_search(250, program => {
    watch_for(program, "Searching: 5 pointings")
    type_in_search(program, "\x1b\x1b")
    expect screen(program).contains("5 pointings of 100 s add 500 s")
    press(program, "\r", "Added 5 pointings")
    quit(program)
  })
}

// Types the keys while the screen still says that it's searching, and waits until that's over.
fn type_in_search(program: HostProcess, keys: Str) {
  expect screen(program).contains("Searching")
  program.type_text(keys)
  _ = tasks.sleep(1s)
}

type LateKey = Int where 0 <= it < 9

fn typed_late(choices: [LateKey]) -> Text {
  keys = ["\r", "\x1b", "s", "[", "]", "e", "s5", " ", "u"]
  choices.map(choice => Text(keys[choice])).join("")
}

test "however late in a search keys are pressed, what it found is then on offer" (
  choices: [LateKey; 3],
  half_slices: u8,
) with scenarios {
  set_time_limit(120s)
  typed = typed_late(choices)
  with_search(250, program => {
    watch_for(program, "Searching: 5 pointings")
    _ = tasks.sleep(500us * (half_slices % 32))
    if screen(program).contains("Searching") { type_in_search(program, typed) }
    has_all = screen(program).contains("6 pointings of 100 s add 600 s. Stopped: no cell is short.")
    expect has_all or (typed.contains("\x1b") and screen(program).contains("500 s. Stopped: you"))
    expect saved_plan().pointings.is_empty()
    press(program, "\r", "Added")
    quit(program)
  })
}

test "no key that's pressed before an offer appears accepts, declines or changes it" (
  choices: [LateKey; 3],
) with scenarios {
  set_time_limit(120s)

  // In the last two, the same offer is declined and asked for again before anything is drawn.
  (earlier, asking) = each(("", "F"), ("", "n"), ("F", "\x1bF"), ("n", "\x1bn"))
  typed = typed_late(choices).replace("e", "")
  with_field(() => {
    program = start_in_box()
    type_slowly(program, " \r{asking}")
    (offer, saved) = (screen(program), read_file("sky/plan.json"))
    expect offer.contains("Enter accept")
    type_slowly(program, "\x1b{earlier}")

    program.type_text("{asking}{typed}")
    _ = tasks.sleep(1s)
    expect screen(program) == offer and read_file("sky/plan.json") == saved
    press(program, "\r", "F fill")
    expect read_file("sky/plan.json") != saved
    quit(program)
  })
}

test "keys that are pressed in a search don't reach the plan if it finds nothing" (
  choices: [LateKey; 3],
) with scenarios {
  set_time_limit(120s)
  with_search(250, program => {
    type_in_search(program, "\x1b")
    type_slowly(program, "\x1b")
    program.type_text("F")
    watch_for(program, "Searching: 0")
    type_in_search(program, "\x1b{typed_late(choices)}")
    expect screen(program).contains("stopped before it found any")
    expect saved_plan() == samples.box_plan()
    press(program, " ", "1 pointing,")
    quit(program)
  })
}

test "a key that arrives while a nudge is worked out doesn't accept it" with scenarios {
  sim.set_max_delay(0ms)
  with_field(() => {
    program = start_in_box()

    // The program is held up in the save that comes before the nudge.
    _ = sim.pause_at_file_operation(
      1,
      1m,
      () => press(program, " n", "by nudging"),
      _ => { program.type_text("\r") },
    )

    _ = tasks.sleep(1s)
    press(program, "", "by nudging")
    press(program, "\r", "Nudged")
    quit(program)
  })
}

test "Ctrl-C works however late in a search it's pressed" with scenarios {
  with_search(250, program => {
    program.type_text("\x1b\x03")
    expect program.wait_for_exit(1s) is not none
  })
}
