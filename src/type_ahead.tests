// A key belongs to what was on the screen when it was pressed.
import sim
import tasks
import server/scenarios { HostProcess, read_file }
import ./main { with_field, with_search }
import ./samples
import ./simulated { press, quit, saved_plan, screen, start_in_box, type_slowly, watch_for }

test "Esc leaves the pointings on offer, even if it's pressed twice" with scenarios {
  with_search(250, program => {
    watch_for(program, "Searching: 5 pointings")
    type_in_search(program, "\x1b\x1b")
    expect screen(program).contains("5 pointings of 100 s add 500 s")
    press(program, "\r", "Added 5 pointings")
    quit(program)
  })
}

// Types the keys while the screen still says that it's searching, and waits until that's over.
fn type_in_search(program: HostProcess, keys: Str) {
  expect screen(program).contains("Searching")
  program.type_text(keys)
  _ = tasks.sleep(1s)
}

type LateKey = Int where 0 <= it < 9

fn typed_late(choices: [LateKey]) -> Text {
  keys = ["\r", "\x1b", "s", "[", "]", "e", "s5", " ", "u"]
  choices.map(choice => Text(keys[choice])).join("")
}

test "however late in a search keys are pressed, what it found is then on offer" (
  choices: [LateKey; 3],
  half_slices: u8,
) with scenarios {
  set_time_limit(120s)
  typed = typed_late(choices)
  with_search(250, program => {
    watch_for(program, "Searching: 5 pointings")
    _ = tasks.sleep(500us * (half_slices % 32))
    if screen(program).contains("Searching") { type_in_search(program, typed) }
    has_all = screen(program).contains("6 pointings of 100 s add 600 s. Stopped: no cell is short.")
    expect has_all or (typed.contains("\x1b") and screen(program).contains("500 s. Stopped: you"))
    expect saved_plan().pointings.is_empty()
    press(program, "\r", "Added")
    quit(program)
  })
}

test "no key that's pressed before an offer appears accepts, declines or changes it" (
  choices: [LateKey; 3],
) with scenarios {
  set_time_limit(120s)

  // In the last two, the same offer is declined and asked for again before anything is drawn.
  (earlier, asking) = each(("", "F"), ("", "n"), ("F", "\x1bF"), ("n", "\x1bn"))
  typed = typed_late(choices).replace("e", "")
  with_field(() => {
    program = start_in_box()
    type_slowly(program, " \r{asking}")
    (offer, saved) = (screen(program), read_file("sky/plan.json"))
    expect offer.contains("Enter accept")
    type_slowly(program, "\x1b{earlier}")

    program.type_text("{asking}{typed}")
    _ = tasks.sleep(1s)
    expect screen(program) == offer and read_file("sky/plan.json") == saved
    press(program, "\r", "F fill")
    expect read_file("sky/plan.json") != saved
    quit(program)
  })
}

test "keys that are pressed in a search don't reach the plan if it finds nothing" (
  choices: [LateKey; 3],
) with scenarios {
  set_time_limit(120s)
  with_search(250, program => {
    type_in_search(program, "\x1b")
    type_slowly(program, "\x1b")
    program.type_text("F")
    watch_for(program, "Searching: 0")
    type_in_search(program, "\x1b{typed_late(choices)}")
    expect screen(program).contains("stopped before it found any")
    expect saved_plan() == samples.box_plan()
    press(program, " ", "1 pointing,")
    quit(program)
  })
}

test "a key that arrives while a nudge is worked out doesn't accept it" with scenarios {
  sim.set_max_delay(0ms)
  with_field(() => {
    program = start_in_box()

    // The program is held up in the save that comes before the nudge.
    _ = sim.pause_at_file_operation(
      1,
      1m,
      () => press(program, " n", "by nudging"),
      _ => { program.type_text("\r") },
    )

    _ = tasks.sleep(1s)
    press(program, "", "by nudging")
    press(program, "\r", "Nudged")
    quit(program)
  })
}

test "an Enter that comes with the n is dropped, but an e is refused" with scenarios {
  with_field(() => {
    program = start_in_box()
    press(program, " ", "1 pointing,")
    saved = read_file("sky/plan.json")
    press(program, "n\re", "Nothing was exported")
    expect screen(program).contains("Enter accept") and read_file("sky/plan.json") == saved
    press(program, "\r", "Short cells fell from 19 to 5.")
    program.type_text("q")
    expect program.wait_for_exit(5s) == 1 and read_file("sky/pointings.csv") is none
  })
}

test "Ctrl-C works however late in a search it's pressed" with scenarios {
  with_search(250, program => {
    program.type_text("\x1b\x03")
    expect program.wait_for_exit(1s) is not none
  })
}
