// Esc is told from the keys that arrive with it.
import tasks
import server/scenarios { read_file }
import ./main { with_field, with_search }
import ./simulated { press, quit, saved_plan, screen, start_in_box, watch_for }

// Keys that are pressed during one slice arrive together.
test "Esc stops a search though [ follows it, and a q after that quits" with scenarios {
  with_search(6000, program => {
    press(program, "\x1b[", "Stopped: you pressed Esc")
    press(program, "\x1b", "F fill")
    program.type_text("F")
    watch_for(program, "Searching")
    program.type_text("\x1b[q")
    expect program.wait_for_exit(2s) == 0 and saved_plan().pointings.is_empty()
  })
}

// The program's own keys, but for a, F, H and R, which make other keys of Esc and [.
const other_keys = "[] \r\t\x7fhjklJKL+=-<>?erstuxfgnopUXN"

test "whatever arrives with Esc, the search stops" with scenarios {
  set_time_limit(120s)
  typed = "\x1b{each("[", "[[")}{each(other_keys.char_list())}"
  with_search(6000, program => {
    program.type_text(typed)
    _ = tasks.sleep(100ms)
    expect screen(program).contains("Stopped: you pressed Esc")
    program.signal(:kill)
  })
}

test "keys that arrive just after Esc work, in a search or out of one" with scenarios {
  set_time_limit(120s)
  is_searching = each(true, false)
  between = each("", "[", "]", "[+", "[r", "[[[")
  (typed, position) = each(("h", "54.04873"), ("\x1b[A", "-69.98333"), ("J", "-70.08333"))
  with_search(6000, program => {
    if not is_searching {
      press(program, "\x1b", "PROPOSAL")
      press(program, "\x1b", "F fill")
      press(program, "g", "Goal for")
    }

    press(program, "\x1b{between}{typed}", position)
    expect screen(program).contains(if is_searching { "PROPOSAL" } else { "F fill" })
    quit(program)
  })
}

test "other keys that begin as Esc does don't stop a search, even if they arrive in two parts"
    with scenarios {
  set_time_limit(120s)
  (typed, position) = each(
    ("\x1b[A", "-69.98333"),
    ("\x1bOB", "-70.01667"),
    ("\x1b[1;2A", "-69.91667"),
    ("\x1b[15~", "-70.00000"),
    ("\x1b[[A", "-70.00000"),
    ("\x1b[E", "-70.00000"),
    ("\x1b[?1;2c", "-70.00000"),
    ("\x1b[200~\x1b[q\x1b[201~", "-70.00000"),
  )
  cut = each(1..=typed.size)
  with_search(6000, program => {
    program.type_bytes(typed.bytes[..cut])
    _ = tasks.sleep(3ms)
    program.type_bytes(typed.bytes[cut..])
    _ = tasks.sleep(60ms)
    expect screen(program).contains("Searching") and screen(program).contains(position)
    quit(program)
  })
}

test "a paste isn't taken for keys, even in a question" with scenarios {
  paste = "\x1b[200~ 5q\x1b[201~"
  with_field(() => {
    program = start_in_box()
    (before, saved) = (screen(program), read_file("sky/plan.json"))
    program.type_text(paste)
    expect program.wait_for_exit(1s) is none
    expect screen(program) == before and read_file("sky/plan.json") == saved
    press(program, "g7{paste}\r", "goal 7 s")
    quit(program)
  })
}
