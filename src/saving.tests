// The plan is saved, or she's told, however the program ends and whatever happens to plan.json.
import file_details
import io
import tasks
import server/scenarios { HostProcess, becomes_true, main_host, read_file, write_file }
import ./main { with_field }
import ./samples { exposures_csv, field_json, flat_plan_json }
import ./simulated {
  expect_inputs_untouched, link, press, quit, quit_unsaved, saved_plan, screen, start, start_in_box,
}

test "the plan is there next time, however the program ended, and the inputs aren't touched"
    with scenarios {
  ending = each("quit", "interrupt", "term", "hangup", "power cut")
  with_field(() => {
    program = start()
    press(program, "t lll\rax\r ", "1 pointing,")
    match ending {
      "quit" => program.type_text("q")
      "interrupt" => program.type_text("\x03")
      "term" => program.signal(:term)
      "hangup" => program.signal(:hup)
      else => {
        _ = tasks.sleep(1s)
        scenarios.power_loss()
      }
    }

    expect program.wait_for_exit(10s) is not none
    again = start()
    expect screen(again).contains("1 pointing,") and screen(again).contains("of 4 cells short")
    press(again, "a", "rejected by you")
    quit(again)
    expect read_file("sky/exposures.csv") == exposures_csv
      and read_file("sky/field.json") == field_json
  })
}

// Types the keys and opens the help. It pauses after each n, so that Enter can accept the nudge.
fn play_through(program: HostProcess, keys: Str) {
  for run in keys.replace("n", "n|").split('|') {
    program.type_text(run)
    if run.ends_with("n") { _ = tasks.sleep(1s) }
  }

  press(program, "?", "North is up")
}

test "a kill loses nothing that the screen has shown" (choices: [u8; 5]) with scenarios {
  set_time_limit(120s)
  changes = [" \r", "\thhr\r", "\tx", "f", "g40\r", "\ts30\r\r", "ax\r", "pp]l\r", "n\r", "u", "U"]
  typed = "t lll\r{choices.map(choice => Text(changes[choice % changes.size])).join("")}"
  with_field(() => {
    killed = start()
    play_through(killed, typed)
    killed.signal(:kill)
    expect killed.wait_for_exit(5s) is not none
    left = read_file("sky/plan.json")

    io.remove("sky/plan.json")
    program = start()
    play_through(program, typed)
    program.type_text("?")
    quit(program)
    expect left == read_file("sky/plan.json")
  })
}

test "a program that was given no plan and no change leaves none" with scenarios {
  with_field(() => {
    quit(start())
    expect read_file("sky/plan.json") is none
  })
}

test "nothing of an offer is saved or exported" with scenarios {
  with_field(() => {
    program = start_in_box()
    press(program, "g250\r", "goal 250 s")
    saved = read_file("sky/plan.json")
    press(program, "F", "PROPOSAL")
    press(program, "[[[e]", "4 pointings of 100 s add 400 s")
    program.type_text("q")
    expect program.wait_for_exit(5s) == 1
    expect read_file("sky/plan.json") == saved and read_file("sky/pointings.csv") is none

    again = start()
    expect screen(again).contains("0 pointings,")
    quit(again)
  })
}

test "an offer with another time isn't saved either" with scenarios {
  with_field(() => {
    program = start_in_box()
    press(program, "g250\rF", "PROPOSAL")
    press(program, "s84\r", "6 pointings of 84 s")
    quit(program)

    again = start()
    expect screen(again).contains("0 pointings,")
    press(again, "F", "6 pointings of 100 s")
    quit(again)
  })
}

test "a night is filled, overrun by hand, cleared, and there again next time" with scenarios {
  with_field(() => {
    program = start_in_box()
    press(program, "g250\ro30\rf fN390\r", "130 s used of 390")
    press(program, "F", "PROPOSAL")
    press(program, "\r ", "520 s used of 390")
    expect screen(program).contains("130 s over the night")
    press(program, "e", "Exported 4 pointings to pointings.csv. That's 130 s over the night.")
    expect io.read_text("sky/pointings.csv").count(",100\n") == 4
    press(program, "X", "Deleted 3 pointings")
    expect screen(program).contains("130 s used of 390")
    press(program, "u", "3 pointings, 300 s")
    quit(program)

    again = start()
    expect screen(again).contains("520 s used of 390") and screen(again).contains("Overhead 30 s")
    quit(again)
  })
}

test "a save that fails is reported and tried again, and as a last resort the plan is printed"
    with scenarios {
  with_field(() => {
    program = start()
    main_host().edit_disk(disk => disk.free_bytes = 0)
    press(program, " ", "Not saved")
    main_host().edit_disk(disk => disk.free_bytes = 1 << 20)
    expect becomes_true(2s, () => not screen(program).contains("Not saved"))
    saved = read_file("sky/plan.json")
    expect saved is not none

    main_host().edit_disk(disk => disk.free_bytes = 0)
    program.type_text("s77\rq")
    expect program.wait_for_exit(5s) == 1 and read_file("sky/plan.json") == saved
    expect program.terminal_output().contains(`"seconds":77`)
  })
}

test "a save that fails at any point isn't taken for someone else's change" with scenarios {
  (first, second) = (each(0..8), each(0..8))
  with_field(() => {
    program = start_in_box()
    for failing in [first, second] {
      main_host().edit_disk(disk => disk.failing_changes = [failing])
      program.type_text(" ")
      _ = tasks.sleep(100ms)
    }

    main_host().edit_disk(disk => disk.failing_changes = [])
    quit(program)
    expect saved_plan().pointings.size == 2
  })
}

test "something that isn't a file in the plan's place is a save that failed" with scenarios {
  is_pipe = each(true, false)
  with_field(() => {
    program = start_in_box()
    io.remove("sky/plan.json")
    if is_pipe {
      file_details.make_pipe("sky/plan.json", 0o600)
    } else {
      io.make_folders("sky/plan.json")
    }

    expect quit_unsaved(program).outline.size == 4
    expect program.terminal_output().contains("it's printed above: sky/plan.json: ")
  })
}

test "a plan is never saved over the archive or the field" with scenarios {
  kept = each("exposures.csv", "field.json")
  with_field(() => {
    program = start()
    link("plan.json", kept)
    press(program, " ", "Not saved: plan.json is the same file as {kept}")
    program.type_text("q")
    expect program.wait_for_exit(5s) == 1 and program.terminal_output().contains(`"pointings":[{`)
    expect_inputs_untouched()
  })
}

test "a save still follows a link to a file of its own, even one that has gone" with scenarios {
  with_field(() => {
    link("plan.json", "mine.json")
    program = start_in_box()
    io.remove("sky/mine.json")
    quit(program)
    expect io.read_text("sky/mine.json").contains(`"outline":[{`)
  })
}

test "a plan whose file has gone is written again" with scenarios {
  with_field(() => {
    program = start_in_box()
    press(program, "hhkk ", "1 pointing,")
    saved = read_file("sky/plan.json")
    io.remove("sky/plan.json")
    quit(program)
    expect read_file("sky/plan.json") == saved

    again = start()
    expect screen(again).contains("1 pointing,") and screen(again).contains("5 of 25 cells short")
    io.remove("sky/plan.json")
    press(again, "N500\r", "used of 500")
    expect saved_plan().night == 500 and saved_plan().pointings.size == 1
    quit(again)
  })
}

test "it's written again at an export too, and at Ctrl-C" with scenarios {
  with_field(() => {
    program = start_in_box()
    press(program, " ", "1 pointing,")
    saved = io.read_text("sky/plan.json")
    io.remove("sky/plan.json")
    press(program, "e", "Exported 1 pointing")
    expect read_file("sky/plan.json") == saved

    io.remove("sky/plan.json")
    program.type_text("\x03")
    expect program.wait_for_exit(5s) == 130 and read_file("sky/plan.json") == saved
  })
}

test "a backup that's restored is left alone, and the plan is printed unless it's moved away"
    with scenarios {
  (night, is_moved_away) = (each(0, 500), each(false, true))
  with_field(() => {
    program = start_in_box()
    press(program, "   ", "3 pointings,")
    (backup, mine) = (io.read_text("sky/plan.json"), Plan { ..saved_plan(), pointings: [], night })
    press(program, "X", "Deleted 3")
    write_file("sky/plan.json", backup)
    if night > 0 {
      press(program, "N{night}\r", "Not saved: something else has changed plan.json")
    }

    if is_moved_away {
      io.rename("sky/plan.json", "sky/backup.json")
      quit(program)
      expect saved_plan() == mine
    } else {
      expect quit_unsaved(program) == mine and read_file("sky/plan.json") == backup
    }
  })
}

test "an export is written even if the plan can't be saved" with scenarios {
  with_field(() => {
    program = start_in_box()
    backup = io.read_text("sky/plan.json")
    press(program, " ", "1 pointing,")
    write_file("sky/plan.json", backup)
    press(program, "e", "Exported 1 pointing")
    expect screen(program).contains("Not saved: something else has changed plan.json")
    expect io.read_text("sky/pointings.csv").count(",r,100\n") == 1

    expect quit_unsaved(program).pointings.size == 1 and read_file("sky/plan.json") == backup
    expect not program.terminal_output().contains("the last export")
  })
}

test "a plan that appears while there was none is left alone" with scenarios {
  typed = each("", " ")
  with_field(() => {
    write_file("sky/field.json", samples.box_json)
    program = start()
    write_file("sky/plan.json", flat_plan_json)
    program.type_text(typed)
    expect quit_unsaved(program).pointings.size == typed.size
    expect read_file("sky/plan.json") == flat_plan_json
  })
}

fn replace_folder_with_copy() {
  io.remove_tree("old")
  io.rename("sky", "old")
  io.make_folders("sky")
  for name in io.list_names("old") { io.copy_file("old/{name}", "sky/{name}") }
}

test "a copy of the folder is saved into, unless a second window has changed it" with scenarios {
  is_changed = each(true, false)
  with_field(() => {
    first = start_in_box()
    press(first, "hhkk ", "1 pointing,")
    replace_folder_with_copy()
    second = start()
    if is_changed { press(second, "p\r", "6 pointings,") }
    quit(second)

    first.type_text("h")
    moved = [samples.pointing(samples.pose(60, 0))]
    if is_changed {
      expect quit_unsaved(first).pointings == moved and saved_plan().pointings.size == 6
    } else {
      quit(first)
      expect saved_plan().pointings == moved
    }
  })
}

test "two windows that save at the same time don't both count as saved" with scenarios {
  with_field(() => {
    first = start_in_box()
    replace_folder_with_copy()
    windows = [first, start()]
    simulate(only: [], () => {
      for index, window in windows { window.type_text("N{index + 1}\rq") }
      for window in windows { _ = window.wait_for_exit(5m) }
    })

    for index, window in windows {
      is_saved = saved_plan().night == index + 1
      expect window.exit_code() == if is_saved { 0 } else { 1 }
      expect window.terminal_output().contains("\"night\":{index + 1}") == not is_saved
    }
  })
}

type FileStep = stamp | undo | export | remove | restore(u8) | scribble(u8) | copy_folder

test "whatever happens to its file, no plan is lost without a word" (steps: [FileStep; 6])
    with scenarios {
  set_time_limit(120s)
  with_field(() => {
    program = start_in_box()
    press(program, "hhkk ", "1 pointing,")

    // Everything that the program has saved, and what someone else has put in its place.
    var saves: List<List<u8>> = [io.read("sky/plan.json")], theirs: List<u8>? = none, count = 1
    for step in steps {
      match step {
        :stamp => {
          program.type_text(" ")
          count += 1
        }
        :undo => if count > 1 {
          program.type_text("u")
          count -= 1
        }
        :export => program.type_text("e")
        :remove => {
          io.remove("sky/plan.json")
          theirs = none
        }
        :restore(choice) => {
          backup = saves[choice % saves.size]
          write_file("sky/plan.json", backup)
          theirs = if backup == saves[saves.size - 1] { none } else { backup }
        }
        :scribble(byte) => {
          theirs = List.filled(byte % 3, byte)
          write_file("sky/plan.json", List.filled(byte % 3, byte))
        }
        :copy_folder => replace_folder_with_copy()
      }

      _ = tasks.sleep(1s)
      held = scenarios.read_file_bytes("sky/plan.json")
      if theirs is not none {
        expect held == theirs
        if step is :stamp { expect screen(program).contains("Not saved") }
      } else {
        expect not screen(program).contains("Not saved")
        if step is :stamp or held is not none { expect saved_plan().pointings.size == count }
        if held is some(mine) { saves.push(mine) }
      }
    }

    if theirs is none {
      quit(program)
      expect saved_plan().pointings.size == count
    } else {
      expect quit_unsaved(program).pointings.size == count
      expect scenarios.read_file_bytes("sky/plan.json") == theirs
    }
  })
}
