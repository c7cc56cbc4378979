// What e writes, and what the program says when it writes nothing.
import io
import tasks
import server/scenarios { main_host, read_file, write_file }
import ./main { with_field }
import ./simulated {
  expect_inputs_untouched, link, press, quit, saved_plan, screen, start, start_in_box, type_slowly,
}

test "e exports the pointings of every filter" with scenarios {
  with_field(() => {
    program = start()
    press(program, "e", "no pointings to export")
    expect read_file("sky/pointings.csv") is none
    press(program, " lk<fs30\r e", "Exported 2 pointings")
    expect read_file("sky/pointings.csv") == """
      id,ra,dec,angle,filter,seconds
      1,359.99444491,-59.99722211,15.005,r,100
      2,359.99444491,-59.99722211,0.005,g,30

      """

    main_host().edit_disk(disk => disk.free_bytes = 0)
    press(program, "e", "Not exported")
    program.signal(:kill)
  })
}

test "an export says if it's over the night, and leaves out the overhead" with scenarios {
  with_field(() => {
    program = start()
    press(program, "N130\ro30\r e", "Exported 1 pointing")
    expect not screen(program).contains("over the night")
    press(program, " e", "Exported 2 pointings to pointings.csv. That's 130 s over the night.")
    expect io.read_text("sky/pointings.csv").count(",r,100\n") == 2
    quit(program)
  })
}

test "a copy is exported with its original's time, and a new stamp with the one that was set"
    with scenarios {
  with_field(() => {
    program = start_in_box()
    type_slowly(program, " \x1bs40\r\t \x1b ")
    press(program, "e", "Exported 3 pointings")
    expect io.read_text("sky/pointings.csv").lines()[1..].filter_map(row => row.cut_last(',').1)
      == ["100", "100", "40"]
    quit(program)
  })
}

test "an accepted fill is exported as ordinary pointings" with scenarios {
  with_field(() => {
    program = start_in_box()
    press(program, "F", "PROPOSAL")
    press(program, "\re", "Exported 2 pointings")
    expect read_file("sky/pointings.csv") == """
      id,ra,dec,angle,filter,seconds
      1,54.00000000,-70.00000000,0.000,r,100
      2,54.04873006,-69.99999334,359.954,r,100

      """

    quit(program)
  })
}

test "a fill is exported with the time that it was given" with scenarios {
  with_field(() => {
    program = start_in_box()
    press(program, "g250\rF", "PROPOSAL")
    press(program, "s84\r\re", "Exported 6 pointings")
    expect read_file("sky/pointings.csv") == """
      id,ra,dec,angle,filter,seconds
      1,54.00000000,-70.00000000,0.000,r,84
      2,54.00000000,-70.00000000,0.000,r,84
      3,54.00000000,-70.00000000,0.000,r,84
      4,54.04873006,-69.99999334,359.954,r,84
      5,54.04873006,-69.99999334,359.954,r,84
      6,54.04873006,-69.99999334,359.954,r,84

      """

    expect screen(program).contains("The next gets 100 s")
    press(program, "u", "0 pointings,")
    quit(program)
  })
}

test "an export that fails is reported, even if q follows at once" with scenarios {
  // With the Space, the plan can't be saved either.
  typed = each("eq", " eq")
  with_field(() => {
    program = start()
    press(program, " e", "Exported 1 pointing")
    press(program, " ", "2 pointings,")
    main_host().edit_disk(disk => disk.free_bytes = 0)
    program.type_text(typed)
    expect program.wait_for_exit(5s) == 1
    expect program.terminal_output().contains("skymosaic: the last export wasn't written: ")
  })
}

type ExportStep = stamp | delete | export | export_to_full_disk

test "it only ends well if pointings.csv holds what she last asked to export" (
  steps: [ExportStep; 6],
) with scenarios {
  set_time_limit(120s)
  with_field(() => {
    program = start()
    var count = 0, exported: Int? = none, has_failed = false
    for step in steps {
      if step is :export_to_full_disk { main_host().edit_disk(disk => disk.free_bytes = 0) }
      match step {
        :stamp => {
          program.type_text(" ")
          count += 1
        }
        :delete => {
          program.type_text("\tx")
          count = max(count - 1, 0)
        }
        :export | :export_to_full_disk => {
          program.type_text("e+")
          has_failed = count == 0 or step is :export_to_full_disk
          if not has_failed { exported = count }
        }
      }

      _ = tasks.sleep(1s)
      main_host().edit_disk(disk => disk.free_bytes = 1 << 20)
    }

    program.type_text("q")
    expect program.wait_for_exit(5s) == if has_failed { 1 } else { 0 }
    expect program.terminal_output().contains("the last export wasn't written") == has_failed
    expect read_file("sky/pointings.csv").map(text => text.lines().size - 1) == exported
  })
}

test "an export never replaces the archive, the field or the plan, whichever is the link"
    with scenarios {
  kept = each("exposures.csv", "field.json", "plan.json")
  is_export_the_link = each(true, false)
  with_field(() => {
    if is_export_the_link {
      link("pointings.csv", kept)
    } else {
      if read_file("sky/{kept}") is some(text) { write_file("sky/pointings.csv", text) }
      link(kept, "pointings.csv")
    }

    program = start()
    reason = "pointings.csv is the same file as {kept}"
    press(program, " e", "Not exported: {reason}")
    program.type_text("q")
    expect program.wait_for_exit(5s) == 1
    expect program.terminal_output().contains("the last export wasn't written: {reason}")
    expect_inputs_untouched()

    again = start()
    expect screen(again).contains("1 pointing,")
    quit(again)
  })
}

test "an export still follows a link to a file of its own" with scenarios {
  with_field(() => {
    link("pointings.csv", "tonight.csv")
    program = start()
    press(program, " e", "Exported 1 pointing")
    expect io.read_text("sky/tonight.csv").starts_with("id,ra,dec")
    quit(program)
  })
}

const not_exported = "Nothing was exported. Finish or cancel this first."

test "e says that it exported nothing while a pattern is being placed" with scenarios {
  is_tried_again = each(false, true)
  with_field(() => {
    write_file("sky/pointings.csv", "last night")
    program = start_in_box()
    press(program, "pe", not_exported)
    expect screen(program).contains("Enter keep")
    if is_tried_again {
      press(program, "\re", "Exported 5 pointings")
      quit(program)
      expect io.read_text("sky/pointings.csv").lines().size == 6
    } else {
      program.type_text("q")
      expect program.wait_for_exit(5s) == 1 and read_file("sky/pointings.csv") == "last night"
      expect program.terminal_output().contains("skymosaic: the last export wasn't written: ")
    }

    expect saved_plan().pointings.size == 5
  })
}

test "e says that it exported nothing while a fill is on offer, which can still be accepted"
    with scenarios {
  with_field(() => {
    program = start_in_box()
    press(program, "F", "PROPOSAL")
    press(program, "e", not_exported)
    press(program, "\r", "Added 2 pointings")
    program.type_text("q")
    expect program.wait_for_exit(5s) == 1 and read_file("sky/pointings.csv") is none
  })
}

// Each place that she can be in, the keys that lead there, and whether e asks for an export there.
table Place | keys: Str | asks_export: Bool {
  planning  | "\t"      | true
  outline   | "t l"     | true
  pattern   | "p"       | true
  archive   | "a"       | true
  nudge     | "n"       | true
  fill      | "F"       | true
  fill_time | "Fs"      | false
  question  | "g"       | false
  help      | "?"       | false
}

test "wherever e is pressed, it exports or says that it didn't, unless it's typing or the help"
    with scenarios {
  set_time_limit(120s)
  (first, second) = (each(Place.all), each(Place.all))
  with_field(() => {
    program = start()
    press(program, "t lll\r ", "1 pointing,")
    var is_exported = false, has_failed = false
    for place in [first, second] {
      type_slowly(program, place.keys)
      (before, saved) =
        (screen(program).lines().map(line => Text(line)), read_file("sky/plan.json"))
      type_slowly(program, "e")
      if place.asks_export { has_failed = place is not :planning }
      if place is :planning { is_exported = true }
      expect screen(program).contains(not_exported) == (place.asks_export and has_failed)
      expect (read_file("sky/pointings.csv") is not none) == is_exported

      // Only the row for messages and answers changes.
      expect screen(program).lines().count(line => not before.has(line))
        == if place is :help { 0 } else { 1 }
      expect read_file("sky/plan.json") == saved
      type_slowly(program, "\x1b\x1b")
    }

    program.type_text("q")
    expect program.wait_for_exit(5s) == if has_failed { 1 } else { 0 }
    expect program.terminal_output().contains("the last export wasn't written") == has_failed
  })
}
