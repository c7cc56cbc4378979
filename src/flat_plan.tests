// The program opens a plan from the flat patch. plan_files.tests has the conversion itself.
import server/scenarios { read_file, run_command, write_file }
import ./main { with_field }
import ./samples { flat_plan_json, southern_json }
import ./simulated { press, quit, refusal, screen, start }
import /test/archive_text { archive_csv }

fn write_southern_files(field_text: Str, plan_text: Str) {
  write_file("sky/field.json", field_text)
  write_file("sky/exposures.csv", archive_csv())
  write_file("sky/plan.json", plan_text)
}

test "a plan from the flat patch opens, and its pointing stays put however often it's saved"
    with scenarios {
  with_field(() => {
    write_southern_files(southern_json, flat_plan_json)
    quit(start())
    expect read_file("sky/plan.json") == flat_plan_json

    for goal in [200, 300, 400] {
      program = start()
      expect screen(program).contains("121 of 121 cells short")
      press(program, "\t", "No. 1, 100 s at 0°")
      expect screen(program).contains("RA, Dec 56.92380 -70.00000")
      press(program, "g{goal}\r", "goal {goal} s")
      quit(program)
    }
  })
}

test "a plan from the flat patch is refused and left alone if a pointing would be out of reach"
    with scenarios {
  with_field(() => {
    text = flat_plan_json.replace("-70", "0").replace("3600000", "36000000")
    write_southern_files(southern_json.replace("-70", "0"), text)
    expect run_command("sky") == refusal(
      "plan.json: pointing 1 would be over 10 degrees from the patch's center on the map"
    )
    expect read_file("sky/plan.json") == text
  })
}
