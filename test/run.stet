// Plans a night with the built program, PROGRAM, first on the demo field and then on a field of the
// largest size.
import exec
import file_details
import io
import net
import settings
import tasks
import extra/tui

const demo_field: [u8] = embed "../demo/field.json"
const demo_exposures: [u8] = embed "../demo/exposures.csv"
const archive_header = "id,ra,dec,angle,filter,seconds,rejected,failed_detectors\n"

// Plays the program's output on `screen`, which is a terminal emulator, until that shows `text`.
fn wait_for(terminal: net.Conn, edit screen: tui.Pane, text: Str) {
  while not screen.frame(0).text().contains(text) {
    output = tasks.limit_waits(60s, () => terminal.next()) catch _ { none }
    _ = screen.push(output else panic("it didn't show {text}, but {screen.frame(0).text()}"))
  }
}

// Starts the program on the folder sky. Each step is some keys, and what the screen then shows.
fn start(steps: [(Str, Str)]) -> exec.Child {
  program = settings.program("PROGRAM") else panic("PROGRAM isn't set")
  options = exec.Start {
    input: :terminal,
    output: :terminal,
    rows: 24,
    columns: 80,
    input_permit: exec.any_input(),
  }

  :started(child) = exec.start("{program} sky", options) else panic("it didn't start")
  terminal = Exec.stream(child, :input) else panic("it has no terminal")
  var screen = tui.Pane.new(80, 24, 0)
  for (keys, shown) in steps {
    terminal.add(keys.bytes)
    wait_for(terminal, edit screen, shown)
  }

  child
}

// Takes the steps, and quits.
fn play(steps: [(Str, Str)], exit_code: Int = 0) {
  child = start(steps)
  terminal = Exec.stream(child, :input) else panic("it has no terminal")
  terminal.add("q".bytes)

  // Read to the end, since it can't end while the terminal's buffer is full.
  while tasks.limit_waits(60s, () => terminal.next()) is not none {}
  if exec.wait_for_end(child) != :exited(exit_code) { panic("it didn't exit with {exit_code}") }
}

// This is the walk through in README.md.
fn plan_the_demo() {
  io.save("sky/field.json", demo_field)
  io.save("sky/exposures.csv", demo_exposures)
  play([
    ("", "Fornax core"),
    ("tHHHHKKKK LLLLLLLLJJJJJJJJ\r", "of 1681 cells short"),
    ("HHHHKKKKp\r", "5 pointings"),
    ("n", "by nudging"),
    ("\r", "Nudged"),
    ("e", "Exported 5 pointings"),
  ])
  if io.read_text("sky/pointings.csv").lines().size != 6 { panic("the export is wrong") }
  play([("", "5 pointings")])
}

// An export once replaced the archive through a link like this one.
fn export_over_the_archive() {
  io.remove("sky/pointings.csv")
  file_details.make_symlink("exposures.csv", "sky/pointings.csv")
  play(
    [("", "Fornax core"), (" e", "Not exported: pointings.csv is the same file as exposures.csv")],
    exit_code: 1,
  )
  if io.read("sky/exposures.csv") != demo_exposures { panic("the archive was changed") }
}

// 2000 by 2000 cells, a camera of 196 detectors that nearly fills them, and 200 exposures.
fn plan_the_largest_field() {
  detectors = List.filled_by(196, i => {
    (x, y) = (i % 14 * 850 - 5950, i / 14 * 850 - 5950)
    dead = "\{\"x\": [{x + 90}, {x + 99}], \"y\": [{y}, {y + 800}]}"
    "\{\"name\": \"D{i}\", \"x\": [{x}, {x + 800}], \"y\": [{y}, {y + 800}], \"dead\": [{dead}]}"
  })

  start = `{"name": "Largest", "center": {"ra": 10, "dec": -30}, "filters": ["r"],`
  size = `"columns": 2000, "rows": 2000, "cell_arcseconds": 7,`
  times = `"goal_seconds": 5200, "exposure_seconds": 300,`
  io.save("sky/field.json", "{start} {size} {times} \"detectors\": [{detectors.join(",")}]}")

  rows = List.filled_by(
    200,
    i => "e{i},10.{(i * 37 % 100).zero_pad(3)},-30.{(i * 53 % 100).zero_pad(3)},{i % 4 * 90},r,30,no,\n",
  )
  io.save("sky/exposures.csv", "{archive_header}{rows.join("")}")
  io.remove("sky/plan.json")
  play([
    ("", "Largest"),
    ("tHHHHHHHHKKKKKKKK {"LJ".repeat(16)}\r", "of 1640961"),
    ("{"HK".repeat(8)} ", "1 pointing,"),
    ("n", "by nudging"),
    ("\r", "Nudged"),
  ])
}

// On the largest field, trying 38 pointings takes longer than the program is given to stop.
fn stop_during_a_long_nudge() {
  io.save("sky/exposures.csv", archive_header)
  child = start([("", "Largest"), ("pp\rp\rp\rp\r", "37 pointings")])
  terminal = Exec.stream(child, :input) else panic("it has no terminal")
  terminal.add(" \rn".bytes)
  _ = tasks.sleep(2s)
  _ = exec.stop(child, :term, 60s)
  if io.read_text("sky/plan.json").count(`"pose"`) != 38 { panic("a pointing was lost") }
}

fn main() {
  io.make_folders("sky")
  plan_the_demo()
  export_over_the_archive()
  plan_the_largest_field()
  stop_during_a_long_nudge()
}
