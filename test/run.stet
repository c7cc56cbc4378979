// Plans a night with the built program, PROGRAM, first on the demo field and then on fields of up
// to the largest size.
import exec
import file_details
import io
import settings
import tasks
import extra/tui

const demo_field: [u8] = embed "../demo/field.json"
const demo_exposures: [u8] = embed "../demo/exposures.csv"
const archive_header = "id,ra,dec,angle,filter,seconds,rejected,failed_detectors\n"

// The program, and a terminal emulator that plays its output.
type Running { child: exec.Child, screen: tui.Pane }

fn Running.send(self, keys: Str) {
  terminal = Exec.stream(@child, :input) else panic("it has no terminal")
  terminal.add(keys.bytes)
}

// This is none once the program has ended, or has been silent for a minute.
fn Running.next_output(self) -> List<u8>? {
  terminal = Exec.stream(@child, :input) else panic("it has no terminal")
  tasks.limit_waits(60s, () => terminal.next()) catch _ { none }
}

// Types the keys, and waits for the screen to show the text. Returns how long that took.
fn Running.press(edit self, keys: Str, text: Str) -> Duration {
  began = Clock.monotonic()
  @send(keys)
  while @screen.is_updating() or not @screen.frame(0).text().contains(text) {
    output = @next_output() else panic("it didn't show {text}, but {@screen.frame(0).text()}")
    _ = @screen.push(output)
  }

  Clock.monotonic() - began
}

// Returns how long it took.
fn Running.quit(self, exit_code: Int = 0) -> Duration {
  began = Clock.monotonic()
  @send("q")

  // Read to the end, since it can't end while the terminal's buffer is full.
  while @next_output() is not none {}
  if exec.wait_for_end(@child) != :exited(exit_code) { panic("it didn't exit with {exit_code}") }
  Clock.monotonic() - began
}

// Starts the program on the folder sky. Each step is some keys, and what the screen then shows.
fn start(steps: [(Str, Str)]) -> Running {
  program = settings.program("PROGRAM") else panic("PROGRAM isn't set")
  options = exec.Start {
    input: :terminal,
    output: :terminal,
    rows: 24,
    columns: 80,
    input_permit: exec.any_input(),
  }

  :started(child) = exec.start("{program} sky", options) else panic("it didn't start")
  var running = Running { child, screen: tui.Pane.new(80, 24, 0) }
  for (keys, shown) in steps { _ = running.press(keys, shown) }
  running
}

// Takes the steps, and quits.
fn play(steps: [(Str, Str)], exit_code: Int = 0) { _ = start(steps).quit(exit_code) }

// This is the walk through in README.md.
fn plan_the_demo() {
  io.save("sky/field.json", demo_field)
  io.save("sky/exposures.csv", demo_exposures)
  play([
    ("", "Fornax core"),
    ("tHHHHKKKK LLLLLLLLJJJJJJJJ\r", "of 1681 cells short"),
    ("HHHHKKKKp\r", "5 pointings"),
    ("n", "by nudging"),
    ("\r", "Nudged"),
    ("XF", "5 pointings of 150 s add 750 s"),
    ("\r", "Added 5 pointings"),
    ("e", "Exported 5 pointings"),
  ])
  if io.read_text("sky/pointings.csv").lines().size != 6 { panic("the export is wrong") }
  play([("", "5 pointings")])
}

// An export once replaced the archive through a link like this one.
fn export_over_the_archive() {
  io.remove("sky/pointings.csv")
  file_details.make_symlink("exposures.csv", "sky/pointings.csv")
  play(
    [("", "Fornax core"), (" e", "Not exported: pointings.csv is the same file as exposures.csv")],
    exit_code: 1,
  )
  if io.read("sky/exposures.csv") != demo_exposures { panic("the archive was changed") }
}

// 2000 by 2000 cells, a camera of 196 detectors that nearly fills them, and 200 exposures.
fn plan_the_largest_field() {
  detectors = List.filled_by(196, i => {
    (x, y) = (i % 14 * 850 - 5950, i / 14 * 850 - 5950)
    dead = "\{\"x\": [{x + 90}, {x + 99}], \"y\": [{y}, {y + 800}]}"
    "\{\"name\": \"D{i}\", \"x\": [{x}, {x + 800}], \"y\": [{y}, {y + 800}], \"dead\": [{dead}]}"
  })

  start = `{"name": "Largest", "center": {"ra": 10, "dec": -30}, "filters": ["r"],`
  size = `"columns": 2000, "rows": 2000, "cell_arcseconds": 7,`
  times = `"goal_seconds": 5200, "exposure_seconds": 300,`
  io.save("sky/field.json", "{start} {size} {times} \"detectors\": [{detectors.join(",")}]}")

  rows = List.filled_by(
    200,
    i => "e{i},10.{(i * 37 % 100).zero_pad(3)},-30.{(i * 53 % 100).zero_pad(3)},{i % 4 * 90},r,30,no,\n",
  )
  io.save("sky/exposures.csv", "{archive_header}{rows.join("")}")
  io.remove("sky/plan.json")
  play([
    ("", "Largest"),
    ("tHHHHHHHHKKKKKKKK {"LJ".repeat(16)}\r", "of 1640961"),
    ("{"HK".repeat(8)} ", "1 pointing,"),
    ("n", "by nudging"),
    ("\r", "Nudged"),
  ])
}

// On the largest field, trying 38 pointings takes longer than the program is given to stop.
fn stop_during_a_long_nudge() {
  io.save("sky/exposures.csv", archive_header)
  running = start([("", "Largest"), ("pp\rp\rp\rp\r", "37 pointings")])
  running.send(" \rn")
  _ = tasks.sleep(2s)
  _ = exec.stop(running.child, :term, 60s)
  if io.read_text("sky/plan.json").count(`"pose"`) != 38 { panic("a pointing was lost") }
}

// A camera of 62 detectors over a square of 12,000 arcseconds, all of which is in the target.
fn write_field_to_fill(side: Int, goal: Int) {
  detectors = List.filled_by(62, i => {
    (x, y) = (i % 8 * 1250 - 5000 + i, i / 8 * 1250 - 5000 + i)
    dead = "\{\"x\": [{x + 90}, {x + 120}], \"y\": [{y + 300}, {y + 900}]}"
    "\{\"name\": \"D{i}\", \"x\": [{x}, {x + 1100}], \"y\": [{y}, {y + 1100}], \"dead\": [{dead}]}"
  })

  start = `{"name": "To fill", "center": {"ra": 54, "dec": -70}, "filters": ["r"],`
  size = "\"columns\": {side}, \"rows\": {side}, \"cell_arcseconds\": {12_000 / side},"
  times = "\"goal_seconds\": {goal}, \"exposure_seconds\": 100,"
  io.save("sky/field.json", "{start} {size} {times} \"detectors\": [{detectors.join(",")}]}")
  io.save("sky/exposures.csv", archive_header)

  corners = [(1, 1), (1, -1), (-1, -1), (-1, 1)].map(
    ((east, north)) => "\{\"east\": {east * 6_000_000}, \"north\": {north * 6_000_000}}"
  )
  head = `{"stet_version": 2, "center": {"ra": 54, "dec": -70}, "plan": {"filter": "r",`
  io.save("sky/plan.json", "{head} \"outline\": [{corners.join(",")}]}}")
}

fn expect_within(limit: Duration, what: Str, taken: Duration) {
  if taken > limit { panic("{what} took {taken}") }
}

// The first pointing is the slowest, since it traces the footprint and tries every row.
fn fill_a_million_cells() {
  write_field_to_fill(1000, 300)
  var running = start([("", "of 1000000"), ("N100\r", "used of 100")])
  expect_within(2s, "one pointing", running.press("F", "1 pointing of 100 s adds"))
  _ = running.press("\rN0\rF", "Stopped: no cell is short")
  _ = running.press("\r", "Added")
  _ = running.press("", "All 1,000,000 cells")
  _ = running.quit()
}

// In the real build an ordinary key takes under a fifth of a second on the largest field, so the
// limit is two seconds. Without --thorough, scripts get a quick build that's several times slower
// at everything.
fn Running.time_to_stop(edit self) -> Duration {
  limit = max(2s, @press("g", "Goal for") * 10)
  _ = @press("\x1b", "F fill")
  limit
}

// Starts a fill, and waits until it has found a pointing.
fn Running.search_until_found(edit self) {
  _ = @press("F", "Searching")
  while @screen.frame(0).text().contains("Searching: 0") {
    _ = @screen.push(@next_output() else panic("it found none"))
  }
}

fn stop_a_fill_of_the_largest_field() {
  write_field_to_fill(2000, 1_000_000)
  saved = io.read("sky/plan.json")
  var running = start([("", "of 4000000")])
  limit = running.time_to_stop()
  running.search_until_found()
  expect_within(limit, "Esc", running.press("\x1b", "you pressed Esc"))
  _ = running.press("", "missing seconds 4,000,000,000,000 → 3,9")
  _ = running.press("\x1bF", "Searching")
  expect_within(limit, "quitting", running.quit())
  if io.read("sky/plan.json") != saved { panic("the plan was changed") }
}

// Each of the 100 pointings is stamped and counted again.
fn shorten_the_largest_fill() {
  write_field_to_fill(2000, 1_000_000)
  play([
    ("", "of 4000000"),
    ("F", "100 is the most at a time"),
    ("s84\r", "100 pointings of 84 s add 8,400 s."),
    ("\r", "Added 100 pointings"),
  ])
  if io.read_text("sky/plan.json").count(`"seconds":84`) != 100 { panic("a time wasn't saved") }
}

// The demo, with 2000 by 2000 cells of this size.
fn write_large_demo(cell_arcseconds: Int, goal: Int = 600) {
  field = demo_field.utf8_lossy()
    .replace(`"columns": 132`, `"columns": 2000`)
    .replace(`"rows": 108`, `"rows": 2000`)
    .replace(`"cell_arcseconds": 30`, "\"cell_arcseconds\": {cell_arcseconds}")
    .replace(`"goal_seconds": 600`, "\"goal_seconds\": {goal}")
  io.save("sky/field.json", field)
  io.save("sky/exposures.csv", demo_exposures)
  io.remove("sky/plan.json")
}

fn start_in_large_target(goal: Int) -> Running {
  write_large_demo(2, goal)
  start([("", "Fornax core"), ("tHHHHHHHHKKKKKKKK {"LJ".repeat(16)}\r", "of 1640961")])
}

// Sends the keys 0.15 s apart, which is less than one slice of a search takes.
fn Running.tap(self, keys: Str) {
  for key in keys.chars {
    @send("{key}")
    _ = tasks.sleep(150ms)
  }
}

fn expect_no_pointings() {
  if io.read_text("sky/plan.json").contains(`"pose"`) { panic("a fill was accepted") }
}

fn stop_a_fill_and_press_on() {
  var running = start_in_large_target(6000)
  limit = running.time_to_stop()
  running.search_until_found()
  running.tap("\x1b[")
  expect_within(limit - 300ms, "Esc and [", running.press("", "PROPOSAL"))
  if running.screen.frame(0).text().contains("100 pointings") { panic("Esc was lost") }

  _ = running.press("\x1b", "F fill")
  running.search_until_found()
  running.tap("\x1b[")
  expect_within(limit, "Esc, [ and q", running.quit())
  expect_no_pointings()
}

// The last slice finds the 21st pointing, and the keys are pressed while it runs. Returns once
// they've been dealt with.
fn Running.press_late(edit self, keys: Str) -> Text {
  _ = @press("F", "20 pointings found so far")
  _ = tasks.sleep(50ms)
  _ = @press("{keys}H", "RA, Dec 54.23")
  _ = @press("L", "RA, Dec 54.18")
  _ = @press("", "PROPOSAL")
  expect_no_pointings()
  @screen.frame(0).text()
}

fn press_late_in_a_fill() {
  var running = start_in_large_target(600)
  stopped = running.press_late("\x1b\x1b")
  if not [20, 21].any(count => stopped.contains("{count} pointings of 150 s")) {
    panic("Esc left {stopped}")
  }

  _ = running.press("\x1b", "F fill")
  offer = running.press_late("[s\r\r")
  if not offer.contains("21 pointings of 150 s add 3,150 s. Stopped: no cell is short.") {
    panic("the keys left {offer}")
  }

  _ = running.press("\r", "Added 21 pointings")
  _ = running.quit()
}

// A survey's whole list, none of which is within 15° of the patch.
fn open_among_far_exposures() {
  write_large_demo(6)
  rows = List.filled_by(50_000, i => {
    (ra, dec) = (F64(i % 250) * 0.4, F64(i / 250) * 0.1 - 20.0)
    "far{i},{ra.to_fixed(1)},{dec.to_fixed(1)},0,r,90,no,\n"
  })

  io.save("sky/exposures.csv", concat([demo_exposures, rows.join("")]))
  var running = start([])
  opening = running.press("", "Depth here 870 s")
  _ = running.press("ff", "Filter i")
  returning = running.press("f", "Depth here 870 s")

  // The limits are 3 s and 1 s in the real build.
  scale = running.time_to_stop() / 2
  expect_within(scale * 3, "opening", opening)
  expect_within(scale, "returning to r", returning)
  _ = running.press("a\x1b[Fx", "far49999: 90 s at 0°, rejected by you")
  _ = running.quit()
}

fn main() {
  io.make_folders("sky")
  plan_the_demo()
  export_over_the_archive()
  plan_the_largest_field()
  stop_during_a_long_nudge()
  fill_a_million_cells()
  stop_a_fill_of_the_largest_field()
  shorten_the_largest_fill()
  stop_a_fill_and_press_on()
  press_late_in_a_fill()
  open_among_far_exposures()
}
