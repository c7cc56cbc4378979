// Plans a night with the built program, PROGRAM, first on the demo field and then on fields of up
// to the largest size.
import exec
import file_details
import io
import tasks
import ./archive_text { archive_csv }
import ./driver { demo_exposures, demo_field, expect_within, start }

// Takes the steps, and quits.
fn play(steps: [(Str, Str)], exit_code: Int = 0) { _ = start(steps).quit(exit_code) }

const demo_export = """
  id,ra,dec,angle,filter,seconds
  1,54.56371047,-35.48748692,0.033,r,140
  2,54.76859952,-35.59574181,359.914,r,140
  3,54.68642076,-35.36248190,359.961,r,140
  4,54.59442974,-35.43749730,0.015,r,140
  5,54.62511458,-35.44583323,359.997,r,140

  """

// This is the walk through in README.md.
fn plan_the_demo() {
  io.save("sky/field.json", demo_field)
  io.save("sky/exposures.csv", demo_exposures)
  play([
    ("", "Fornax core"),
    ("tHHHHKKKK LLLLLLLLJJJJJJJJ\r", "of 1681 cells short"),
    ("HHHHKKKKp\r", "5 pointings"),
    ("n", "by nudging"),
    ("\r", "Nudged"),
    ("XF", "5 pointings of 150 s add 750 s"),
    ("s140\r", "5 pointings of 140 s add 700 s"),
    ("\r", "Added 5 pointings"),
    ("e", "Exported 5 pointings"),
  ])
  if io.read_text("sky/pointings.csv") != demo_export { panic("the export is wrong") }
  play([("", "5 pointings")])
}

// An export once replaced the archive through a link like this one.
fn export_over_the_archive() {
  io.remove("sky/pointings.csv")
  file_details.make_symlink("exposures.csv", "sky/pointings.csv")
  play(
    [("", "Fornax core"), (" e", "Not exported: pointings.csv is the same file as exposures.csv")],
    exit_code: 1,
  )
  if io.read("sky/exposures.csv") != demo_exposures { panic("the archive was changed") }
}

// Square detectors in rows, each with one dead area. Lengths are in arcseconds.
data LargeCamera {
  count: Size,
  per_row: Int,
  side: Int,
  // Where the first starts along both axes, and how far it is from there to the next.
  low: Int,
  spacing: Int,
  // Each is this much farther along both axes than the one before, so that no edges line up.
  drift: Int = 0,
  // These are measured from the detector's low edges.
  dead_x: (Int, Int),
  dead_y: (Int, Int),
}

fn area_json(x: Int, y: Int, x_range: (Int, Int), y_range: (Int, Int)) -> Text {
  "\"x\": [{x + x_range.0}, {x + x_range.1}], \"y\": [{y + y_range.0}, {y + y_range.1}]"
}

// `entries` are those of field.json besides the filters and the detectors.
fn write_field(entries: [Text], camera: LargeCamera) {
  detectors = List.filled_by(camera.count, i => {
    x = camera.low + i % camera.per_row * camera.spacing + i * camera.drift
    y = camera.low + i / camera.per_row * camera.spacing + i * camera.drift
    whole = area_json(x, y, (0, camera.side), (0, camera.side))
    dead = area_json(x, y, camera.dead_x, camera.dead_y)
    "\{\"name\": \"D{i}\", {whole}, \"dead\": [\{{dead}}]}"
  })

  io.save(
    "sky/field.json",
    "\{{entries.join(", ")}, \"filters\": [\"r\"], \"detectors\": [{detectors.join(",")}]}",
  )
}

// 2000 by 2000 cells, a camera of 196 detectors that nearly fills them, and 200 exposures.
fn plan_the_largest_field() {
  entries: List<Text> = [
    `"name": "Largest", "center": {"ra": 10, "dec": -30}`,
    `"columns": 2000, "rows": 2000, "cell_arcseconds": 7`,
    `"goal_seconds": 5200, "exposure_seconds": 300`,
  ]

  write_field(entries, LargeCamera {
    count: 196,
    per_row: 14,
    side: 800,
    low: -5950,
    spacing: 850,
    dead_x: (90, 99),
    dead_y: (0, 800),
  })

  rows = List.filled_by(
    200,
    i => "e{i},10.{(i * 37 % 100).zero_pad(3)},-30.{(i * 53 % 100).zero_pad(3)},{i % 4 * 90},r,30,no,",
  )
  io.save("sky/exposures.csv", archive_csv(rows))
  io.remove("sky/plan.json")
  play([
    ("", "Largest"),
    ("tHHHHHHHHKKKKKKKK {"LJ".repeat(16)}\r", "of 1640961"),
    ("{"HK".repeat(8)} ", "1 pointing,"),
    ("n", "by nudging"),
    ("\r", "Nudged"),
  ])
}

// On the largest field, trying 38 pointings takes longer than the program is given to stop.
fn stop_during_a_long_nudge() {
  io.save("sky/exposures.csv", archive_csv())
  running = start([("", "Largest"), ("pp\rp\rp\rp\r", "37 pointings")])
  running.send(" \rn")
  _ = tasks.sleep(2s)
  _ = exec.stop(running.child, :term, 60s)
  if io.read_text("sky/plan.json").count(`"pose"`) != 38 { panic("a pointing was lost") }
}

// A camera of 62 detectors over a square of 12,000 arcseconds, all of which is in the target.
fn write_field_to_fill(side: Int, goal: Int) {
  entries: List<Text> = [
    `"name": "To fill", "center": {"ra": 54, "dec": -70}`,
    "\"columns\": {side}, \"rows\": {side}, \"cell_arcseconds\": {12_000 / side}",
    "\"goal_seconds\": {goal}, \"exposure_seconds\": 100",
  ]

  write_field(entries, LargeCamera {
    count: 62,
    per_row: 8,
    side: 1100,
    low: -5000,
    spacing: 1250,
    drift: 1,
    dead_x: (90, 120),
    dead_y: (300, 900),
  })

  io.save("sky/exposures.csv", archive_csv())

  corners = [(1, 1), (1, -1), (-1, -1), (-1, 1)].map(
    ((east, north)) => "\{\"east\": {east * 6_000_000}, \"north\": {north * 6_000_000}}"
  )
  head = `{"stet_version": 2, "center": {"ra": 54, "dec": -70}, "plan": {"filter": "r",`
  io.save("sky/plan.json", "{head} \"outline\": [{corners.join(",")}]}}")
}

// The first pointing is the slowest, since it traces the footprint and tries every row.
fn fill_a_million_cells() {
  write_field_to_fill(1000, 300)
  var running = start([("", "of 1000000"), ("N100\r", "used of 100")])
  expect_within(2s, "one pointing", running.press("F", "1 pointing of 100 s adds"))
  _ = running.press("\rN0\rF", "Stopped: no cell is short")
  _ = running.press("\r", "Added")
  _ = running.press("", "All 1,000,000 cells")
  _ = running.quit()
}

fn stop_a_fill_of_the_largest_field() {
  write_field_to_fill(2000, 1_000_000)
  saved = io.read("sky/plan.json")
  var running = start([("", "of 4000000")])
  limit = running.time_to_stop()
  running.search_until_found()
  expect_within(limit, "Esc", running.press("\x1b", "you pressed Esc"))
  _ = running.press("", "missing seconds 4,000,000,000,000 → 3,9")
  _ = running.press("\x1bF", "Searching")
  expect_within(limit, "quitting", running.quit())
  if io.read("sky/plan.json") != saved { panic("the plan was changed") }
}

// Each of the 100 pointings is stamped and counted again.
fn shorten_the_largest_fill() {
  write_field_to_fill(2000, 1_000_000)
  play([
    ("", "of 4000000"),
    ("F", "100 is the most at a time"),
    ("s84\r", "100 pointings of 84 s add 8,400 s."),
    ("\r", "Added 100 pointings"),
  ])
  if io.read_text("sky/plan.json").count(`"seconds":84`) != 100 { panic("a time wasn't saved") }
}

fn main() {
  io.make_folders("sky")
  plan_the_demo()
  export_over_the_archive()
  plan_the_largest_field()
  stop_during_a_long_nudge()
  fill_a_million_cells()
  stop_a_fill_of_the_largest_field()
  shorten_the_largest_fill()
}
