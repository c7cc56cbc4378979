// Runs the built program on the demo with the largest grid, where it's busy for long enough that
// keys have to wait.
import io
import tasks
import ./driver { Running, demo_exposures, demo_field, expect_within, start }

// The demo, with 2000 by 2000 cells of this size.
fn write_large_demo(cell_arcseconds: Int, goal: Int = 600) {
  field = demo_field.utf8_lossy()
    .replace(`"columns": 132`, `"columns": 2000`)
    .replace(`"rows": 108`, `"rows": 2000`)
    .replace(`"cell_arcseconds": 30`, "\"cell_arcseconds\": {cell_arcseconds}")
    .replace(`"goal_seconds": 600`, "\"goal_seconds\": {goal}")
  io.save("sky/field.json", field)
  io.save("sky/exposures.csv", demo_exposures)
  io.remove("sky/plan.json")
}

fn start_in_large_target(goal: Int) -> Running {
  write_large_demo(2, goal)
  start([("", "Fornax core"), ("tHHHHHHHHKKKKKKKK {"LJ".repeat(16)}\r", "of 1640961")])
}

// Sends the keys 0.15 s apart, which is less than one slice of a search takes.
fn tap(running: Running, keys: Str) {
  for key in keys.chars {
    running.send("{key}")
    _ = tasks.sleep(150ms)
  }
}

fn expect_no_pointings() {
  if io.read_text("sky/plan.json").contains(`"pose"`) { panic("a fill was accepted") }
}

fn stop_a_fill_and_press_on() {
  var running = start_in_large_target(6000)
  limit = running.time_to_stop()
  running.search_until_found()
  tap(running, "\x1b[")
  expect_within(limit - 300ms, "Esc and [", running.press("", "PROPOSAL"))
  if running.screen.frame(0).text().contains("100 pointings") { panic("Esc was lost") }

  _ = running.press("\x1b", "F fill")
  running.search_until_found()
  tap(running, "\x1b[")
  expect_within(limit, "Esc, [ and q", running.quit())
  expect_no_pointings()
}

// The last slice finds the 21st pointing, and the keys are pressed while it runs. Returns once
// they've been dealt with.
fn press_late(edit running: Running, keys: Str) -> Text {
  _ = running.press("F", "20 pointings found so far")
  _ = tasks.sleep(50ms)
  _ = running.press("{keys}H", "RA, Dec 54.23")
  _ = running.press("L", "RA, Dec 54.18")
  _ = running.press("", "PROPOSAL")
  expect_no_pointings()
  running.screen.frame(0).text()
}

fn press_late_in_a_fill() {
  var running = start_in_large_target(600)
  stopped = press_late(edit running, "\x1b\x1b")
  if not [20, 21].any(count => stopped.contains("{count} pointings of 150 s")) {
    panic("Esc left {stopped}")
  }

  _ = running.press("\x1b", "F fill")
  offer = press_late(edit running, "[s\r\r")
  if not offer.contains("21 pointings of 150 s add 3,150 s. Stopped: no cell is short.") {
    panic("the keys left {offer}")
  }

  _ = running.press("\r", "Added 21 pointings")
  _ = running.quit()
}

// A survey's whole list, none of which is within 15° of the patch.
fn open_among_far_exposures() {
  write_large_demo(6)
  rows = List.filled_by(50_000, i => {
    (ra, dec) = (F64(i % 250) * 0.4, F64(i / 250) * 0.1 - 20.0)
    "far{i},{ra.to_fixed(1)},{dec.to_fixed(1)},0,r,90,no,\n"
  })

  io.save("sky/exposures.csv", concat([demo_exposures, rows.join("")]))
  var running = start([])
  opening = running.press("", "Depth here 870 s")
  _ = running.press("ff", "Filter i")
  returning = running.press("f", "Depth here 870 s")

  // The limits are 3 s and 1 s in the real build.
  scale = running.time_to_stop() / 2
  expect_within(scale * 3, "opening", opening)
  expect_within(scale, "returning to r", returning)
  _ = running.press("a\x1b[Fx", "far49999: 90 s at 0°, rejected by you")
  _ = running.quit()
}

fn main() {
  io.make_folders("sky")
  stop_a_fill_and_press_on()
  press_late_in_a_fill()
  open_among_far_exposures()
}
