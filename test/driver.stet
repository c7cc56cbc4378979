// Types into the built program, PROGRAM, and reads its screen.
import exec
import settings
import tasks
import extra/tui

pub const demo_field: [u8] = embed "../demo/field.json"
pub const demo_exposures: [u8] = embed "../demo/exposures.csv"

// The program, and a terminal emulator that plays its output.
pub data Running { child: exec.Child, screen: tui.Pane }

pub fn Running.send(self, keys: Str) {
  terminal = Exec.stream(@child, :input) else panic("it has no terminal")
  terminal.add(keys.bytes)
}

// This is none once the program has ended, or has been silent for a minute.
pub fn Running.next_output(self) -> List<u8>? {
  terminal = Exec.stream(@child, :input) else panic("it has no terminal")
  tasks.limit_waits(60s, () => terminal.next()) catch _ { none }
}

// Types the keys, and waits for the screen to show the text. Returns how long that took.
pub fn Running.press(edit self, keys: Str, text: Str) -> Duration {
  began = Clock.monotonic()
  @send(keys)
  while @screen.is_updating() or not @screen.frame(0).text().contains(text) {
    output = @next_output() else panic("it didn't show {text}, but {@screen.frame(0).text()}")
    _ = @screen.push(output)
  }

  Clock.monotonic() - began
}

// Returns how long it took.
pub fn Running.quit(self, exit_code: Int = 0) -> Duration {
  began = Clock.monotonic()
  @send("q")

  // Read to the end, since it can't end while the terminal's buffer is full.
  while @next_output() is not none {}
  if exec.wait_for_end(@child) != :exited(exit_code) { panic("it didn't exit with {exit_code}") }
  Clock.monotonic() - began
}

// Starts the program on the folder sky. Each step is some keys, and what the screen then shows.
pub fn start(steps: [(Str, Str)]) -> Running {
  program = settings.program("PROGRAM") else panic("PROGRAM isn't set")
  options = exec.Start {
    input: :terminal,
    output: :terminal,
    rows: 24,
    columns: 80,
    input_permit: exec.any_input(),
  }

  :started(child) = exec.start("{program} sky", options) else panic("it didn't start")
  var running = Running { child, screen: tui.Pane.new(80, 24, 0) }
  for (keys, shown) in steps { _ = running.press(keys, shown) }
  running
}

pub fn expect_within(limit: Duration, what: Str, taken: Duration) {
  if taken > limit { panic("{what} took {taken}") }
}

// In the real build an ordinary key takes under a fifth of a second on the largest field, so the
// limit is two seconds. Without --thorough, scripts get a quick build that's several times slower
// at everything.
pub fn Running.time_to_stop(edit self) -> Duration {
  limit = max(2s, @press("g", "Goal for") * 10)
  _ = @press("\x1b", "F fill")
  limit
}

// Starts a fill, and waits until it has found a pointing.
pub fn Running.search_until_found(edit self) {
  _ = @press("F", "Searching")
  while @screen.frame(0).text().contains("Searching: 0") {
    _ = @screen.push(@next_output() else panic("it found none"))
  }
}
