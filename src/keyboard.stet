// Stands between the terminal and the interface. Keys that are pressed while the program is busy
// arrive together and late. This tells them apart again, and remembers what was on the screen.
import screen_io { ScreenIo }
import tasks
import extra/tui
import ./mode { Stage }

const read_size = 4096

// Whether an event is really Esc and the keys that followed it. An unknown sequence that a terminal
// sends has a number in it, or is the keypad's middle key.
fn is_escape_first(event: tui.Event, bytes: [u8]) -> Bool {
  match bytes {
    ['\x1b'] | ['\x1b', _] => true
    ['\x1b', '[', 'E' | 'G'] => false
    ['\x1b', '[', ..] => event is :unknown(_) and not bytes.any(byte => byte.is_digit())
    else => false
  }
}

// The keys that an event stands for, spelled so that none can run into the next.
fn spelled_out(event: tui.Event, bytes: [u8]) -> List<u8> {
  if is_escape_first(event, bytes) { return bytes.replace("\x1b", "\x1b[27u") }
  match event {
    :unknown(_) => []
    :paste(_) => copy "\x1b[200~\x1b[201~".bytes  // Nothing here reads a paste's text.
    else => copy bytes
  }
}

// One visit to a stage. The number tells one offer from the next, even if they look the same.
data Visit { stage: Stage = :editing, number: Int = 0 }

// Whole keys, and what was on the screen when they were pressed.
data Batch { keys: List<u8>, seen: Visit }

pub shared port Keyboard = Typed {
  add,
  finish,
  hand_over,
  enter,
  is_out_of_date,
  is_stuck,
  note_draw,
}

pub type Typed {
  parser: tui.InputParser = tui.InputParser.new(read_size),
  // What the interface hasn't had yet.
  waiting: Deque<Batch> = Deque(),
  // Where the program is, what the screen shows, and what it showed for the keys being handled.
  now: Visit = Visit {},
  drawn: Visit = Visit {},
  seen: Visit = Visit {},
  // Whether the terminal didn't take the last frame.
  is_stuck: Bool = false,
}

pub fn Typed.new() -> Typed { Typed {} }

// If these bytes end partway through a key, returns how long to wait for the rest.
fn Typed.add(edit self, bytes: [u8]) -> Duration? {
  @parser.push(bytes)
  @parse()
  wait = try @parser.next_timeout()

  // These may well be keys of their own, so Esc isn't kept waiting for them.
  if bytes.last() is some('[' | ' ' | '+' | '-' | '=' | '<' | '>' | '?') { 50ms } else { wait }
}

// The rest hasn't come.
fn Typed.finish(edit self) {
  @parser.flush()
  @parse()
}

fn Typed.parse(edit self) {
  var keys = List<u8>()
  while @parser.next_without_alt() is some(event) {
    keys.append(spelled_out(event, @parser.last_bytes()))
  }

  if not keys.is_empty() { @waiting.push_back(Batch { keys, seen: @drawn }) }
}

fn Typed.hand_over(edit self, max_bytes: Size) -> List<u8>? {
  var batch = try @waiting.pop_front()
  if batch.keys.size > max_bytes {
    @waiting.push_front(Batch { keys: batch.keys.split_off(max_bytes), seen: batch.seen })
  }

  @seen = batch.seen
  batch.keys
}

// Call this in every pass. If the key that's being handled was pressed before this stage was drawn,
// it returns the one that was on the screen then.
pub fn Typed.enter(edit self, stage: Stage) -> Stage? {
  if stage != @now.stage { @now = Visit { stage, number: @now.number + 1 } }
  if @seen == @now { none } else { @seen.stage }
}

fn Typed.is_out_of_date(self) -> Bool { @drawn != @now }

fn Typed.is_stuck(self) -> Bool { @is_stuck }

fn Typed.note_draw(edit self, is_done: Bool) {
  @is_stuck = not is_done
  if is_done { @drawn = @now }
}

// Returns what has arrived, or arrives within this time. A deadline wouldn't do, since it can pass
// before the read is tried.
fn read_within(time: Duration) -> List<u8>? {
  (read, _) = tasks.uncanceled(
    forever,
    () => tasks.race(() => ScreenIo.read(read_size), () => tasks.sleep(time)),
  )
  if read is :bytes(bytes) { bytes } else { none }
}

// Takes in these bytes, and the rest of any key that they end partway through.
fn take_in(take bytes: List<u8>) {
  while Keyboard.add(bytes) is some(wait) {
    bytes = read_within(wait) else return Keyboard.finish()
  }
}

// Before the screen moves on to another stage, takes in the keys that were pressed at this one.
fn catch_up() {
  if not Keyboard.is_out_of_date() { return }
  while read_within(0s) is some(bytes) { take_in(bytes) }
}

pub data Screen {}

pub Screen is ScreenIo {
  forward size, palette, is_full_screen, hold, release, write, wait_for_resize, suspend

  fn draw(self, text: Str) -> ScreenIo.draw {
    catch_up()
    outcome = ScreenIo.draw(text)
    Keyboard.note_draw(outcome is :done)
    outcome
  }

  fn read(self, max_bytes: Size) -> ScreenIo.read {
    // A frame that's just like the last one isn't drawn.
    if not Keyboard.is_stuck() {
      catch_up()
      Keyboard.note_draw(true)
    }

    loop {
      if Keyboard.hand_over(max_bytes) is some(keys) { return :bytes(keys) }
      match ScreenIo.read(read_size) {
        :bytes(bytes) => take_in(bytes)
        other => return other
      }
    }
  }
}
