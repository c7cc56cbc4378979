// Stands between the terminal and the interface. Keys that are pressed while the program is busy
// arrive together, and this tells them apart again.
import screen_io { ScreenIo }
import tasks
import extra/tui

// Whether an event is really Esc and the keys that followed it. An unknown sequence that a terminal
// sends has a number in it, or is the keypad's middle key.
fn is_escape_first(event: tui.Event, bytes: [u8]) -> Bool {
  match bytes {
    ['\x1b'] | ['\x1b', _] => true
    ['\x1b', '[', 'E' | 'G'] => false
    ['\x1b', '[', ..] => event is :unknown(_) and not bytes.any(byte => byte.is_digit())
    else => false
  }
}

// The keys that an event stands for, spelled so that none can run into the next.
fn spelled_out(event: tui.Event, bytes: [u8]) -> List<u8> {
  if is_escape_first(event, bytes) { return bytes.replace("\x1b", "\x1b[27u") }
  match event {
    :unknown(_) => []
    :paste(_) => copy "\x1b[200~\x1b[201~".bytes  // Nothing here reads a paste's text.
    else => copy bytes
  }
}

pub shared port Keyboard = Typed { add, finish, hand_over }

pub type Typed {
  parser: tui.InputParser = tui.InputParser.new(4096),
  // Whole keys that the interface hasn't had yet.
  waiting: List<u8> = [],
}

pub fn Typed.new() -> Typed { Typed {} }

// If these bytes end partway through a key, returns how long to wait for the rest.
fn Typed.add(edit self, bytes: [u8]) -> Duration? {
  @parser.push(bytes)
  @parse()
  wait = try @parser.next_timeout()

  // These may well be keys of their own, so Esc isn't kept waiting for them.
  if bytes.last() is some('[' | ' ' | '+' | '-' | '=' | '<' | '>' | '?') { 50ms } else { wait }
}

// The rest hasn't come.
fn Typed.finish(edit self) {
  @parser.flush()
  @parse()
}

fn Typed.parse(edit self) {
  while @parser.next_without_alt() is some(event) {
    @waiting.append(spelled_out(event, @parser.last_bytes()))
  }
}

fn Typed.hand_over(edit self, max_bytes: Size) -> List<u8>? {
  if @waiting.is_empty() { return none }
  rest = @waiting.split_off(min(max_bytes, @waiting.size))
  replace(edit @waiting, rest)
}

const read_size = 4096

// Returns what has arrived, or arrives within this time. A deadline wouldn't do, since it can pass
// before the read is tried.
fn read_within(time: Duration) -> List<u8>? {
  (read, _) = tasks.uncanceled(
    forever,
    () => tasks.race(() => ScreenIo.read(read_size), () => tasks.sleep(time)),
  )
  if read is :bytes(bytes) { bytes } else { none }
}

// Takes in these bytes, and the rest of any key that they end partway through.
fn take_in(take bytes: List<u8>) {
  while Keyboard.add(bytes) is some(wait) {
    bytes = read_within(wait) else return Keyboard.finish()
  }
}

pub data Screen {}

pub Screen is ScreenIo {
  forward size, palette, is_full_screen, hold, release, draw, write, wait_for_resize, suspend

  fn read(self, max_bytes: Size) -> ScreenIo.read {
    loop {
      if Keyboard.hand_over(max_bytes) is some(keys) { return :bytes(keys) }
      match ScreenIo.read(read_size) {
        :bytes(bytes) => take_in(bytes)
        other => return other
      }
    }
  }
}
