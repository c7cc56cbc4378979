// Tells Esc from the keys that arrive with it. A terminal sends an arrow as Esc, [ and a letter,
// and keys that are pressed while the program is busy arrive together, so they can look just like
// that.
import extra/tui

// The most that's read from the terminal at once.
pub const read_size = 4096

// Esc as the "CSI u" keyboard protocol spells it, by its character code. The interface reads this
// as one whole key, whatever comes next.
const whole_escape = "\x1b[27u"

// The marks that a terminal puts before and after a paste, with nothing between them.
const empty_paste = "\x1b[200~\x1b[201~"

// Those of the program's keys that don't end a sequence when they follow Esc and [. The parser
// would wait a second for the rest, so for these it gets no longer than for an Esc by itself.
// Digits are left out, since real sequences have them, and a slow connection may cut one in two.
const unending_keys = ascii_set("[ +-=<>?")
const wait_after_escape = 50ms

// Whether an event is really Esc and the keys that followed it. An unknown sequence that a terminal
// sends has a number in it, or is the keypad's middle key.
fn is_escape_first(event: tui.Event, bytes: [u8]) -> Bool {
  match bytes {
    ['\x1b'] | ['\x1b', _] => true
    ['\x1b', '[', 'E' | 'G'] => false
    ['\x1b', '[', ..] => event is :unknown(_) and not bytes.any(byte => byte.is_digit())
    else => false
  }
}

// The keys that an event stands for, spelled so that none can run into the next.
fn spelled_out(event: tui.Event, bytes: [u8]) -> List<u8> {
  if is_escape_first(event, bytes) { return bytes.replace("\x1b", whole_escape) }
  match event {
    :unknown(_) => []
    :paste(_) => copy empty_paste.bytes  // Nothing here reads a paste's text.
    else => copy bytes
  }
}

pub shared port Keyboard = KeySplitter { add, time_to_wait, finish }

pub type KeySplitter { parser: tui.InputParser = tui.InputParser.new(read_size) }

pub fn KeySplitter.new() -> KeySplitter { KeySplitter {} }

// Returns the keys that are whole once these bytes have arrived.
fn KeySplitter.add(edit self, bytes: [u8]) -> List<u8> {
  @parser.push(bytes)
  @whole_keys()
}

// If the bytes that were just added end partway through a key, this is how long to wait for the
// rest.
fn KeySplitter.time_to_wait(self, added: [u8]) -> Duration? {
  wait = try @parser.next_timeout()
  if added.last() is some(byte) and unending_keys.has(byte) { wait_after_escape } else { wait }
}

// The rest hasn't come, so this returns the keys that the bytes make as they are.
fn KeySplitter.finish(edit self) -> List<u8> {
  @parser.flush()
  @whole_keys()
}

fn KeySplitter.whole_keys(edit self) -> List<u8> {
  var keys = List<u8>()
  while @parser.next_without_alt() is some(event) {
    keys.append(spelled_out(event, @parser.last_bytes()))
  }

  keys
}
