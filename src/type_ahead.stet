// Remembers what was on the screen when each key was pressed, since the program may have moved on
// by the time that it's handled. To know that, it stands between the terminal and the interface.
import screen_io { ScreenIo }
import tasks
import ./keyboard { Keyboard, read_size }
import ./mode { Stage }

// When a key was pressed, as far as that matters to what it may do.
pub type Timing =
  | in_time
  // The screen showed a search, which has ended since.
  | during_ended_search
  // There's an offer, which wasn't on the screen yet.
  | before_offer

// One visit to a stage. The number tells one offer from the next, even if they look the same.
data Visit { stage: Stage = :editing, number: Int = 0 }

// Whole keys, and what was on the screen when they were pressed.
data Batch { keys: List<u8>, seen: Visit }

pub shared port TypeAhead = Backlog {
  add,
  hand_over,
  note_stage,
  timing,
  is_out_of_date,
  is_stuck,
  note_draw,
}

pub type Backlog {
  // What the interface hasn't had yet.
  waiting: Deque<Batch> = Deque(),
  // Where the program is, what the screen shows, and what it showed for the keys being handled.
  now: Visit = Visit {},
  drawn: Visit = Visit {},
  seen: Visit = Visit {},
  // Whether the terminal didn't take the last frame.
  is_stuck: Bool = false,
}

pub fn Backlog.new() -> Backlog { Backlog {} }

fn Backlog.add(edit self, take keys: List<u8>) {
  if not keys.is_empty() { @waiting.push_back(Batch { keys, seen: @drawn }) }
}

fn Backlog.hand_over(edit self, max_bytes: Size) -> List<u8>? {
  var batch = try @waiting.pop_front()
  if batch.keys.size > max_bytes {
    @waiting.push_front(Batch { keys: batch.keys.split_off(max_bytes), seen: batch.seen })
  }

  @seen = batch.seen
  batch.keys
}

// Call this in every pass, before anything is drawn or a key is handled.
fn Backlog.note_stage(edit self, stage: Stage) {
  if stage != @now.stage { @now = Visit { stage, number: @now.number + 1 } }
}

// This is about the key that's being handled.
fn Backlog.timing(self) -> Timing {
  if @seen == @now { return :in_time }
  match (@seen.stage, @now.stage) {
    (:searching, _) => :during_ended_search
    (_, :offering) => :before_offer
    (_, :editing | :searching) => :in_time
  }
}

fn Backlog.is_out_of_date(self) -> Bool { @drawn != @now }

fn Backlog.is_stuck(self) -> Bool { @is_stuck }

fn Backlog.note_draw(edit self, is_done: Bool) {
  @is_stuck = not is_done
  if is_done { @drawn = @now }
}

// Returns what has arrived, or arrives within this time. A deadline wouldn't do, since it can pass
// before the read is tried.
fn read_within(time: Duration) -> List<u8>? {
  (read, _) = tasks.uncanceled(
    forever,
    () => tasks.race(() => ScreenIo.read(read_size), () => tasks.sleep(time)),
  )
  if read is :bytes(bytes) { bytes } else { none }
}

// Takes in these bytes, and the rest of any key that they end partway through.
fn take_in(take bytes: List<u8>) {
  loop {
    TypeAhead.add(Keyboard.add(bytes))
    wait = Keyboard.time_to_wait(bytes) else return
    bytes = read_within(wait) else return TypeAhead.add(Keyboard.finish())
  }
}

// Before the screen moves on to another stage, takes in the keys that were pressed at this one.
fn catch_up() {
  if not TypeAhead.is_out_of_date() { return }
  while read_within(0s) is some(bytes) { take_in(bytes) }
}

pub data Screen {}

pub Screen is ScreenIo {
  forward size, palette, is_full_screen, hold, release, write, wait_for_resize, suspend

  fn draw(self, text: Str) -> ScreenIo.draw {
    catch_up()
    outcome = ScreenIo.draw(text)
    TypeAhead.note_draw(outcome is :done)
    outcome
  }

  fn read(self, max_bytes: Size) -> ScreenIo.read {
    // A frame that's just like the last one isn't drawn.
    if not TypeAhead.is_stuck() {
      catch_up()
      TypeAhead.note_draw(true)
    }

    loop {
      if TypeAhead.hand_over(max_bytes) is some(keys) { return :bytes(keys) }
      match ScreenIo.read(read_size) {
        :bytes(bytes) => take_in(bytes)
        other => return other
      }
    }
  }
}
