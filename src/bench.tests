// Presses keys and reads the screen, with no terminal and no files.
import extra/term_ui as ui
import ./app { App }
import ./field { Field }
import ./geometry { Pose }
import ./keys
import ./plan { Plan }
import ./samples { box_field, box_plan, small_field, small_plan }
import ./view

pub const up = "\x1b[A"
pub const down = "\x1b[B"
pub const left = "\x1b[D"
pub const shift_right = "\x1b[1;2C"
pub const shift_tab = "\x1b[Z"
pub const delete = "\x1b[3~"
pub const escape = "\x1b"

pub data Bench { state: App, session: ui.Session, screen: Text = "" }

// Each key here is in time, as if she had waited for the screen to answer the one before. So "F\r"
// accepts a fill, though the real program drops an Enter that's typed before the offer is drawn.
// type_ahead.tests has the tests of that.
pub fn Bench.press(edit self, typed: Str) {
  @session.send_keys(typed, uses_alt: false)
  frame = @session.render((edit provider) => with ui.View = edit provider {
    view.show(edit @state, :glyphs)
    keys.handle(edit @state, :in_time)
  })

  @screen = frame.text()
}

pub fn Bench.expect_texts(self, texts: [Str]) {
  for text in texts { expect @screen.contains(text) }
}

// Starts with the cursor at the patch's center, and presses the keys.
pub fn after(
  typed: Str,
  take given: Field = small_field(),
  take chosen: Plan = small_plan(),
  slice: Int? = none,
) -> Bench {
  var bench = Bench { state: App.new(given, chosen, slice), session: ui.Session.new((80, 24)) }
  bench.press(typed)
  bench
}

// The same, with the 5 by 5 cells around the center as the target.
pub fn in_box(typed: Str, take given: Field = box_field(), slice: Int? = none) -> Bench {
  after(typed, given, box_plan(), slice)
}

pub fn poses_after(typed: Str) -> List<Pose> {
  after(typed).state.plan().pointings.map(new => new.pose)
}
