// What each key does.
import extra/term_ui as ui
import extra/tui
import ./app { App }
import ./type_ahead { Timing }

table Direction | arrow: tui.Key | letter: Char | capital: Char | columns: Int | rows: Int {
  left          | :left          | 'h'          | 'H'           | -1           | 0
  down          | :down          | 'j'          | 'J'           | 0            | 1
  up            | :up            | 'k'          | 'K'           | 0            | -1
  right         | :right         | 'l'          | 'L'           | 1            | 0
}

fn Direction.has(self, key: tui.Key) -> Bool { [@arrow, :char(@letter), :char(@capital)].has(key) }

// These work in every mode but a question and the help.
table Shortcut | letters: Str {
  zoom_in      | "+="
  zoom_out     | "-"
  quit         | "q"
}

fn Shortcut.has(self, key: tui.Key) -> Bool { @letters.chars.any(letter => key == :char(letter)) }

fn Shortcut.is_pressed(self) -> Bool { @letters.chars.any(letter => pressed(letter)) }

const export_letter = 'e'

fn pressed(letter: Char) -> Bool { ui.is_pressed(:char(letter)) }

// A harmless key is one for the cursor, the zoom or quitting, or one such as Ctrl-C, which is
// extra/term_ui's own.
type KeyKind = harmless | export | other

fn kind_of(event: tui.Event) -> KeyKind {
  :key(key, mods) = event else return :other
  if mods is :ctrl or Direction.all.any(way => way.has(key)) { return :harmless }
  if Shortcut.all.any(shortcut => shortcut.has(key)) { return :harmless }
  if key == :char(export_letter) { :export } else { :other }
}

// A key belongs to the search that she saw, however late, and never to an offer that she didn't.
// An export that she asks for just before an offer still has to be refused out loud.
table is_dropped(timing: Timing, kind: KeyKind) -> Bool {
  :in_time      | _         => false
  _             | :harmless => false
  :before_offer | :export   => false
  _             | _         => true
}

pub fn handle(edit state: App, timing: Timing) {
  ui.intercept_keys(event => {
    // A late key leaves the notice, since she may not have seen it yet.
    if timing is :in_time { state.say("") }
    is_dropped(timing, kind_of(event))
  })

  match state.mode {
    :planning => planning_keys(edit state)
    :outlining(_) => outlining_keys(edit state)
    :dithering(_) => dithering_keys(edit state)
    :browsing(_) => browsing_keys(edit state)
    :searching(_) => searching_keys(edit state)
    :offering_fill(_) => fill_offer_keys(edit state)
    :offering_nudge(_) => nudge_offer_keys(edit state)
    :reading_help => return help_dialog(edit state)
    :asking(_, _) => return asking_keys(edit state)
  }

  if Shortcut.zoom_in.is_pressed() { state.zoom_in() }
  if Shortcut.zoom_out.is_pressed() { state.zoom_out() }
  if Shortcut.quit.is_pressed() { ui.quit() }
}

// Exporting needs the disk, so it's left to the caller.
pub fn is_export_pressed(state: App) -> Bool {
  state.mode is not :asking(_, _) | :reading_help | :searching(_) and pressed(export_letter)
}

fn move_keys(edit state: App) {
  proved require state.mode is not :offering_nudge(_)

  claim state.mode.continues(old state.mode)

  for way in Direction.all {
    if ui.is_pressed(way.arrow) or pressed(way.letter) { state.move(way.columns, way.rows) }
    if ui.is_pressed(way.arrow, mods: :shift) or pressed(way.capital) {
      state.move(way.columns * state.stride(), way.rows * state.stride())
    }
  }
}

fn turn_keys(edit state: App) {
  proved require state.mode is not :offering_nudge(_)

  claim state.mode.continues(old state.mode)

  if pressed('r') { state.turn(1) }
  if pressed('R') { state.turn(-1) }
  if pressed('<') { state.turn(15) }
  if pressed('>') { state.turn(-15) }
}

fn planning_keys(edit state: App) {
  proved require state.mode is :planning

  move_keys(edit state)
  turn_keys(edit state)
  if pressed(' ') { state.stamp() }
  if ui.is_pressed(:tab) { state.select_next(1) }
  if ui.is_pressed(:tab, mods: :shift) { state.select_next(-1) }
  if ui.is_pressed(:escape) or ui.is_pressed(:enter) { state.select(none) }
  if pressed('x') or ui.is_pressed(:delete) { state.delete() }
  if pressed('X') { state.start_over() }
  if pressed('u') { state.undo() }
  if pressed('U') { state.redo() }
  if pressed('f') { state.next_filter() }
  if pressed('g') { state.ask(:goal) }
  if pressed('s') { state.ask(:exposure) }
  if pressed('N') { state.ask(:night) }
  if pressed('o') { state.ask(:overhead) }
  if pressed('t') { state.start_outline() }
  if pressed('p') { state.start_pattern() }
  if pressed('n') { state.suggest() }
  if pressed('F') { state.start_fill() }
  if pressed('a') { state.browse() }
  if pressed('?') { state.show_help() }
}

// The list itself takes the arrows.
fn browsing_keys(edit state: App) {
  if pressed('x') or pressed(' ') { state.toggle_rejection() }
  if ui.is_pressed(:escape) or ui.is_pressed(:enter) or pressed('a') { state.leave_mode() }
}

fn nudge_offer_keys(edit state: App) {
  if ui.is_pressed(:enter) { state.accept_nudge() }
  if ui.is_pressed(:escape) { state.leave_mode() }
}

fn searching_keys(edit state: App) {
  proved require state.mode is :searching(_)

  move_keys(edit state)
  if ui.is_pressed(:escape) { state.interrupt_fill() }
  if ui.every("fill", 1ms) { state.continue_fill() }
}

fn fill_offer_keys(edit state: App) {
  proved require state.mode is :offering_fill(_)

  move_keys(edit state)
  if pressed('[') { state.trim_fill(-1) }
  if pressed(']') { state.trim_fill(1) }
  if pressed('s') { state.ask_fill_time() }
  if ui.is_pressed(:enter) { state.accept_fill() }
  if ui.is_pressed(:escape) { state.leave_mode() }
}

fn dithering_keys(edit state: App) {
  proved require state.mode is :dithering(_)

  move_keys(edit state)
  turn_keys(edit state)
  if pressed('p') { state.next_pattern() }
  if pressed('[') { state.spread_pattern(-1) }
  if pressed(']') { state.spread_pattern(1) }
  if ui.is_pressed(:enter) or pressed(' ') { state.leave_mode() }
  if ui.is_pressed(:escape) { state.cancel_pattern() }
}

fn outlining_keys(edit state: App) {
  proved require state.mode is :outlining(_)

  move_keys(edit state)
  if pressed(' ') { state.add_corner() }
  if ui.is_pressed(:backspace) { state.remove_corner() }
  if ui.is_pressed(:enter) { state.close_outline() }
  if ui.is_pressed(:escape) { state.leave_mode() }
}

fn asking_keys(edit state: App) {
  // Any character is shown, and not just a digit, so that 1.5 is refused and isn't read as 15.
  ui.on_event(event => {
    :key(:char(letter), :plain) = event else return false
    state.type_letter(letter)
    true
  })

  if ui.is_pressed(:backspace) { state.erase_letter() }
  if ui.is_pressed(:enter) { state.answer() }
  if ui.is_pressed(:escape) { state.close_question() }
}

// The keys that matter most just now, and what each does.
pub fn hints(state: App) -> List<(Str, Str)> {
  match state.mode {
    :planning if state.selected is none => [
      ("t", "target"),
      ("Space", "stamp"),
      ("p", "pattern"),
      ("F", "fill"),
      ("n", "nudge"),
      ("e", "export"),
      ("?", "all keys"),
      ("q", "quit"),
    ]
    :planning => [
      ("arrows", "move"),
      ("r R < >", "turn"),
      ("n", "nudge"),
      ("x", "delete"),
      ("Tab", "next"),
      ("Esc", "let go"),
    ]
    :outlining(_) => [
      ("arrows", "move"),
      ("Space", "corner"),
      ("Backspace", "take back"),
      ("Enter", "close"),
      ("Esc", "cancel"),
    ]
    :dithering(_) => [
      ("arrows", "move"),
      ("r R < >", "turn"),
      ("p", "pattern"),
      ("[ ]", "step"),
      ("Enter", "keep"),
      ("Esc", "cancel"),
    ]
    :browsing(_) => [("↑ ↓", "choose"), ("x", "reject or restore"), ("Esc", "back")]
    :searching(_) => [("Esc", "stop, and offer those found"), ("q", "quit")]
    :offering_fill(_) => [
      ("Enter", "accept"),
      ("Esc", "decline"),
      ("[", "drop the last"),
      ("]", "put it back"),
      ("s", "exposure time"),
    ]
    :offering_nudge(_) => [("Enter", "accept"), ("Esc", "decline")]
    :reading_help => [("Esc", "back")]
    :asking(:setting(_), _) => [("Enter", "set"), ("Esc", "cancel")]
    :asking(:fill_time(_), _) => [("Enter", "set"), ("Esc", "back to the offer")]
  }
}

const help: List<(Text, Text)> = [
  ("arrows, hjkl", "move by a cell, or with Shift by many"),
  ("t", "outline the target"),
  ("Space", "stamp a footprint, or copy the selected one"),
  ("p", "stamp a pattern of shifted footprints"),
  ("F", "propose pointings that fill the target"),
  ("[ ]", "drop the last one proposed, or put it back"),
  ("Tab, Esc", "select the next pointing, or let go"),
  ("r R, < >", "turn it by 1°, or by 15°"),
  ("x, X", "delete it, or all the pointings in this filter"),
  ("n", "suggest a nudge for it, or for any if none is selected"),
  ("s", "set the exposure time, or that of a proposed fill"),
  ("N, o", "set the night's length, or each pointing's overhead"),
  ("f, g", "go to the next filter, or set this one's goal"),
  ("a", "browse the archive, and reject or restore exposures"),
  ("+ -", "zoom"),
  ("u U", "undo and redo"),
  ("e", "export the pointings to pointings.csv"),
  ("q", "quit, with the plan saved"),
]

// A dialog takes every key, so the keys that close it have to be inside it.
fn help_dialog(edit state: App) {
  ui.dialog("help", "Keys", width: :fixed(74), () => {
    for (key, action) in help { ui.label(" {key.pad_end(14)}{action}") }
    ui.label("")
    ui.label(" North is up and east is left. Warm colors are short of the goal.")
    if ui.is_pressed(:escape) or ui.is_pressed(:enter) or pressed('?') or pressed('q') {
      state.leave_mode()
    }
  })
}
