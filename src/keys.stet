// What each key does.
import extra/term_ui as ui
import extra/tui
import ./app { App }

table Direction | arrow: tui.Key | letter: Char | capital: Char | columns: Int | rows: Int {
  left          | :left          | 'h'          | 'H'           | -1           | 0
  down          | :down          | 'j'          | 'J'           | 0            | 1
  up            | :up            | 'k'          | 'K'           | 0            | -1
  right         | :right         | 'l'          | 'L'           | 1            | 0
}

fn pressed(letter: Char) -> Bool { ui.is_pressed(:char(letter)) }

pub fn handle(edit state: App) {
  move_keys(edit state)
  if pressed('+') or pressed('=') { state.zoom_in() }
  if pressed('-') { state.zoom_out() }
  if pressed('q') { ui.quit() }
}

fn move_keys(edit state: App) {
  for way in Direction.all {
    if ui.is_pressed(way.arrow) or pressed(way.letter) { state.move(way.columns, way.rows) }
    if ui.is_pressed(way.arrow, mods: :shift) or pressed(way.capital) {
      state.move(way.columns * state.stride(), way.rows * state.stride())
    }
  }
}
