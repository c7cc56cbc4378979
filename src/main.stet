// skymosaic FOLDER
//
// Loads the field in FOLDER, and shows it on the terminal until the scientist quits.
import cli
import io
import screen_io { ScreenIo }
import system
import terminal
import extra/term_ui as ui
import ./app { App }
import ./folder { Problem }
import ./plan { Plan }
import ./sky_map
import ./view

// Plans the pointings that bring a patch of sky to even depth. FOLDER holds field.json and
// exposures.csv.
data Options { folder: cli.File }

Options is cli.Cli { folder as "FOLDER" }

// How long the program has to finish after a signal such as SIGTERM.
const time_to_stop = 5s

// Takes over the terminal, runs the view until it ends, and then puts the terminal back.
fn run_on_screen(edit state: App) -> ui.Ending {
  has_many_colors = terminal.palette(:output) is :ansi256 | :true_color
  rendering: sky_map.Rendering = if has_many_colors { :colors } else { :glyphs }
  options = ui.Options { uses_mouse: false, uses_alt: false }
  (ending, received) = terminal.full_screen(time_to_stop, screen => with ScreenIo = screen.io() {
    ui.run(edit state, options, (edit draft, edit provider) => with ui.View = edit provider {
      view.show(edit draft, rendering)
    })
  }) catch e {
    fail Problem { message: "can't use the terminal: {e}" }
  }

  // If a signal stopped the program, it exits by that signal once main has returned.
  if received is some(signal) { Signals.exit_with_signal(signal) }
  ending
}

fn run(path: Path) -> ui.Ending {
  given = folder.load_field(path)
  var state = App.new(given, Plan.new(given))
  run_on_screen(edit state)
}

fn main() -> u8 {
  options = cli.read<Options>("skymosaic") catch e { return cli.report(e) }
  ending = run(options.folder.path()) catch e {
    return io.report(1, "skymosaic: {system.unquoted_line(e.message)}")
  }

  match ending {
    :quit => 0
    :interrupted => 130  // as a shell reports Ctrl-C
  }
}
