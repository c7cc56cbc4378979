// skymosaic FOLDER
//
// Loads the field in FOLDER, and shows it on the terminal until the scientist quits.
import cli
import file_changes { Snapshot }
import io
import screen_io { ScreenIo }
import system
import terminal
import extra/term_ui as ui
import extra/tui
import ./app { App }
import ./export { Miss }
import ./folder { KnownPlan, Problem }
import ./keyboard { Keyboard }
import ./keys
import ./plan_files
import ./saving { Saver }
import ./sky_map
import ./type_ahead { TypeAhead }
import ./view

// A save and an export are the only ways to change a file, and each looks at what it would replace.
claim never uses files except [files.read, io.lock, io.save, Snapshot.replace_if_unchanged]
claim never uses Snapshot.replace_if_unchanged except [folder.save_plan]
claim never uses io.save except [folder.export_pointings]

// Keys are only handled by `run_pass`, which sees to the plan first.
claim never uses keys.handle except [run_pass]

// Plans the pointings that bring a patch of sky to even depth. FOLDER holds field.json and
// exposures.csv, and the plan is kept beside them.
data Options { folder: cli.File }

Options is cli.Cli { folder as "FOLDER" }

// How long the program has to finish after a signal such as SIGTERM.
const time_to_stop = 5s

data State {
  app: App,
  saver: Saver,
  // Why the last export that she asked for wasn't written.
  missed_export: Miss? = none,
}

fn State.new(take app: App) -> State {
  saver = Saver.new(app.plan())
  State { app, saver }
}

fn write_export(path: Path, edit state: State) {
  if export.refusal(state.app) is some(miss) { fail miss }

  // A link between plan.json and pointings.csv can only be noticed once one of them exists.
  state.saver.make_sure(path, state.app.mosaic())
  folder.export_pointings(path, state.app.mosaic().field.value, state.app.plan()) catch e {
    fail Miss.write_failed(e.message)
  }
}

fn export_and_report(path: Path, edit state: State) {
  // What's exported is the plan that she's looking at.
  claim before folder.export_pointings(_, given, chosen) {
    identical(given, old state.app.mosaic().field.value) and identical(chosen, old state.app.plan())
  }

  // Whatever keeps it from being written is remembered.
  claim (state.missed_export is none) == (folder.export_pointings returned _)

  write_export(path, edit state) catch miss {
    state.missed_export = miss
    return state.app.say(miss.notice())
  }

  state.missed_export = none
  state.app.say(export.success_notice(state.app.plan()))
}

// Draws the screen and handles a key.
fn run_pass(path: Path, edit state: State, rendering: sky_map.Rendering) {
  // Drawing or a key may take longer than a signal allows, so neither starts until the plan has
  // been saved, or a save has failed.
  claim before view.show(shown, _) {
    identical(shown, old state.app)
      and if old state.saver.last_save is :wrote(saved) {
        saved == old state.app.plan()
          or any Saver.save(_, _, now) returned _ { identical(now, old state.app.mosaic()) }
      }
  }

  claim before keys.handle(_, _) { view.show returned _ }

  state.saver.autosave(path, state.app.mosaic())
  TypeAhead.note_stage(state.app.mode.stage())
  view.show(edit state.app, rendering)
  keys.handle(edit state.app, TypeAhead.timing())
  if keys.is_export_pressed(state.app) { export_and_report(path, edit state) }
  if state.saver.last_save is :failed(reason) {
    ui.label("Not saved: {reason}", style: tui.Style { color: :red, bold: true })
  }
}

// Takes over the terminal, runs the view until it ends, and then puts the terminal back.
fn run_on_screen(path: Path, edit state: State) -> ui.Ending {
  has_many_colors = terminal.palette(:output) is :ansi256 | :true_color
  rendering: sky_map.Rendering = if has_many_colors { :colors } else { :glyphs }
  options = ui.Options { uses_mouse: false, uses_alt: false }
  (ending, received) = terminal.full_screen(time_to_stop, screen => with ScreenIo = screen.io() {
    with Keyboard = keyboard.KeySplitter.new(),
        TypeAhead = type_ahead.Backlog.new(),
        ScreenIo = type_ahead.Screen {} {
      ui.run(edit state, options, (edit draft, edit provider) => with ui.View = edit provider {
        run_pass(path, edit draft, rendering)
      })
    }
  }) catch e {
    fail Problem { message: "can't use the terminal: {e}" }
  }

  // If a signal stopped the program, it exits by that signal once main has returned.
  if received is some(signal) { Signals.exit_with_signal(signal) }
  ending
}

fn save_or_print(path: Path, edit state: State) {
  // This only succeeds if the plan is saved now, or was saved and is still there. Otherwise it's
  // printed.
  claim if succeeds {
    (last folder.save_plan(_, _, written) returned _ and identical(written, old state.app.plan()))
      or (old state.saver.last_save is :wrote(saved)
        and saved == old state.app.plan()
        and folder.is_plan_file_as_left returned true)
  } else {
    Console.print called
  }

  state.saver.make_sure(path, state.app.mosaic())
  if state.saver.last_save is :failed(reason) {
    Console.print(plan_files.plan_json(state.app.mosaic().field.value, state.app.plan()).trim_end())
    fail Problem { message: "the plan couldn't be saved, so it's printed above: {reason}" }
  }
}

fn run(path: Path) -> ui.Ending {
  // Whether the screen ends well or fails, the plan is then seen to.
  claim after run_on_screen returned _ { save_or_print called }
  claim after run_on_screen failed _ { save_or_print called }

  // It only ends well if the plan is saved, and her last export, if she asked for one, was written.
  claim if succeeds {
    save_or_print returned _
      and every run_on_screen(_, ended) returned _ { ended.missed_export is none }
  }

  given = folder.load_field(path)
  _lock = folder.lock(path)
  opened = folder.load_plan(path, given)
  var state = State.new(App.new(given, opened))
  ending = run_on_screen(path, edit state) catch e {
    save_or_print(path, edit state)
    fail e
  }

  // The next key clears a message on the screen, perhaps before it's drawn.
  missed = state.missed_export.map(miss => miss.reminder())
  save_or_print(path, edit state) catch e {
    if missed is some(message) { io.print_error("skymosaic: {message}") }
    fail e
  }

  if missed is some(message) { fail Problem { message } }
  ending
}

fn main() -> u8 {
  options = cli.read<Options>("skymosaic") catch e { return cli.report(e) }
  ending = with KnownPlan = folder.PlanBytes.new() { run(options.folder.path()) } catch e {
    return io.report(1, "skymosaic: {system.unquoted_line(e.message)}")
  }

  match ending {
    :quit => 0
    :interrupted => 130  // as a shell reports Ctrl-C
  }
}
