// qsheet [SHEET]
//
// Shows a table of power series on the terminal, and saves its definitions as they change.
import cli
import io
import screen_io { ScreenIo }
import system
import tasks
import terminal
import extra/term_ui as ui
import ./app { App }
import ./calculator
import ./export_file { ExportFile }
import ./sheet { Sheet }
import ./sheet_file { SheetFile }
import ./view

// A sheet of power series with whole-number coefficients. Press ? in it for help.
data Options {
  sheet: cli.File?,   // where the sheet is kept (sheet.txt by default)
  export: cli.File?,  // where x writes the table (coefficients.csv by default)
  empty: Bool,        // start a new sheet with no columns, in place of the example
}

Options is cli.Cli { sheet as "SHEET" }

// How long the program has to finish after a signal such as SIGTERM.
const time_to_stop = 5s

type State { app: App, sheet_file: SheetFile, export_file: ExportFile }

// One pass of the interface. It does what the last key called for, and then runs the view. The view
// has to come last, since a result that arrives in the background gets only one pass to be drawn.
fn step(edit state: State) {
  state.sheet_file.save_if_changed(state.app.sheet)
  outcome = calculator.outcome(state.app.sheet)
  if outcome is some(:finished(found)) { state.app.receive(found) }
  state.app.stop_reason = if outcome is some(:stopped(reason)) { reason } else { none }
  state.export_file.answer_request(edit state.app)
  view.title(state.sheet_file.path.display(), state.sheet_file.problem, state.export_file.problem)
  view.show(edit state.app)
}

// Takes over the terminal, runs the view until it ends, and then puts the terminal back.
fn run_on_screen(edit state: State) -> ui.Ending {
  // With the mouse off, the terminal can select digits to copy.
  options = ui.Options { uses_mouse: false, redraw_on: calculator.changed }
  (ending, received) = terminal.full_screen(time_to_stop, screen => with ScreenIo = screen.io() {
    tasks.cancel_when(
      () => ui.run(edit state, options, (edit draft, edit provider) => {
        with ui.View = edit provider { step(edit draft) }
      }),
      () => calculator.serve(),
    )
  })

  // If a signal stopped the program, it exits by that signal once main has returned.
  if received is some(signal) { Signals.exit_with_signal(signal) }
  ending
}

fn complain(message: Str) -> u8 { io.report(1, "qsheet: {system.unquoted_line(message)}") }

fn main() -> u8 {
  options = cli.read<Options>("qsheet") catch e { return cli.report(e) }
  path: Path = if options.sheet is some(file) { file.path() } else { "sheet.txt" }
  export_path: Path = if options.export is some(file) { file.path() } else { "coefficients.csv" }
  fresh = if options.empty { Sheet.empty() } else { Sheet.example() }
  (start, file) = sheet_file.load(path, fresh) catch mistake { return complain(mistake.message) }

  var state = State {
    app: App.new(start),
    sheet_file: file,
    export_file: ExportFile.new(export_path, path),
  }

  ending = run_on_screen(edit state) catch e { return complain("can't use the terminal: {e}") }

  state.sheet_file.save_or_check(state.app.sheet)
  var code: u8 = match ending {
    :quit => 0
    :interrupted => 130  // as a shell reports Ctrl-C
  }

  if state.sheet_file.problem is some(problem) {
    Console.print(state.app.sheet.value.text().trim_end())
    code = complain("the sheet is printed above, since it couldn't be saved: {problem}")
  }

  if state.export_file.problem is some(problem) { code = complain(export_file.complaint(problem)) }
  code
}
