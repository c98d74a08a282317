// booths [--sample] FOLDER
//
// Plans teams of interpreters on a full screen.
import cli
import io
import screen_io { ScreenIo }
import system
import terminal
import extra/term_ui as ui
import ./app { App }
import ./folder
import ./view

// Plans teams of interpreters for meetings that run at the same time.
data Options {
  folder: cli.File,  // where the plan and the team sheets are kept
  sample: Bool,      // start a new folder with a sample conference
}

Options is cli.Cli { folder as "FOLDER" }

// How long the program has to finish after a signal such as SIGTERM.
const time_to_stop = 5s

// Takes over the terminal, runs the view until it ends, and then puts the terminal back.
fn run_on_screen(edit app: App) -> ui.Ending {
  (ending, received) = terminal.full_screen(time_to_stop, screen => with ScreenIo = screen.io() {
    ui.run(
      edit app,
      ui.Options { theme: view.theme },
      (edit draft, edit provider) => with ui.View = edit provider { view.show(edit draft) },
    )
  })

  // If a signal stopped the program, it exits by that signal once main has returned.
  if received is some(signal) { Signals.exit_with_signal(signal) }
  ending
}

fn main() -> u8 {
  options = cli.read<Options>("booths") catch e { return cli.report(e) }
  opened = folder.open(options.folder.path(), options.sample) catch problem {
    return io.report(1, "booths: {system.unquoted_line(problem.message)}")
  }

  var app = App.new(opened)
  ending = run_on_screen(edit app) catch e {
    return io.report(1, "booths: can't use the terminal: {e}")
  }

  // Save the user's work however it ended, but act on what they chose only after a quit.
  match ending {
    :quit => 0
    :interrupted => 130  // as a shell reports Ctrl-C
  }
}
