// booths [--sample] FOLDER
//
// Plans teams of interpreters on a full screen. The plan is saved in FOLDER as it changes.
import cli
import io
import screen_io { ScreenIo }
import system
import tasks
import terminal
import extra/term_ui as ui
import ./app { App }
import ./folder { Problem }
import ./messages { Notice }
import ./plan_file
import ./saving { Saver }
import ./view

// Files are written only by calls that replace all of one or none of it, and none is removed.
claim never uses files except [
  files.read,
  io.make_folders,
  io.lock,
  io.save,
  io.save_new,
  io.update,
]

// Plans teams of interpreters for a day of meetings.
data Options {
  folder: cli.File,  // where the plan and the team sheets are kept
  sample: Bool,      // start a new folder with a sample conference
}

Options is cli.Cli { folder as "FOLDER" }

// How long the program has to finish after a signal such as SIGTERM.
const time_to_stop = 5s

type State { app: App, saver: Saver }

// Takes over the terminal, runs the view until it ends, and then puts the terminal back.
fn run_on_screen(path: Path, edit state: State) -> ui.Ending {
  (ending, received) = terminal.full_screen(time_to_stop, screen => with ScreenIo = screen.io() {
    ui.run(edit state, view.options(), (edit draft, edit provider) => with ui.View = edit provider {
      // After a signal, waiting keys are dropped, or they could use up the time to stop.
      ui.intercept_keys(_ => not tasks.yield_now())
      status = draft.saver.status(draft.app)
      view.show(edit draft.app, status, (edit app) => draft.saver.save_sheets(path, edit app))
      draft.saver.attend(path, draft.app)
    })
  })

  // If a signal stopped the program, it exits by that signal once main has returned.
  if received is some(signal) { Signals.exit_with_signal(signal) }
  ending
}

fn save_before_exit(path: Path, edit state: State) {
  problem = state.saver.keep(path, state.app) else return
  if problem.second_file is some(name) {
    fail Problem { message: "can't save the plan, so it's kept in {name}: {problem.reason}" }
  }

  Console.print(plan_file.encode(state.app.board.plan).trim_end())
  fail Problem { message: "can't save the plan, so it's printed above: {problem.reason}" }
}

fn earlier_work_warning(path: Path) -> Text? {
  name = try (folder.last_second_file(path) catch e { return "Can't look for unsaved plans: {e}" })
  "An earlier run couldn't save its plan, and kept it in {name}."
}

fn run(path: Path, wants_sample: Bool) -> ui.Ending {
  _lock = folder.occupy(path)
  warning = earlier_work_warning(path)
  (opened, known) = folder.open(path, wants_sample) catch problem {
    text = warning else fail problem
    fail Problem { message: "{problem.message}. {text}" }
  }

  var app = App(opened)
  app.notice = warning.map(text => Notice { text, is_warning: true })
  var state = State { saver: Saver(path, app, known, wants_sample), app }
  ending = run_on_screen(path, edit state) catch e {
    if state.app.revision > 0 { save_before_exit(path, edit state) }
    fail Problem { message: "can't use the terminal: {e}" }
  }

  save_before_exit(path, edit state)
  ending
}

fn main() -> u8 {
  options = cli.read<Options>("booths") catch e { return cli.report(e) }
  ending = run(options.folder.path(), options.sample) catch problem {
    return io.report(1, "booths: {system.unquoted_line(problem.message)}")
  }

  match ending {
    :quit => 0
    :interrupted => 130  // as a shell reports Ctrl-C
  }
}
