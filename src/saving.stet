// Keeps the folder up to date with what's on the screen.
import extra/term_ui as ui
import ./app { App, SaveProblem }
import ./folder { KnownFile, SecondFile }
import ./messages { Notice }
import ./sheets

const retry_interval = 250ms

// How often the saved files are read again, since another program may replace or remove them.
const check_interval = 1s

pub type Saver {
  known: KnownFile,
  // The revision of the plan that needs no saving, if there is one.
  saved_revision: Size?,
  second: SecondFile? = none,
  // The revision that the second file is known to have.
  second_revision: Size? = none,
}

pub fn Saver.new(take known: KnownFile, is_sample: Bool) -> Saver {
  Saver { known, saved_revision: if is_sample { none } else { 0 } }
}

// This is part of the view. After a failure the work goes on, and the save is tried again.
pub fn Saver.attend(edit self, path: Path, edit state: App) {
  if ui.is_pressed(:char('w'), help: "sheets") { save_sheets(path, edit state) }

  // A timer with no delay fires before the next key and the next frame, so a change is saved before
  // it's shown. Any later, and slow keys could hold the save up until the program is stopped.
  is_save_due = @saved_revision != state.revision
    and (ui.after("save {state.revision}", 0s) or ui.every("retry", retry_interval))
  is_check_due = ui.every("check", check_interval)
  if is_save_due or is_check_due { state.save_problem = @keep(path, state) }
  if is_check_due { check_sheets(path, edit state) }
}

// Saves the plan as plan.json, or else in a second file.
pub fn Saver.keep(edit self, path: Path, state: App) -> SaveProblem? {
  // The coordinator is never told that the plan is in a file that it hasn't reached.
  claim (result is none) == (@saved_revision == state.revision)
  claim if result is some(problem) {
    (problem.second_file is not none) == (@second_revision == state.revision)
  }

  @ensure_saved(path, state) catch problem {
    second_file: Text? = some(@ensure_second_saved(path, state)) catch _ { none }
    return SaveProblem { reason: problem.message, second_file }
  }

  none
}

fn Saver.ensure_saved(edit self, path: Path, state: App) {
  // A revision counts as saved only once its plan has been, and while the file is found untouched.
  claim @saved_revision == if succeeds { some(state.revision) } else { none }
  claim if succeeds {
    old @saved_revision == state.revision and last folder.is_plan_untouched(_, _) returned true
      or last folder.save_plan(_, _, saved) returned _ and saved == state.board.plan
  }

  if @saved_revision == state.revision and folder.is_plan_untouched(path, @known) { return }
  @saved_revision = none
  folder.save_plan(path, edit @known, state.board.plan)
  @saved_revision = state.revision
}

// Returns the second file's name.
fn Saver.ensure_second_saved(edit self, path: Path, state: App) -> Text {
  claim @second_revision == if succeeds { some(state.revision) } else { none }
  claim if succeeds {
    old @second_revision == state.revision and last folder.is_second_untouched(_, _) returned true
      or last folder.save_second(_, _, saved) returned _ and saved == state.board.plan
  }

  if @second_revision == state.revision
      and @second is some(file)
      and folder.is_second_untouched(path, file) {
    return file.name
  }

  @second_revision = none
  name = folder.save_second(path, edit @second, state.board.plan)
  @second_revision = state.revision
  name
}

fn check_sheets(path: Path, edit state: App) {
  if state.sheets_revision != state.revision { return }
  if not folder.has_sheets(path, sheets.render(state.board)) { state.sheets_revision = none }
}

fn save_sheets(path: Path, edit state: App) {
  // The sheets count as saved only once those of the plan on the screen have been.
  claim if state.sheets_revision is some(revision) {
    revision == state.revision
      and last folder.save_sheets(_, text) returned _
      and text == sheets.render(state.board)
  }

  state.sheets_revision = none
  folder.save_sheets(path, sheets.render(state.board)) catch problem {
    state.notice = Notice { text: "The sheets weren't saved: {problem.message}", is_warning: true }
    return
  }

  state.sheets_revision = state.revision
  state.notice = Notice { text: "Saved the sheets as team-sheets.txt, in the plan's folder." }
}
