// Keeps the folder up to date with what's on the screen.
import extra/term_ui as ui
import ./app { App, Notice }
import ./folder { KnownFile }
import ./sheets

const save_interval = 250ms

// `saved_revision` is the revision of the plan that needs no saving, if there is one.
pub type Saver { known: KnownFile, saved_revision: Size? }

pub fn Saver.new(take known: KnownFile, is_sample: Bool) -> Saver {
  Saver { known, saved_revision: if is_sample { none } else { 0 } }
}

// This is part of the view. After a failure the work goes on, and the save is tried again.
pub fn Saver.attend(edit self, path: Path, edit state: App) {
  if ui.is_pressed(:char('w'), help: "sheets") { save_sheets(path, edit state) }
  if @saved_revision != state.revision and ui.every("save", save_interval) {
    state.save_problem = none
    @save_changes(path, state) catch problem { state.save_problem = problem.message }
  }
}

pub fn Saver.save_changes(edit self, path: Path, state: App) {
  // A revision counts as saved only once its plan has been.
  claim @saved_revision == if succeeds { some(state.revision) } else { old @saved_revision }
  claim if succeeds and old @saved_revision != state.revision {
    last folder.save_plan(_, _, saved) returned _ and saved == state.board.plan
  }

  if @saved_revision == state.revision { return }
  folder.save_plan(path, edit @known, state.board.plan)
  @saved_revision = state.revision
}

fn save_sheets(path: Path, edit state: App) {
  // The sheets count as saved only once those of the plan on the screen have been.
  claim if state.sheets_revision is some(revision) {
    revision == state.revision
      and last folder.save_sheets(_, text) returned _
      and text == sheets.render(state.board)
  }

  state.sheets_revision = none
  folder.save_sheets(path, sheets.render(state.board)) catch problem {
    state.notice = Notice { text: "The sheets weren't saved: {problem.message}", is_warning: true }
    return
  }

  state.sheets_revision = state.revision
  state.notice = Notice { text: "Saved the sheets as team-sheets.txt, in the plan's folder." }
}
