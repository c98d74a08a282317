// Keeps the folder up to date with what's on the screen.
import extra/term_ui as ui
import ./app { App }
import ./folder { KnownFile, Problem, SecondFile }
import ./messages { Notice }
import ./sheets

const retry_interval = 250ms

// How often the saved files are read again, since another program may replace or remove them.
const check_interval = 1s

// plan.json, the second file that takes the plan when that can't, and team-sheets.txt.
type File = plan | second | sheets

// Why plan.json couldn't be saved, and the second file that took the plan instead, if any did.
pub data SaveProblem { reason: Text, second_file: Text? }

// What the screen says about the files.
pub data SaveStatus { problem: SaveProblem? = none, are_sheets_saved: Bool = false }

pub type Saver {
  // The revision of the plan that each file is known to have. It's up to date if that's the app's.
  revisions: Map<File, Size>,
  // These are for noticing another program's changes.
  known_plan: KnownFile,
  second: SecondFile? = none,
  // This is set for as long as the plan on the screen can't be saved as plan.json.
  problem: SaveProblem? = none,
}

// `state` has the plan that was just opened. That needs no saving, unless it's the sample.
pub fn Saver.new(path: Path, state: App, take known_plan: KnownFile, is_sample: Bool) -> Saver {
  var saver = Saver { revisions: Map(), known_plan }
  if not is_sample { saver.revisions[:plan] = state.revision }
  if saver.is_untouched(:sheets, path, state) { saver.revisions[:sheets] = state.revision }
  saver
}

pub fn Saver.status(self, state: App) -> SaveStatus {
  SaveStatus { problem: @problem, are_sheets_saved: @is_up_to_date(:sheets, state) }
}

// Runs with the view, on its timers. After a failure the work goes on, and the save is tried again.
pub fn Saver.attend(edit self, path: Path, state: App) {
  // A timer with no delay fires before the next key and the next frame, so a change is saved before
  // it's shown. Any later, and slow keys could hold the save up until the program is stopped.
  is_save_due = not @is_up_to_date(:plan, state)
    and (ui.after("save {state.revision}", 0s) or ui.every("retry", retry_interval))
  is_check_due = ui.every("check", check_interval)
  if is_save_due or is_check_due { @problem = @keep(path, state) }
  if is_check_due { @check(:sheets, path, state) }
}

// Saves the plan as plan.json, or else in a second file.
pub fn Saver.keep(edit self, path: Path, state: App) -> SaveProblem? {
  // The coordinator is never told that the plan is in a file that it hasn't reached.
  claim (result is none) == (@revisions.get(:plan) == state.revision)
  claim if result is some(problem) {
    (problem.second_file is not none) == (@revisions.get(:second) == state.revision)
  }

  @ensure_saved(:plan, path, state) catch problem {
    @ensure_saved(:second, path, state) catch _ {
      return SaveProblem { reason: problem.message, second_file: none }
    }

    return SaveProblem { reason: problem.message, second_file: @second?.name }
  }

  none
}

// Writes the sheets even if they're up to date, and says how that went.
pub fn Saver.save_sheets(edit self, path: Path, edit state: App) {
  // The sheets count as saved only once those of the plan on the screen have been.
  claim if @revisions.get(:sheets) is some(revision) {
    revision == state.revision
      and last folder.save_sheets(_, text) returned _
      and text == sheets.render(state.board)
  }

  claim @changes_only(:sheets, old self)

  @save(:sheets, path, state) catch problem {
    state.notice = Notice { text: "The sheets weren't saved: {problem.message}", is_warning: true }
    return
  }

  state.notice = Notice { text: "Saved the sheets as team-sheets.txt, in the plan's folder." }
}

fn Saver.ensure_saved(edit self, file: File, path: Path, state: App) {
  spec was_up_to_date = (old @revisions).get(file) == state.revision

  // A revision counts as saved only once its plan has been, and while the file is found untouched.
  claim @revisions.get(file) == if succeeds { some(state.revision) } else { none }
  claim @changes_only(file, old self)
  claim if succeeds and file is :plan {
    was_up_to_date and last folder.is_plan_untouched(_, _) returned true
      or last folder.save_plan(_, _, saved) returned _ and saved == state.board.plan
  }

  claim if succeeds and file is :second {
    was_up_to_date and last folder.is_second_untouched(_, _) returned true
      or last folder.save_second(_, _, saved) returned _ and saved == state.board.plan
  }

  @check(file, path, state)
  if not @is_up_to_date(file, state) { @save(file, path, state) }
}

// Saving one file never makes another count as saved, or as not saved.
spec fn Saver.changes_only(self, file: File, before: Saver) -> Bool {
  every other: File {
    other == file or @revisions.get(other) == before.revisions.get(other)
  }
}

fn Saver.is_up_to_date(self, file: File, state: App) -> Bool {
  @revisions.get(file) == state.revision
}

// A file stops being up to date if another program has changed or removed it.
fn Saver.check(edit self, file: File, path: Path, state: App) {
  if @is_up_to_date(file, state) and not @is_untouched(file, path, state) {
    _ = @revisions.swap_remove(file)
  }
}

fn Saver.is_untouched(self, file: File, path: Path, state: App) -> Bool {
  match file {
    :plan => folder.is_plan_untouched(path, @known_plan)
    :second => @second is some(own) and folder.is_second_untouched(path, own)
    :sheets => folder.has_sheets(path, sheets.render(state.board))
  }
}

// A save that fails may have gone through all the same, so the file's revision is then unknown.
fn Saver.save(edit self, file: File, path: Path, state: App) {
  _ = @revisions.swap_remove(file)
  match file {
    :plan => folder.save_plan(path, edit @known_plan, state.board.plan)
    :second => folder.save_second(path, edit @second, state.board.plan) catch e {
      fail Problem { message: "{e}" }
    }
    :sheets => folder.save_sheets(path, sheets.render(state.board))
  }

  @revisions[file] = state.revision
}
