// What the screen shows, and what each key does.
import extra/term_ui as ui
import extra/tui { Run, Style }
import ./app { App }
import ./dialogs
import ./explain
import ./lanes
import ./saving { SaveProblem, SaveStatus }

// The lanes draw their own cursor, since it's on one cell and not on a whole row.
const theme = ui.Theme { selection: Style {}, inactive_selection: Style {} }

// A terminal sends Alt and a key as Escape and that key, so with Alt a quick Escape would be lost.
pub fn options() -> ui.Options { ui.Options { theme, uses_alt: false } }

const notice_time = 6s

// The view uses no files, so it's told their status and given the way to save the sheets.
pub fn show(edit state: App, status: SaveStatus, save_sheets: fn(edit App)) {
  ui.with_size((columns, rows) => {
    draw(edit state, status, columns)
    cursor_keys(edit state)
    editing_keys(edit state)
    if ui.is_pressed(:char('?'), help: "help") { state.open_help() }
    if ui.is_pressed(:char('q'), help: "quit") { ui.quit() }
    if ui.is_pressed(:char('w'), help: "sheets") { save_sheets(edit state) }
    dialogs.show(edit state, columns, rows)
  })
}

fn draw(edit state: App, status: SaveStatus, columns: Size) {
  if state.board.plan.meetings.is_empty() {
    ui.label("There are no meetings yet. Press n to add one, or a to add an interpreter.")
  } else {
    ui.styled_text(lanes.tabs(state, columns), wraps: false)
  }

  lanes.show(edit state)
  if status.problem is some(problem) {
    ui.text(not_saved(problem), style: Style { color: :red, bold: true })
  }

  notice_or_legend(edit state, columns)
  sheets_rule(status.are_sheets_saved)
  show_details(state)
  if state.dialog is none { ui.key_help() } else { ui.label("") }
}

fn not_saved(problem: SaveProblem) -> Text {
  "Not saved: {problem.reason}" + match problem.second_file {
    some(name) => ". Kept in {name}"
    none => ".\nA second file couldn't be written either, so the plan is in neither file."
  }
}

// The line above the details also says whether the team sheets are behind the plan.
fn sheets_rule(are_saved: Bool) {
  words = if are_saved { "sheets saved" } else { "sheets not saved" }
  ui.canvas(height: :fixed(1), (edit frame) => {
    frame.put(0, 0, "─".repeat(frame.columns), Style { dim: true })
    frame.put(frame.columns - words.size - 4, 0, " {words} ", Style { dim: true })
  })
}

fn notice_or_legend(edit state: App, columns: Size) {
  notice = copy state.notice
    else return ui.styled_text(lanes.legend(state.board.plan.many_listeners), wraps: false)
  style = Style { color: if notice.is_warning { :red } else { :green } }

  // With a fixed height, it gets its rows in a short window before the lines below it do.
  height = tui.wrap([Run { text: notice.text }], columns).size
  ui.column(height: :fixed(height), () => ui.text(notice.text, style: style))

  // The timer is named after the notice and the revision, so that a new one gets its full time.
  if ui.after("notice {state.revision} {notice.text}", notice_time) { state.notice = none }
}

// A person's day takes the last of the four lines, and more if it needs them to list every seat.
fn show_details(state: App) {
  plan = state.board.plan
  chosen: Size? = if plan.has_times() { state.person_in(state.selected_row()) } else { none }
  ui.column(height: :fixed(if chosen is none { 4 } else { 3 }), () => {
    for index, line in details(state) { ui.text(line, style: Style { bold: index == 0 }) }
  })

  if chosen is some(id) { ui.text(explain.day(plan, plan.people[id])) }
}

// Says more about whatever the cursor is on.
fn details(state: App) -> List<Text> {
  match state.selected_row() {
    :booth(_) if state.board.plan.meetings[state.meeting_index].spoken.is_empty() => [
      "No speeches are planned.",
    ]
    :booth(lane) => explain.link(state.board, state.meeting_index, lane, state.column)
    :member(_, at) => explain.member(state.board, state.meeting_index, at)
    :off_duty_heading if state.board.plan.has_times() => [
      "These interpreters have no seat in this meeting, or in one that clashes.",
    ]
    :off_duty(id) if state.board.plan.has_times() => [
      explain.skills(state.board.plan.people[id]),
      "They're off duty for this meeting.",
    ]
    :off_duty_heading => ["These interpreters aren't in any meeting."]
    :off_duty(id) => [explain.skills(state.board.plan.people[id]), "They aren't in any meeting."]
  }
}

// The list of lanes takes Up, Down and the like by itself.
fn cursor_keys(edit state: App) {
  if ui.is_pressed(:left) { state.select_column(state.column - 1) }
  if ui.is_pressed(:right) { state.select_column(state.column + 1) }
  if ui.is_pressed(:tab, help: "meeting") { state.step_meeting(1) }
  if ui.is_pressed(:tab, mods: :shift) { state.step_meeting(-1) }
  for index, digit in "123456789".char_list() {
    if ui.is_pressed(:char(digit)) { state.show_meeting(index) }
  }
}

fn editing_keys(edit state: App) {
  if ui.is_pressed(:enter, help: "move") { state.offer_moves() }
  if ui.is_pressed(:char('s'), help: "suggest") { state.offer_suggestions() }
  if ui.is_pressed(:char('e'), help: "edit") { state.edit_selected() }
  if ui.is_pressed(:char('a')) { state.add_person() }
  if ui.is_pressed(:char('n')) { state.open_form(:new_meeting) }
  if ui.is_pressed(:char('c')) { state.copy_meeting() }
  if ui.is_pressed(:char('x')) { state.remove_person() }
  if ui.is_pressed(:char('X')) { state.remove_meeting() }
  if ui.is_pressed(:char('!')) { state.open_form(:many_listeners) }
  if ui.is_pressed(:char('h')) { state.open_form(:daily_limit) }
  if ui.is_pressed(:char('u'), help: "undo") { state.undo() }
  if ui.is_pressed(:char('r')) { state.redo() }
}
