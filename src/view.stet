// What the screen shows, and what each key does.
import extra/term_ui as ui
import ./app { App }

pub fn show(edit app: App) {
  if app.plan.meetings.is_empty() { ui.label("There are no meetings yet.") }
  for meeting in app.plan.meetings { ui.label(meeting.name) }
  if ui.is_pressed(:char('q'), help: "quit") { ui.quit() }
  ui.key_help()
}
