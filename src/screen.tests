// Runs the view with no terminal, for tests.
import extra/term_ui as ui
import extra/tui
import ./app { App }
import ./plan { Plan }
import ./plan_file
import ./view

pub const up = "\x1b[A"
pub const down = "\x1b[B"
pub const right = "\x1b[C"
pub const left = "\x1b[D"
pub const end = "\x1b[F"
pub const escape = "\x1b"

pub data Screen { state: App, session: ui.Session, frame: tui.Frame }

pub fn Screen.new(opened: Plan = plan_file.sample(), size: (Int, Int) = (80, 24)) -> Screen {
  var screen = Screen {
    state: App(opened),
    session: ui.Session.new(size, view.options().theme),
    frame: tui.Frame.new(size),
  }

  screen.press("")
  screen
}

pub fn Screen.press(edit self, keys: Str) {
  @session.send_keys(keys, view.options().uses_alt)
  @frame =
    @session.render((edit provider) => with ui.View = edit provider { view.show(edit @state) })
}

// Returns the first line that has this text, with single spaces between its words.
pub fn Screen.line(self, text: Str) -> Text {
  lines = @frame.text().lines().map(line => line.words().list().join(" "))
  lines.first_where(line => line.contains(text)) else panic("no {text} in\n{@frame.text()}")
}

// The same, for a name of one word that may begin a longer name, or end its line.
pub fn Screen.person_line(self, name: Str) -> Text {
  line = @frame.text().lines().first_where(line => line.words().has(name)) else panic("no {name}")
  line.words().list().join(" ")
}

pub fn Screen.shows(self, text: Str) -> Bool { @frame.text().contains(text) }

pub fn Screen.highlighted(self) -> Text { ui.highlighted_text(@frame) }

pub fn Screen.red_text(self) -> Text {
  @frame.runs()
    .flat_map(row => row.filter(run => run.style.color is :red).map(run => run.text))
    .join("")
}

// Moves the cursor down from the top of the lanes or of a menu, to the first row that has this
// text.
pub fn Screen.choose(edit self, text: Str) {
  @press("\x1b[H")
  for _ in 0..100 {
    if @highlighted().contains(text) { return }
    @press(down)
  }

  panic("no {text} to choose in\n{@frame.text()}")
}

// Returns what's drawn in this booth's lane, right under the heading of this language.
pub fn Screen.cell(self, booth: Str, language: Str) -> Text {
  lines = @frame.text().lines().map(line => "{line} ")
  heading = lines.first_where(line => line.starts_with("Speeches in")) else panic("no heading")
  lane = lines.first_where(line => line.starts_with("{booth} booth")) else panic("no {booth} lane")
  (before, some(_)) = heading.cut_text(" {language} ") else panic("no {language} in {heading}")
  var cell = ""
  for char in lane.char_list()[before.char_count() + 1..] {
    if char == '─' { break }
    cell.push_char(char)
  }

  cell
}
