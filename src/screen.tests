// Runs the view with no terminal, and reads back what it shows, for tests.
import extra/term_ui as ui
import extra/tui
import ./app { App }
import ./choices
import ./menus { Menu }
import ./plan { Plan }
import ./plan_file
import ./saving { SaveStatus }
import ./view

pub const up = "\x1b[A"
pub const down = "\x1b[B"
pub const right = "\x1b[C"
pub const left = "\x1b[D"
pub const end = "\x1b[F"
pub const escape = "\x1b"

pub data Screen { state: App, session: ui.Session, frame: tui.Frame }

pub fn Screen.new(opened: Plan = plan_file.sample(), size: (Int, Int) = (80, 24)) -> Screen {
  var screen = Screen {
    state: App(opened),
    session: ui.Session.new(size, view.options().theme),
    frame: tui.Frame.new(size),
  }

  screen.press("")
  screen
}

pub fn Screen.press(edit self, keys: Str) {
  @session.send_keys(keys, view.options().uses_alt)
  @frame = @session.render((edit provider) => with ui.View = edit provider {
    view.show(edit @state, SaveStatus {}, (edit _) => {})
  })
}

// Returns the first line that has this text, with single spaces between its words.
pub fn Screen.line(self, text: Str) -> Text {
  lines = @frame.text().lines().map(line => line.words().list().join(" "))
  lines.first_where(line => line.contains(text)) else panic("no {text} in\n{@frame.text()}")
}

// The same, for a name of one word that may begin a longer name, or end its line.
pub fn Screen.person_line(self, name: Str) -> Text {
  line = @frame.text().lines().first_where(line => line.words().has(name)) else panic("no {name}")
  line.words().list().join(" ")
}

pub fn Screen.shows(self, text: Str) -> Bool { @frame.text().contains(text) }

// Returns the lines below the lanes, which are between the rule and the list of keys.
pub fn Screen.details(self) -> List<Text> {
  lines = @frame.text().lines()
  rule = lines.find_where(line => line.contains("─ sheets ")) else panic("no rule")
  lines[rule + 1..lines.size - 1].filter(line => not line.is_blank()).map(line => copy line)
}

pub fn Screen.highlighted(self) -> Text { ui.highlighted_text(@frame) }

pub fn Screen.red_text(self) -> Text {
  @frame.runs()
    .flat_map(row => row.filter(run => run.style.color is :red).map(run => run.text))
    .join("")
}

// Moves the cursor down from the top of the lanes or of a menu, to the first row that has this
// text.
pub fn Screen.choose(edit self, text: Str) {
  @press("\x1b[H")
  for _ in 0..100 {
    if @highlighted().contains(text) { return }
    @press(down)
  }

  panic("no {text} to choose in\n{@frame.text()}")
}

// Returns what's drawn in this booth's lane, right under the heading of this language.
pub fn Screen.cell(self, booth: Str, language: Str) -> Text {
  lines = @frame.text().lines().map(line => "{line} ")
  heading = lines.first_where(line => line.starts_with("Speeches in")) else panic("no heading")
  lane = lines.first_where(line => line.starts_with("{booth} booth")) else panic("no {booth} lane")
  (before, some(_)) = heading.cut_text(" {language} ") else panic("no {language} in {heading}")
  var cell = ""
  for char in lane.char_list()[before.char_count() + 1..] {
    if char == '─' { break }
    cell.push_char(char)
  }

  cell
}

// Returns the whole message that the screen has, after "red: " if it's red, or "" if it has none.
pub fn Screen.message(self) -> Text {
  notice = @state.notice else return ""
  expect @frame.text().replace("\n", " ").contains(notice.text)
  if tui.display_width(notice.text) <= @frame.columns { expect @shows(notice.text) }
  is_red = @red_text().replace(" ", "").contains(notice.text.replace(" ", ""))
  expect is_red == notice.is_warning
  if is_red { "red: {notice.text}" } else { notice.text }
}

pub fn Screen.menu(self) -> Menu {
  some(:menu(menu)) = @state.dialog else panic("no menu is open in\n{@frame.text()}")
  menu.value
}

// Returns the first line of each choice in the open menu, even of those that are scrolled away.
pub fn Screen.offered(self) -> List<Text> {
  @menu().effects.map(outcome => choices.describe(@state.board.plan, outcome.change))
}

// Returns the words inside the open menu, without its border and scrollbars.
pub fn Screen.menu_text(self) -> Text {
  @frame.text()
    .lines()
    .filter_map(line => {
      (_, some(inside)) = line.cut_text("│") else return none
      inside.replace("┃", "│").cut_text("│").0.words().list().join(" ")
    })
    .join(" ")
}

// Returns the names in the shown meeting's off-duty list.
pub fn Screen.off_duty(self) -> List<Text> {
  @state.rows().filter_map(row => match row {
    :off_duty(id) => some(copy @state.board.plan.people[id].name)
    else => none
  })
}

// Returns this person's seats, such as "Plenary EN", in alphabetical order.
pub fn Screen.places(self, name: Str) -> List<Text> {
  person = @state.board.plan.people.first_where(one => one.name == name) else panic("no {name}")
  person.seats.map(seat => seat.place()).sorted()
}
