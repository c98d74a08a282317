// The boxes that open over the lanes.
import extra/term_ui as ui
import extra/tui { Run, Style }
import ./app { App }
import ./choices
import ./effect { Effect, Shift }
import ./forms { Form }
import ./menus { Menu }

const max_columns = 80
const width = ui.Length.fixed(max_columns)

const max_list_rows = 12
const max_pair_rows = 5

// `columns` and `rows` are the window's.
pub fn show(edit state: App, columns: Size, rows: Size) {
  match copy state.dialog else return {
    :menu(offered) => menu(edit state, offered, columns, rows)
    :form(typed) => form(edit state, typed)
    :help => help(edit state)
  }
}

fn menu(edit state: App, offered: Menu, columns: Size, rows: Size) {
  ui.dialog("menu", offered.title, width: width, () => {
    if offered.effects.is_empty() {
      ui.text(offered.if_empty)
    } else {
      // The chosen item gets its rows first. The border, the separator and the keys take four more.
      item_rows = item_height(state, offered.effects[state.choice], columns)
      spare_rows = rows - item_rows - 4
      state.choice = ui.list(
        "changes",
        offered.effects.size,
        state.choice,
        height: if spare_rows > max_pair_rows {
          :at_most(max(item_rows, max_list_rows))
        } else {
          :fixed(item_rows)
        },
        index => menu_item(state, offered.effects[index], index == state.choice),
      )
      chosen = offered.effects[state.choice]
      if spare_rows > 0 { pairs(state, chosen, min(spare_rows, max_pair_rows)) }
      if ui.is_pressed(:enter, help: "do it") { state.apply(chosen) }
    }

    close_on_escape(edit state)
  })
}

fn pairs(state: App, chosen: Effect, rows: Size) {
  ui.separator()
  ui.column(height: :fixed(rows), () => {
    for (shift, line) in choices.pairs(state.board.plan, chosen) {
      ui.text(line, style: shift_style(shift))
    }
  })
}

// What an item has above its one row of counts.
fn paragraphs(state: App, outcome: Effect, is_selected: Bool) -> List<Run> {
  description = choices.describe(state.board.plan, outcome.change)
  warnings = choices.warnings(state.board.plan, outcome.change)
    .map(warning => Run { text: "  {warning}", style: Style { color: :red, bold: true } })
  [Run { text: description, style: Style { reverse: is_selected } }] + warnings
}

fn item_height(state: App, outcome: Effect, window_columns: Size) -> Size {
  // The border, its padding and the scrollbar take five columns.
  columns = max(min(window_columns, max_columns) - 5, 1)
  paragraphs(state, outcome, true).sum(paragraph => tui.wrap([paragraph], columns).size) + 1
}

fn menu_item(state: App, outcome: Effect, is_selected: Bool) {
  for paragraph in paragraphs(state, outcome, is_selected) {
    ui.text(paragraph.text, style: paragraph.style)
  }

  var runs = choices.counts(outcome)
    .map(((shift, phrase)) => Run { text: "  {phrase}", style: shift_style(shift) })
  if runs.is_empty() {
    runs.push(Run { text: "  no pair is better or worse off", style: Style { dim: true } })
  }

  ui.styled_text(runs, wraps: false)
}

table shift_style(shift: Shift) -> Style {
  :lost                  => Style { color: :red, bold: true }
  :covered               => Style { color: :green, bold: true }
  :riskier or :relayed   => Style { color: :yellow }
  :safer or :made_direct => Style { color: :green }
}

fn form(edit state: App, typed: Form) {
  ui.dialog("form", typed.title, width: width, () => {
    var draft = copy typed, is_finished = false
    for index in 0..draft.fields.size {
      field = typed.fields[index]
      ui.row(() => {
        ui.label(field.label, style: Style { bold: ui.has_focus(field.label) }, width: :fixed(19))
        if ui.text_input(
          field.label,
          edit draft.fields[index].value,
          placeholder: "as in {field.example}",
        ) {
          if typed.fields.get(index + 1) is some(next) {
            ui.focus(next.label)
          } else {
            is_finished = true
          }
        }
      })
    }

    if is_finished {
      state.submit(draft)
    } else if draft != typed {
      state.update_form(Form { ..draft, mistake: none })
    }

    if typed.mistake is some(mistake) {
      ui.text(mistake, style: Style { color: :red })
    } else {
      ui.text("Enter goes to the next field, and saves after the last.", style: Style { dim: true })
    }

    close_on_escape(edit state)
  })
}

const introduction = """
  Each lane is a booth, and shows how each language reaches its listeners.
  Below it are its interpreters, with the languages that they understand.
  A person is marked if some pair of languages would be lost without them.
  """

const keys: List<(Text, Text)> = [
  ("arrows", "choose a booth or a person, and a language of the speeches"),
  ("Tab, 1 to 9", "show another meeting"),
  ("Enter", "move or swap this person, or bring someone to this booth"),
  ("s", "suggest exchanges that would help this meeting"),
  ("a, n", "add an interpreter, or a new meeting"),
  ("c", "copy this meeting, with its team"),
  ("e", "edit this person, or on a booth, the meeting and its booths"),
  ("x, X", "remove this person, or the meeting"),
  ("!", "set how many listeners earn a !!"),
  ("h", "set the daily limit of hours. ▲ flags anyone who's over it"),
  ("u, r", "undo, or redo"),
  ("w", "save the team sheets"),
  ("q", "quit. The plan is saved as it changes"),
]

fn help(edit state: App) {
  ui.dialog("help", "Help", width: width, () => {
    ui.text(introduction)
    ui.separator()
    for (key, meaning) in keys {
      ui.styled_text([
        Run { text: key.pad_end(13), style: Style { bold: true } },
        Run { text: meaning },
      ])
    }

    close_on_escape(edit state)
  })
}

fn close_on_escape(edit state: App) {
  if ui.is_pressed(:escape, help: "close") { state.close_dialog() }
  ui.on_event(event => {
    is_escape = hides_escape(event)
    if is_escape { state.close_dialog() }
    is_escape
  })

  ui.key_help()
}

// Escape runs together with the keys behind it if they could begin a terminal's sequence, as O and
// [ do. A whole sequence of Escape, [ and a last letter is a real key, even if it's an unknown one.
fn hides_escape(event: tui.Event) -> Bool {
  match event {
    :key(:char('O' | '['), :alt) => true
    :unknown(['\x1b', '[', .., '@'..='~']) => false
    :unknown(['\x1b', ..]) => true
    else => false
  }
}
