// Draws the meeting that's shown: a lane for each booth, crossed by a column for each language of
// the speeches, with the booth's interpreters below it.
import extra/term_ui as ui
import extra/tui { Run, Style }
import ./app { App, Row }
import ./explain
import ./labels
import ./plan { Language, Plan }
import ./survey { Mark }

const plain = Style {}
const faint = Style { dim: true }
const direct_style = Style { color: :green }
const relay_style = Style { color: :cyan }
const gap_style = Style { color: :red, bold: true }
const over_style = Style { color: :red }

table mark_style(mark: Mark) -> Style {
  :spare        => plain
  :key          => Style { color: :yellow }
  :key_for_many => Style { color: :magenta, bold: true }
}

const mark_width = 3
const min_label_width = 21

// There's room at the end of a lane for "▶ 1,000 listeners" and a scrollbar.
const end_width = 18

// `languages` are the columns that fit on the screen, of which the first is column `first`.
// They start after `label_width`, which is the room for a booth's title or a person's name.
data Columns {
  label_width: Size = min_label_width,
  first: Size = 0,
  languages: List<Language> = [],
  width: Size = 0,
  has_more: Bool = false,
}

// `longest_name` is the width of the longest name in the rows.
fn visible_columns(state: App, screen_width: Size, longest_name: Size) -> Columns {
  wanted_width = min(mark_width + longest_name + 1, screen_width - end_width)
  meeting = state.meeting() else return Columns { label_width: max(wanted_width, min_label_width) }
  longest_title = meeting.booths.map(booth => booth_title(booth.language).size).max() else 0
  codes = meeting.spoken + meeting.booths.map(booth => booth.language)
  width = (codes.map(code => code.size).max() else 0) + "↳!! ".char_count() + 1

  // Long names get only the room that all of the languages leave.
  spare_width = screen_width - end_width - width * meeting.spoken.size
  label_width = max(min(wanted_width, spare_width), max(longest_title + 1, min_label_width))
  room = max((screen_width - label_width - end_width) / width, 1)
  count = min(room, meeting.spoken.size)

  // They scroll a screenful at a time.
  first = min(state.column / room * room, meeting.spoken.size - count)
  languages = copy meeting.spoken[first..first + count]
  Columns { label_width, first, languages, width, has_more: first + count < meeting.spoken.size }
}

fn booth_title(language: Str) -> Text { "{language} booth" }

pub fn show(edit state: App) {
  ui.with_size((screen_width, _) => {
    rows = state.rows()
    ids = rows.filter_map(row => state.person_in(row)).sorted()
    full_names = ids.map(id => state.board.plan.people[id].name)
    longest_name = full_names.map(name => tui.display_width(name)).max() else 0
    columns = visible_columns(state, screen_width, longest_name)

    // A window that's too narrow for the labels ends each line with an ellipsis and a scrollbar.
    name_width = max(min(columns.label_width - 1, screen_width - 2) - mark_width, 0)
    var shown_names = Map<Size, Text>()
    for at, label in labels.fit(full_names, name_width) { shown_names[ids[at]] = label }
    ui.styled_text(heading(columns), wraps: false)
    selected = ui.list("lanes", rows.size, state.row, index => {
      runs = line(state, rows[index], rows[state.row], columns, shown_names)
      ui.styled_text(runs, wraps: false)
    })

    if selected != state.row { state.select_row(selected) }
  })
}

// The meetings' names, each with its gaps and its strongest mark. The shown one has its time too.
pub fn tabs(state: App, screen_width: Size) -> List<Run> {
  // If the tabs go on past the edge, the line ends in " …".
  usable_width = screen_width - 2
  var runs = List<Run>()
  for index, meeting in state.board.plan.meetings {
    found = state.board.surveys[index]
    is_shown = index == state.meeting_index
    style = Style { reverse: is_shown, bold: is_shown }
    var marks = List<Run>()
    if found.gap_count() > 0 { marks.push(run(" ✗{found.gap_count()}", gap_style)) }
    mark = state.board.meeting_mark(index)
    if mark is not :spare { marks.push(run(" {mark.sign}", mark_style(mark))) }

    // A long name is cut to leave room for an ellipsis before it, and its time and marks after.
    ending = if is_shown and meeting.time is some(time) { " {time} " } else { " " }
    room = max(usable_width - tui.row_width(marks) - ending.size - 1, 0)
    tab = [run(tui.truncate(" {index + 1} {meeting.name}", room) + ending, style)] + marks

    // The earlier meetings give way if they'd push this one off the screen.
    if is_shown and index > 0 and tui.row_width(runs) + tui.row_width(tab) > usable_width {
      runs = [run("…", faint)]
    }

    runs.append(tab)
    runs.push(run("  "))
  }

  runs
}

pub fn legend(many_listeners: Int) -> List<Run> {
  [
    run("●", direct_style),
    run(" direct  ", faint),
    run("↳EN", relay_style),
    run(" relay via EN  ", faint),
    run("✗", gap_style),
    run(" gap  ", faint),
    run("!", mark_style(:key)),
    run(" on one person  ", faint),
    run("!!", mark_style(:key_for_many)),
    run(" for {many_listeners.with_commas()}+ listeners", faint),
  ]
}

fn run(text: Str, style: Style = plain) -> Run { Run { text, style } }

// Returns the runs, followed by enough of `filler` to make them this wide.
fn filled(take runs: List<Run>, width: Size, filler: Str) -> List<Run> {
  runs.push(run(filler.repeat(max(width - tui.row_width(runs), 0)), faint))
  runs
}

fn heading(columns: Columns) -> List<Run> {
  if columns.languages.is_empty() { return [] }
  var runs = filled([run("Speeches in", faint)], columns.label_width - 2, " ")
  runs.push(run(if columns.first > 0 { "‹ " } else { "  " }))
  for language in columns.languages {
    runs.push(run(language.pad_end(columns.width), Style { bold: true }))
  }

  if columns.has_more { runs.push(run("›")) }
  runs
}

// `shown_names` has the label of each person in the rows, by their position in the plan.
fn line(
  state: App,
  row: Row,
  cursor: Row,
  columns: Columns,
  shown_names: Map<Size, Text>,
) -> List<Run> {
  is_selected = row == cursor
  match row {
    :booth(index) => booth_line(state, index, cursor, columns)
    :member(_, at) => {
      found = state.board.surveys[state.meeting_index]
      dependents = found.dependents[at]
      mark = state.board.member_mark(state.meeting_index, at)
      id = found.team[at].id
      name = run(shown_names[id], Style { reverse: is_selected })
      var runs = person_line(state.board.plan, id, mark, name, columns)
      if dependents > 0 {
        runs.push(run("  {dependents.with_commas()} depend", mark_style(mark)))
      }

      runs
    }
    :off_duty_heading => [run("Off duty", Style { bold: true, reverse: is_selected })]
    :off_duty(id) => {
      person = state.board.plan.people[id]
      person_line(
        state.board.plan,
        id,
        :spare,
        run(shown_names[id], Style { reverse: is_selected }),
        columns,
      ) + [run("  speaks {person.speaks.join(" ")}", faint)]
    }
  }
}

fn booth_line(state: App, index: Size, cursor: Row, columns: Columns) -> List<Run> {
  booth = state.board.plan.meetings[state.meeting_index].booths[index]
  links = state.board.surveys[state.meeting_index].lanes[index]
  is_selected = cursor == :booth(index)
  title = run(booth_title(booth.language), Style { bold: true, reverse: is_selected })
  var runs = filled([title, run(" ")], columns.label_width, "─")
  for column in columns.first..columns.first + columns.languages.size {
    var cell = link_cell(state, index, column)

    // With the cursor on a person, the pairs that would be lost without them light up.
    if is_selected and column == state.column
        or cursor is :member(_, at) and links[column].depends_on(at) {
      for edit piece in cell { piece.style.reverse = true }
    }

    runs.append(filled(cell, columns.width, "─"))
  }

  runs.push(run("▶ ", faint))
  runs.push(run(explain.listeners(booth.listeners)))
  runs
}

fn link_cell(state: App, lane: Size, column: Size) -> List<Run> {
  found = state.board.surveys[state.meeting_index]
  symbol = match found.lanes[lane][column] {
    :floor => run("·", faint)
    :gap => run("✗", gap_style)
    :covered(:direct(_), _) => run("●", direct_style)
    :covered(:relay(giver, _), _) => run("↳{found.team[giver].booth}", relay_style)
  }

  mark = state.board.pair_mark(state.meeting_index, lane, column)
  [symbol, run(mark.sign, mark_style(mark))]
}

// A person's mark and name, and then the languages of the speeches that they understand. Someone
// who is over the daily limit is flagged at both ends, since a narrow window cuts off the words.
fn person_line(plan: Plan, id: Size, mark: Mark, name: Run, columns: Columns) -> List<Run> {
  person = plan.people[id]
  is_over = plan.is_over_limit(person)
  signs: List<Run> = if is_over {
    [run("▲", over_style), run(mark.sign.pad_end(mark_width - 1), mark_style(mark))]
  } else {
    [run("{mark.sign.pad_start(mark_width - 1)} ", mark_style(mark))]
  }

  var runs = filled(signs + [name], columns.label_width, " ")
  for language in columns.languages {
    is_known = person.speaks.has(language) or person.understands.has(language)
    runs.push(
      run((if is_known { language.lower_ascii() } else { "" }).pad_end(columns.width), faint)
    )
  }

  if is_over { runs.push(run("▲ over", over_style)) }
  runs
}
