// The team sheets: a page of plain text for each meeting, to hand out to its booths.
import ./board { Board }
import ./explain
import ./plan { Plan }

pub fn render(board: Board) -> Text {
  var lines = List<Text>()
  for meeting in 0..board.plan.meetings.size { lines.append(meeting_sheet(board, meeting)) }

  if board.plan.has_times() { lines.append(day_sheet(board.plan)) }
  lines.append(heading("Off duty"))
  off_duty = board.plan.people.filter(person => person.seats.is_empty())
  if off_duty.is_empty() { lines.push("Nobody.") }
  for person in off_duty { lines.push(explain.skills(person)) }

  lines.push("")
  lines.push("!  marks someone whose absence would leave a pair of languages uncovered.")
  lines.push(
    "!! means that {board.plan.many_listeners.with_commas()} or more listeners depend on them."
  )
  lines.join("\n") + "\n"
}

fn heading(title: Str) -> List<Text> { [title, "=".repeat(title.char_count())] }

fn day_sheet(plan: Plan) -> List<Text> {
  var lines = heading("Seats and hours")
  seated = plan.people.filter(person => not person.seats.is_empty())
  if seated.is_empty() { lines.push("Nobody has a seat.") }
  for person in seated { lines.push("{person.name}: {explain.day(plan, person)}") }
  lines.push("")
  lines
}

fn meeting_sheet(board: Board, index: Size) -> List<Text> {
  meeting = board.plan.meetings[index]
  var lines = heading(meeting.name)
  if board.plan.has_times() {
    lines.push(if meeting.time is some(time) { "Time: {time}." } else { "No time is set." })
  }

  lines.push(
    if meeting.spoken.is_empty() {
      "No speeches are planned."
    } else {
      "Speeches in {meeting.spoken.join(", ")}."
    }
  )
  gaps = board.surveys[index].gap_count()
  if gaps > 0 {
    lines.push("NOT COVERED: {gaps.with_noun("pair", "pairs")} of languages.")
  }

  for lane, booth in meeting.booths {
    lines.push("")
    lines.push("{booth.language} booth, for {explain.listeners(booth.listeners)}")
    lines.append(team_lines(board, index, booth.language))
    for column, from in meeting.spoken {
      lines.push("  From {from}: {instruction(board, index, lane, column)}")
    }
  }

  lines.push("")
  lines
}

fn team_lines(board: Board, meeting_index: Size, booth: Str) -> List<Text> {
  found = board.surveys[meeting_index]
  var lines = List<Text>()
  for at, member in found.team {
    if member.booth != booth { continue }
    dependents = found.dependents[at]
    mark = board.member_mark(meeting_index, at)
    person = board.plan.people[member.id]
    flag = if board.plan.is_over_limit(person) { " OVER the daily limit." } else { "" }
    lines.push("  {mark.sign.pad_start(2)} {explain.skills(person)}{flag}")
    if dependents > 0 {
      pairs = explain.pairs_depending_on(board, meeting_index, at).join(", ")
      lines.push("       Needed by {explain.listeners(dependents)}, for {pairs}.")
    }
  }

  if lines.is_empty() { lines.push("     Nobody is in this booth.") }
  lines
}

// What the booth should listen to when a speech is in this language, and who can interpret it.
fn instruction(board: Board, meeting_index: Size, lane: Size, column: Size) -> Text {
  found = board.surveys[meeting_index]
  from = board.plan.meetings[meeting_index].spoken[column]
  to = board.plan.meetings[meeting_index].booths[lane].language
  match found.lanes[lane][column] {
    :floor => "nothing to interpret"
    :gap => "NOT COVERED"
    :covered(:direct(_), _) =>
      "direct ({explain.names(board, explain.working(found.team, from, to))})"
    :covered(:relay(giver, _), _) => {
      through = found.team[giver].booth
      takers = explain.names(board, explain.working(found.team, through, to))
      givers = explain.names(board, explain.working(found.team, from, through))
      "relay ({takers}), listening to the {through} booth ({givers})"
    }
  }
}
