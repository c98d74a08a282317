// The team sheets: a page of plain text for each meeting, to hand out to its booths.
import ./board { Board }
import ./explain
import ./plan { Plan }

pub fn render(shown: Board) -> Text {
  var lines = List<Text>()
  for meeting in 0..shown.plan.meetings.size { lines.append(meeting_sheet(shown, meeting)) }

  if shown.plan.has_times() { lines.append(day_sheet(shown.plan)) }
  lines.append(heading("Off duty"))
  off_duty = shown.plan.people.filter(person => person.seats.is_empty())
  if off_duty.is_empty() { lines.push("Nobody.") }
  for person in off_duty { lines.push(explain.skills(person)) }

  lines.push("")
  lines.push("!  marks someone whose absence would leave a pair of languages uncovered.")
  lines.push(
    "!! means that {shown.plan.many_listeners.with_commas()} or more listeners depend on them."
  )
  lines.join("\n") + "\n"
}

fn heading(title: Str) -> List<Text> { [title, "=".repeat(title.char_count())] }

fn day_sheet(whole: Plan) -> List<Text> {
  var lines = heading("Seats and hours")
  seated = whole.people.filter(person => not person.seats.is_empty())
  if seated.is_empty() { lines.push("Nobody has a seat.") }
  for person in seated { lines.push("{person.name}: {explain.day(whole, person)}") }
  lines.push("")
  lines
}

fn meeting_sheet(shown: Board, index: Size) -> List<Text> {
  meeting = shown.plan.meetings[index]
  var lines = heading(meeting.name)
  if shown.plan.has_times() {
    lines.push(if meeting.time is some(time) { "Time: {time}." } else { "No time is set." })
  }

  lines.push(
    if meeting.spoken.is_empty() {
      "No speeches are planned."
    } else {
      "Speeches in {meeting.spoken.join(", ")}."
    }
  )
  gaps = shown.surveys[index].gap_count()
  if gaps > 0 {
    lines.push("NOT COVERED: {gaps.with_noun("pair", "pairs")} of languages.")
  }

  for lane, booth in meeting.booths {
    lines.push("")
    lines.push("{booth.language} booth, for {explain.listeners(booth.listeners)}")
    lines.append(team_lines(shown, index, booth.language))
    for column, from in meeting.spoken {
      lines.push("  From {from}: {instruction(shown, index, lane, column)}")
    }
  }

  lines.push("")
  lines
}

fn team_lines(shown: Board, meeting_index: Size, booth: Str) -> List<Text> {
  found = shown.surveys[meeting_index]
  var lines = List<Text>()
  for at, member in found.team {
    if member.booth != booth { continue }
    dependents = found.dependents[at]
    mark = shown.member_mark(meeting_index, at)
    person = shown.plan.people[member.id]
    flag = if shown.plan.is_over_limit(person) { " OVER the daily limit." } else { "" }
    lines.push("  {mark.sign.pad_start(2)} {explain.skills(person)}{flag}")
    if dependents > 0 {
      pairs = explain.pairs_depending_on(shown, meeting_index, at).join(", ")
      lines.push("       Needed by {explain.listeners(dependents)}, for {pairs}.")
    }
  }

  if lines.is_empty() { lines.push("     Nobody is in this booth.") }
  lines
}

// What the booth should listen to when a speech is in this language, and who can interpret it.
fn instruction(shown: Board, meeting_index: Size, lane: Size, column: Size) -> Text {
  found = shown.surveys[meeting_index]
  from = shown.plan.meetings[meeting_index].spoken[column]
  to = shown.plan.meetings[meeting_index].booths[lane].language
  match found.lanes[lane][column] {
    :floor => "nothing to interpret"
    :gap => "NOT COVERED"
    :covered(:direct(_), _) =>
      "direct ({explain.names(shown, explain.working(found.team, from, to))})"
    :covered(:relay(giver, _), _) => {
      through = found.team[giver].booth
      takers = explain.names(shown, explain.working(found.team, through, to))
      givers = explain.names(shown, explain.working(found.team, from, through))
      "relay ({takers}), listening to the {through} booth ({givers})"
    }
  }
}
