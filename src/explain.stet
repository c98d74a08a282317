// Puts a route, a person's day or what depends on them into words.
import ./board { Board }
import ./coverage { Member, interprets }
import ./plan { Interpreter, Language, Plan }
import ./times

// Returns a heading, and then a line for each thing to know about this booth and spoken language.
pub fn link(board: Board, meeting_index: Size, lane: Size, column: Size) -> List<Text> {
  found = board.surveys[meeting_index]
  from = board.plan.meetings[meeting_index].spoken[column]
  booth = board.plan.meetings[meeting_index].booths[lane]
  to = booth.language
  heading = "{from}→{to}, for {listeners(booth.listeners)}:"
  (route, keys) = match found.lanes[lane][column] {
    :floor => return ["{heading} they listen to the speaker."]
    :gap => return ["{heading} not covered.", why_not_covered(found.team, from, to)]
    :covered(route, keys) => (route, keys)
  }

  var lines: List<Text> = [
    if route is :direct(_) { "{heading} direct." } else { "{heading} by relay." },
  ]
  if not keys.is_empty() {
    lines.push("Lost without {names(board, keys.map(at => found.team[at]))}.")
  }

  direct = working(found.team, from, to)
  if not direct.is_empty() { lines.push("Direct: {names(board, direct)}.") }
  for through in direct_booths(found.team, from) {
    takers = working(found.team, through, to)
    if through == to or takers.is_empty() { continue }
    givers = working(found.team, from, through)
    lines.push("Via {through}: {names(board, givers)}, and then {names(board, takers)}.")
  }

  lines
}

pub fn member(board: Board, meeting_index: Size, at: Size) -> List<Text> {
  found = board.surveys[meeting_index]
  lost = pairs_depending_on(board, meeting_index, at)
  [
    skills(board.plan.people[found.team[at].id]),
    if lost.is_empty() {
      "No pair would be lost without them."
    } else {
      "Without them, {listeners(found.dependents[at])} would lose a language: {lost.join(", ")}."
    },
  ]
}

pub fn skills(person: Interpreter) -> Text {
  speaks = "{person.name} speaks {person.speaks.join(", ")}"
  if person.understands.is_empty() { return "{speaks}." }
  "{speaks}, and understands {person.understands.join(", ")}."
}

// Gives a person's seats in time order, their hours, and whether those are too many.
pub fn day(plan: Plan, person: Interpreter) -> Text {
  var places = List<Text>()
  for meeting in plan.meetings
      .filter(one => person.is_in(one.name))
      .sorted_by(one => one.time?.start else 0) {
    seat = person.seat_in(meeting.name) else panic("they're in it")
    places.push(seat.place() + if meeting.time is some(time) { " at {time}" } else { " (no time)" })
  }

  hours = times.length_text(plan.minutes_in(person.seats))
  flag = if plan.is_over_limit(person) {
    ", OVER the daily limit of {plan.daily_limit}"
  } else {
    ""
  }

  "{if places.is_empty() { "No seat" } else { places.join(", then ") }}. {hours} hours{flag}."
}

pub fn pairs_depending_on(board: Board, meeting_index: Size, at: Size) -> List<Text> {
  var pairs = List<Text>()
  for lane, booth in board.plan.meetings[meeting_index].booths {
    for column, from in board.plan.meetings[meeting_index].spoken {
      if board.surveys[meeting_index].lanes[lane][column].depends_on(at) {
        pairs.push("{from}→{booth.language}")
      }
    }
  }

  pairs
}

pub fn listeners(count: Int) -> Text { count.with_noun("listener", "listeners") }

// The people in the booth `to` who understand `from`.
pub fn working(team: [Member], from: Str, to: Str) -> List<Member> {
  claim every one in result {
    team.has(one) and one.booth == to and one.understands.any(known => known == from)
  }

  claim every at, one in team {
    if interprets(team, at, from, to, none) { result.has(one) }
  }

  team.filter(each_one => each_one.booth == to and each_one.follows(from))
}

// The other booths that can take this language from the floor, and so could give a relay.
fn direct_booths(team: [Member], from: Str) -> List<Language> {
  var booths = List<Language>()
  for giver in team {
    if giver.booth != from and giver.follows(from) { _ = booths.push_unique(giver.booth) }
  }

  booths
}

fn why_not_covered(team: [Member], from: Str, to: Str) -> Text {
  if not team.any(each_one => each_one.booth == to) { return "The {to} booth is empty." }
  booths = direct_booths(team, from)
  if booths.is_empty() { return "No booth interprets from {from}." }
  "Nobody in the {to} booth understands {from}, or could take a relay from {booths.join(" or ")}."
}

pub fn names(board: Board, members: [Member]) -> Text {
  members.map(each_one => board.plan.people[each_one.id].name).join(" or ")
}
