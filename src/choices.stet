// The changes that the coordinator can pick from for one person or one booth, and their wording.
import ./board { Board }
import ./effect { Effect, Shift }
import ./plan { Change, Interpreter, Plan, Seat }

// Returns the booths that this person could go to, in the plan's order, and then the colleagues
// that they could swap with, the best first.
pub fn for_person(now: Board, id: Size) -> List<Effect> {
  person = now.plan.people[id]
  var moves = List<Effect>(), swaps = List<Effect>()
  for meeting in now.plan.meetings {
    for booth in meeting.booths {
      seat = Seat { meeting: meeting.name, booth: booth.language }
      if person.could_move_to(seat) { moves.push(Effect(now, :move(id, seat))) }
    }
  }

  if person.could_move_to(none) { moves.push(Effect(now, :move(id, none))) }
  for other_id, other in now.plan.people {
    if person.could_swap_with(other) { swaps.push(Effect(now, :swap(id, other_id))) }
  }

  swaps.sort_by(swap => swap.cost)
  moves + swaps
}

// Returns the people who could come to this booth, the best first.
pub fn for_booth(now: Board, seat: Seat) -> List<Effect> {
  var moves = List<Effect>()
  for id, person in now.plan.people {
    if person.could_move_to(seat) { moves.push(Effect(now, :move(id, seat))) }
  }

  moves.sort_by(move => move.cost)
  moves
}

// `now` is the plan before the change.
pub fn describe(now: Plan, change: Change) -> Text {
  match change {
    :move(id, some(seat)) => "Move {with_place(now.people[id])} to {seat.place()}"
    :move(id, none) => "Take {with_place(now.people[id])} off duty"
    :swap(a, b) => "Swap {with_place(now.people[a])} and {with_place(now.people[b])}"
  }
}

fn with_place(person: Interpreter) -> Text {
  places = person.seats.map(seat => seat.place())
  "{person.name} ({if places.is_empty() { "off duty" } else { places.join(" and ") }})"
}

// Returns a phrase for each thing that happens, as in "2 pairs covered" and then "3 safer".
pub fn counts(outcome: Effect) -> List<(Shift, Text)> {
  var phrases = List<(Shift, Text)>()
  for shift in Shift.all {
    count = outcome.shifts.count(pair => pair.shift == shift)
    amount = if phrases.is_empty() { count.with_noun("pair", "pairs") } else { "{count}" }
    if count > 0 { phrases.push((shift, "{amount} {shift.label}")) }
  }

  phrases
}

// Returns a line for each thing that happens in each meeting, with any losses first.
pub fn pairs(now: Plan, outcome: Effect) -> List<(Shift, Text)> {
  var lines = List<(Shift, Text)>()
  for shift in Shift.all {
    for index, meeting in now.meetings {
      names = outcome.shifts
        .filter(pair => pair.shift == shift and pair.meeting == index)
        .map(pair => "{meeting.spoken[pair.column]}→{meeting.booths[pair.lane].language}")
      if not names.is_empty() {
        lines.push((shift, "{meeting.name}, {shift.label}: {names.join(", ")}"))
      }
    }
  }

  lines
}
