// The changes that the coordinator can pick from for one person or one booth, and their wording.
import ./board { Board }
import ./effect { Effect, Shift }
import ./plan { Change, Plan, Seat }
import ./times

// Returns the booths that this person could go to, in the plan's order, and then the colleagues
// that they could swap with, the best first. `here` is their seat in the meeting that's shown. If
// they have one, it's the seat to swap, and if not, they're offered any swap that gives them one.
pub fn for_person(board: Board, id: Size, here: Seat?) -> List<Effect> {
  person = board.plan.people[id]
  var moves = List<Effect>(), swaps = List<Effect>()
  for meeting in board.plan.meetings {
    for booth in meeting.booths {
      seat = Seat { meeting: meeting.name, booth: booth.language }
      if person.could_move_to(seat) { moves.push(Effect(board, :move(id, seat))) }
    }
  }

  if here is some(seat) { moves.push(Effect(board, :leave(id, seat.meeting))) }
  offers = board.plan.offers()
  for own in offers.filter(offer => offer.id == id and (here is none or offer.seat == here)) {
    for other in offers {
      if here is none and other.seat is none { continue }
      if board.plan.could_swap(own, other) { swaps.push(Effect(board, :swap(own, other))) }
    }
  }

  swaps.sort_by(swap => swap.cost)
  moves + swaps
}

// Returns the people who could come to this booth, the best first.
pub fn for_booth(board: Board, seat: Seat) -> List<Effect> {
  var moves = List<Effect>()
  for id, person in board.plan.people {
    if person.could_move_to(seat) { moves.push(Effect(board, :move(id, seat))) }
  }

  moves.sort_by(move => move.cost)
  moves
}

// Names each seat that's given up. `plan` is as it was before the change.
pub fn describe(plan: Plan, change: Change) -> Text {
  match change {
    :move(id, seat)
      if given_up(plan, change, id).is_empty() and not plan.people[id].seats.is_empty() =>
        "Bring {plan.people[id].name} to {seat.place()}, giving up no seat"
    :move(id, seat) => "Move {with_places(plan, change, id)} to {seat.place()}"
    :leave(id, _) => "Take {with_places(plan, change, id)} off duty"
    :swap(a, b) => "Swap {with_places(plan, change, a.id)} and {with_places(plan, change, b.id)}"
  }
}

fn with_places(plan: Plan, change: Change, id: Size) -> Text {
  places = given_up(plan, change, id).map(seat => seat.place())
  "{plan.people[id].name} ({if places.is_empty() { "off duty" } else { places.join(" and ") }})"
}

fn given_up(plan: Plan, change: Change, id: Size) -> List<Seat> {
  kept = plan.seats_after(change, id)
  plan.people[id].seats.filter(seat => not kept.has(seat))
}

// Returns a line for each person whom the change would put over the daily limit, or further over.
// The verb is "is" once the change has been made.
pub fn warnings(plan: Plan, change: Change, verb: Str = "would be") -> List<Text> {
  effect.overworked(plan, change).map(id => {
    hours = times.length_text(plan.minutes_in(plan.seats_after(change, id)))
    "{plan.people[id].name} {verb} over the daily limit, with {hours} hours"
  })
}

// Returns a phrase for each thing that happens, as in "2 pairs covered" and then "3 safer".
pub fn counts(outcome: Effect) -> List<(Shift, Text)> {
  var phrases = List<(Shift, Text)>()
  for shift in Shift.all {
    count = outcome.shifts.count(pair => pair.shift == shift)
    amount = if phrases.is_empty() { count.with_noun("pair", "pairs") } else { "{count}" }
    if count > 0 { phrases.push((shift, "{amount} {shift.label}")) }
  }

  phrases
}

// Returns a line for each thing that happens in each meeting, with any losses first.
pub fn pairs(plan: Plan, outcome: Effect) -> List<(Shift, Text)> {
  var lines = List<(Shift, Text)>()
  for shift in Shift.all {
    for index, meeting in plan.meetings {
      names = outcome.shifts
        .filter(pair => pair.shift == shift and pair.meeting_index == index)
        .map(pair => "{meeting.spoken[pair.column]}→{meeting.booths[pair.lane].language}")
      if not names.is_empty() {
        lines.push((shift, "{meeting.name}, {shift.label}: {names.join(", ")}"))
      }
    }
  }

  lines
}
