// Finds the moves and swaps that would most help one meeting.
import ./board { Board }
import ./effect { Cost, Effect, keeps_coverage, overworked, overworks }
import ./plan { Change, Meeting, Offer, Plan, Seat }
import ./tally { Tally }

const max_suggestions = 10

// Returns the best changes first.
pub fn exchanges(board: Board, meeting: Meeting) -> List<Effect> {
  // Whatever the quick prices said, the survey has the last word.
  claim every suggestion in result {
    suggestion.change.is_within(board.plan.people) and keeps_coverage(board.plan, suggestion.change)
  }

  claim every suggestion in result { keeps_to_limit(board.plan, suggestion.change) }

  var suggestions = List<Effect>()
  for change in ranked(board.plan, meeting).first_items(max_suggestions) {
    suggestion = Effect(board, change)
    if suggestion.loses_a_pair() { panic("the tally and the survey agree on what's lost") }
    suggestions.push(suggestion)
  }

  suggestions
}

spec fn keeps_to_limit(plan: Plan, change: Change) -> Bool {
  every id in 0..plan.people.size { not overworks(plan, change, id) }
}

fn ranked(plan: Plan, meeting: Meeting) -> List<Change> {
  claim every change in result { keeps_to_limit(plan, change) }

  var tally = Tally(plan), helpful = List<(Cost, Change)>()
  for change in candidates(plan, meeting) {
    invariant every found in helpful { keeps_to_limit(plan, found.1) }

    cost = cost_if_helpful(edit tally, plan, change, meeting) else continue

    // There's no point in disturbing two people if moving one does as well.
    is_needless = halves(change).any(
      half => cost_if_helpful(edit tally, plan, half, meeting) is some(alone) and alone <= cost
    )
    if not is_needless { helpful.push((cost, change)) }
  }

  helpful.sort_by(((cost, _)) => cost)
  helpful.map(((_, change)) => change)
}

// A change has to help the plan as a whole too, or two meetings would keep asking for one person.
// One that overworks someone doesn't count, so it doesn't make a swap needless either.
fn cost_if_helpful(edit tally: Tally, plan: Plan, change: Change, meeting: Meeting) -> Cost? {
  claim if result is not none { keeps_to_limit(plan, change) }

  price = try tally.price(plan, change, meeting.name)
  helps = price.here < Cost {} and price.overall < Cost {}
  if helps and overworked(plan, change).is_empty() { price.overall } else { none }
}

// Taking someone off duty never helps, so that half of a swap is left out.
fn halves(change: Change) -> List<Change> {
  :swap(a, b) = change else return []
  var moves = List<Change>()
  if b.seat is some(seat) { moves.push(:move(a.id, seat)) }
  if a.seat is some(seat) { moves.push(:move(b.id, seat)) }
  moves
}

// Returns every change that brings someone to one of the meeting's booths, with the moves first.
fn candidates(plan: Plan, meeting: Meeting) -> List<Change> {
  var changes = List<Change>()
  for booth in meeting.booths {
    seat = Seat { meeting: meeting.name, booth: booth.language }
    for id, person in plan.people {
      if person.could_move_to(seat) { changes.push(:move(id, seat)) }
    }
  }

  offers = plan.offers()
  for id, member in plan.people {
    own = Offer { id, seat: member.seat_in(meeting.name) else continue }
    for other in offers {
      is_listed = other.id < id and other.seat?.meeting == meeting.name
      if not is_listed and plan.could_swap(own, other) { changes.push(:swap(other, own)) }
    }
  }

  changes
}
