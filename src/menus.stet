// The menus of changes, with their titles and what they say when they have nothing to offer.
import ./board { Board }
import ./choices
import ./effect { Effect }
import ./plan { Meeting, Seat }
import ./suggest

// Changes to pick one of.
pub data Menu { title: Text, effects: List<Effect>, if_empty: Text }

// `here` is the person's seat in the meeting that's shown, if they have one.
pub fn for_person(board: Board, id: Size, here: Seat?) -> Menu {
  person = board.plan.people[id]
  Menu {
    title: "Move {person.name}",
    effects: choices.for_person(board, id, here),
    if_empty: if person.seats.is_empty() {
      "No meeting has a booth for a language that they speak."
    } else {
      "They're already in every booth for a language that they speak."
    },
  }
}

pub fn for_booth(board: Board, seat: Seat) -> Menu {
  Menu {
    title: "Bring someone to {seat.place()}",
    effects: choices.for_booth(board, seat),
    if_empty: "Nobody else speaks {seat.booth}.",
  }
}

pub fn of_suggestions(board: Board, meeting: Meeting) -> Menu {
  harm = if board.plan.has_times() {
    "losing a pair or going over the daily limit"
  } else {
    "losing a pair"
  }

  Menu {
    title: "Suggestions for {meeting.name}",
    effects: suggest.exchanges(board, meeting),
    if_empty: "No single move or swap helps both this meeting and the whole plan without {harm}.",
  }
}
