// What was lost by an edit, or by removing a person or a meeting.
import ./board { Board }
import ./coverage { is_covered, team_of }
import ./plan { Meeting, Name, Plan }

pub data Losses {
  pairs: Int = 0,          // that were covered, and have become gaps
  sent_off_duty: Int = 0,  // people who are still in the plan, and have lost a seat
  newly_over: Int = 0,     // people who have gone over the daily limit
}

// The two plans differ by one edit or one removal.
pub fn Losses.new(before: Board, after: Board) -> Losses {
  var found = Losses {}
  meeting_names = before.plan.meetings.map(meeting => meeting.name)
  for index, meeting in after.plan.meetings {
    earlier_index = earlier_position(meeting_names, meeting.name, index) else continue
    found.pairs += lost_pairs(before, earlier_index, after, index)
  }

  people_names = before.plan.people.map(person => person.name)
  for id, person in after.plan.people {
    was = earlier_position(people_names, person.name, id).map(at => before.plan.people[at])
    if was is some(earlier) and person.seats.size < earlier.seats.size { found.sent_off_duty += 1 }
    was_over = was is some(earlier) and before.plan.is_over_limit(earlier)
    if after.plan.is_over_limit(person) and not was_over { found.newly_over += 1 }
  }

  found
}

// A removal changes positions but no name, and an edit may change a name but no position. Something
// that has just been added had no position.
fn earlier_position(earlier_names: [Name], name: Str, position: Size) -> Size? {
  earlier_names.find_where(earlier => earlier == name)
    else if position < earlier_names.size { position } else { none }
}

// Whether this is one of the meeting's pairs, and is covered.
spec fn covers(plan: Plan, meeting: Meeting, from: Str, to: Str) -> Bool {
  from != to
    and meeting.spoken.any(language => language == from)
    and meeting.booths.any(booth => booth.language == to)
    and is_covered(team_of(plan.people, meeting.name), from, to, none)
}

spec fn is_lost(
  before: Plan,
  earlier: Meeting,
  after: Plan,
  later: Meeting,
  from: Str,
  to: Str,
) -> Bool {
  covers(before, earlier, from, to)
    and not is_covered(team_of(after.people, later.name), from, to, none)
}

// The indexes are the positions of one meeting in the two plans.
fn lost_pairs(before: Board, earlier_index: Size, after: Board, later_index: Size) -> Int {
  require earlier_index < before.plan.meetings.size, later_index < after.plan.meetings.size

  spec earlier = before.plan.meetings[earlier_index]
  spec later = after.plan.meetings[later_index]

  claim result == later.booths.sum(
    booth => later.spoken.count(
      from => is_lost(before.plan, earlier, after.plan, later, from, booth.language)
    )
  )

  meeting = after.plan.meetings[later_index]
  var total = 0
  for lane, booth in meeting.booths {
    var count = 0
    for column, from in meeting.spoken {
      has_gone = after.surveys[later_index].lanes[lane][column] is :gap
        and has_covered(before, earlier_index, from, booth.language)
      prove has_gone == is_lost(before.plan, earlier, after.plan, later, from, booth.language)
      if has_gone { count += 1 }
    }

    total += count
  }

  total
}

fn has_covered(board: Board, index: Size, from: Str, to: Str) -> Bool {
  require index < board.plan.meetings.size

  claim result == covers(board.plan, board.plan.meetings[index], from, to)

  meeting = board.plan.meetings[index]
  lane = meeting.booths.find_where(booth => booth.language == to) else return false
  column = meeting.spoken.find_where(language => language == from) else return false
  board.surveys[index].lanes[lane][column] is :covered(_, _)
}
