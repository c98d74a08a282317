// A plan, together with the survey of each of its meetings.
import ./coverage { Member, is_covered, is_key }
import ./plan { Plan }
import ./survey { Mark, Survey, listeners_relying }

pub type Board { pub readonly plan: Plan, pub readonly surveys: List<Survey> }
  // What's shown is never left over from an earlier plan.
  claim @surveys.size == @plan.meetings.size
  claim every index, meeting in @plan.meetings { @surveys[index].is_right(@plan.people, meeting) }

pub fn Board.new(take plan: Plan) -> Board {
  claim result.plan == old plan

  surveys = plan.meetings.map(meeting => Survey(plan.people, meeting))
  Board { plan: plan, surveys }
}

// The listeners who would lose a language without the member at this position in a meeting's team.
spec fn Board.relying_on(self, meeting_index: Size, at: Size) -> Int {
  meeting = @plan.meetings[meeting_index]
  listeners_relying(meeting.booths, at, @surveys[meeting_index].team, meeting)
}

// Whether a pair would be lost without the member at this position.
spec fn Board.needs(self, meeting_index: Size, lane: Size, column: Size, at: Size) -> Bool {
  from = @plan.meetings[meeting_index].spoken[column]
  to = @plan.meetings[meeting_index].booths[lane].language
  from != to and is_key(@surveys[meeting_index].team, at, from, to)
}

pub fn Board.member_mark(self, meeting_index: Size, at: Size) -> Mark {
  require meeting_index < @surveys.size, at < @surveys[meeting_index].team.size

  claim (result is :spare) == (@relying_on(meeting_index, at) == 0)
  claim (result is :key_for_many) == (@relying_on(meeting_index, at) >= @plan.many_listeners)

  @mark(@surveys[meeting_index].dependents[at])
}

// Someone is unmarked exactly when their meeting would lose no pair if they were taken off duty.
// `rest` is the team that would be left.
pub proof fn only_the_unmarked_can_go_home(
  board: Board,
  meeting_index: Size,
  at: Size,
  rest: [Member],
) {
  require meeting_index < board.surveys.size, at < board.surveys[meeting_index].team.size

  spec meeting = board.plan.meetings[meeting_index]
  spec team = board.surveys[meeting_index].team

  require rest
    == coverage.team_of(board.plan.reseated(:leave(team[at].id, meeting.name)), meeting.name)

  claim (board.member_mark(meeting_index, at) is :spare) == every booth in meeting.booths {
    every from in meeting.spoken {
      if from != booth.language and is_covered(team, from, booth.language, none) {
        is_covered(rest, from, booth.language, none)
      }
    }
  }

  prove every booth in meeting.booths {
    every from in meeting.spoken {
      is_covered(rest, from, booth.language, none) == is_covered(team, from, booth.language, at)
    }
  } by {
    coverage.absence_is_going_off_duty(board.plan, meeting.name, at, from, booth.language)
  }
}

// A pair has the strongest mark of the people that it can't do without.
pub fn Board.pair_mark(self, meeting_index: Size, lane: Size, column: Size) -> Mark {
  require meeting_index < @plan.meetings.size
  require lane < @plan.meetings[meeting_index].booths.size,
    column < @plan.meetings[meeting_index].spoken.size

  claim (result is not :spare)
    == any at in 0..@surveys[meeting_index].team.size { @needs(meeting_index, lane, column, at) }
  claim (result is :key_for_many) == any at in 0..@surveys[meeting_index].team.size {
    @needs(meeting_index, lane, column, at)
      and @relying_on(meeting_index, at) >= @plan.many_listeners
  }

  found = @surveys[meeting_index]
  :covered(_, keys) = found.lanes[lane][column] else return :spare
  prove every at in 0..found.team.size { keys.has(at) == @needs(meeting_index, lane, column, at) }
  prove every at in 0..found.team.size { found.dependents[at] == @relying_on(meeting_index, at) }
  prove every at in keys {
    at < found.team.size and @needs(meeting_index, lane, column, at)
  }

  most = keys.map(at => found.dependents[at]).max() else 0
  @mark(most)
}

// A meeting has the strongest mark of anyone in it.
pub fn Board.meeting_mark(self, meeting_index: Size) -> Mark {
  require meeting_index < @surveys.size

  claim (result is not :spare)
    == any at in 0..@surveys[meeting_index].team.size { @relying_on(meeting_index, at) > 0 }
  claim (result is :key_for_many) == any at in 0..@surveys[meeting_index].team.size {
    @relying_on(meeting_index, at) >= @plan.many_listeners
  }

  @mark(@surveys[meeting_index].dependents.max() else 0)
}

fn Board.mark(self, dependents: Int) -> Mark { survey.mark_for(dependents, @plan.many_listeners) }
