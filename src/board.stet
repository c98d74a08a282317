// A plan, together with the survey of each of its meetings.
import ./coverage { Member, is_covered, is_key }
import ./plan { Plan }
import ./survey { Mark, Survey, listeners_relying }

pub type Board { pub readonly plan: Plan, pub readonly surveys: List<Survey> }
  // What's shown is never left over from an earlier plan.
  claim @surveys.size == @plan.meetings.size
  claim every index, meeting in @plan.meetings { @surveys[index].is_right(@plan.people, meeting) }

pub fn Board.new(take current: Plan) -> Board {
  claim result.plan == old current

  surveys = current.meetings.map(meeting => Survey(current.people, meeting))
  Board { plan: current, surveys }
}

// The listeners who would lose a language without the member at this position in a meeting's team.
spec fn Board.relying_on(self, meeting: Size, at: Size) -> Int {
  shown = @plan.meetings[meeting]
  listeners_relying(shown.booths, at, @surveys[meeting].team, shown)
}

// Whether a pair would be lost without the member at this position.
spec fn Board.needs(self, meeting: Size, lane: Size, column: Size, at: Size) -> Bool {
  from = @plan.meetings[meeting].spoken[column]
  to = @plan.meetings[meeting].booths[lane].language
  from != to and is_key(@surveys[meeting].team, at, from, to)
}

pub fn Board.member_mark(self, meeting: Size, at: Size) -> Mark {
  require meeting < @surveys.size, at < @surveys[meeting].team.size

  claim (result is :spare) == (@relying_on(meeting, at) == 0)
  claim (result is :key_for_many) == (@relying_on(meeting, at) >= @plan.many_listeners)

  @mark(@surveys[meeting].dependents[at])
}

// Someone is unmarked exactly when their meeting would lose no pair if they were taken off duty.
// `rest` is the team that would be left.
pub proof fn only_the_unmarked_can_go_home(now: Board, meeting: Size, at: Size, rest: [Member]) {
  require meeting < now.surveys.size, at < now.surveys[meeting].team.size

  spec shown = now.plan.meetings[meeting]
  spec team = now.surveys[meeting].team

  require rest == coverage.team_of(now.plan.reseated(:leave(team[at].id, shown.name)), shown.name)

  claim (now.member_mark(meeting, at) is :spare) == every booth in shown.booths {
    every from in shown.spoken {
      if from != booth.language and is_covered(team, from, booth.language, none) {
        is_covered(rest, from, booth.language, none)
      }
    }
  }

  prove every booth in shown.booths {
    every from in shown.spoken {
      is_covered(rest, from, booth.language, none) == is_covered(team, from, booth.language, at)
    }
  } by {
    coverage.absence_is_going_off_duty(now.plan, shown.name, at, from, booth.language)
  }
}

// A pair has the strongest mark of the people that it can't do without.
pub fn Board.pair_mark(self, meeting: Size, lane: Size, column: Size) -> Mark {
  require meeting < @plan.meetings.size
  require lane < @plan.meetings[meeting].booths.size, column < @plan.meetings[meeting].spoken.size

  claim (result is not :spare)
    == any at in 0..@surveys[meeting].team.size { @needs(meeting, lane, column, at) }
  claim (result is :key_for_many) == any at in 0..@surveys[meeting].team.size {
    @needs(meeting, lane, column, at) and @relying_on(meeting, at) >= @plan.many_listeners
  }

  found = @surveys[meeting]
  :covered(_, keys) = found.lanes[lane][column] else return :spare
  prove every at in 0..found.team.size { keys.has(at) == @needs(meeting, lane, column, at) }
  prove every at in 0..found.team.size { found.dependents[at] == @relying_on(meeting, at) }
  prove every at in keys { at < found.team.size and @needs(meeting, lane, column, at) }
  most = keys.map(at => found.dependents[at]).max() else 0
  @mark(most)
}

// A meeting has the strongest mark of anyone in it.
pub fn Board.meeting_mark(self, meeting: Size) -> Mark {
  require meeting < @surveys.size

  claim (result is not :spare)
    == any at in 0..@surveys[meeting].team.size { @relying_on(meeting, at) > 0 }
  claim (result is :key_for_many)
    == any at in 0..@surveys[meeting].team.size { @relying_on(meeting, at) >= @plan.many_listeners }

  @mark(@surveys[meeting].dependents.max() else 0)
}

fn Board.mark(self, dependents: Int) -> Mark { survey.mark_for(dependents, @plan.many_listeners) }
