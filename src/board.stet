// A plan, together with the survey of each of its meetings.
import ./plan { Plan }
import ./survey { Mark, Survey }

pub type Board { pub readonly plan: Plan, pub readonly surveys: List<Survey> }
  // What's shown is never left over from an earlier plan.
  claim @surveys.size == @plan.meetings.size
  claim every index, meeting in @plan.meetings { @surveys[index].is_right(@plan.people, meeting) }

pub fn Board.new(take current: Plan) -> Board {
  claim result.plan == old current

  surveys = current.meetings.map(meeting => Survey(current.people, meeting))
  Board { plan: current, surveys }
}

pub fn Board.mark(self, dependents: Int) -> Mark {
  survey.mark_for(dependents, @plan.many_listeners)
}
