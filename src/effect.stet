// What a move or a swap would do to every pair of languages, in every meeting, and to people's
// hours.
import ./board { Board }
import ./coverage { is_covered }
import ./plan { Change, Interpreter, Meeting, Plan, rule_minutes_in }
import ./survey { Link, Survey }

// What can happen to one pair. If several things do, the first of these names it.
pub table Shift | label: Str {
  lost          | "lost"
  covered       | "covered"
  riskier       | "riskier"
  safer         | "safer"
  relayed       | "put on relay"
  made_direct   | "made direct"
}

pub data PairShift { meeting_index: Size, lane: Size, column: Size, shift: Shift }

// What's wrong with some pairs, or how much worse a change makes them. Each pair counts once for
// each of its listeners. The parts are compared in order, so a gap outweighs any risk, and a risk
// outweighs any relay.
pub data Cost { gaps: Int = 0, key_people: Int = 0, relays: Int = 0 }
pub Cost is Ordered

pub fn Cost.add(edit self, other: Cost, times: Int) {
  @gaps += other.gaps * times
  @key_people += other.key_people * times
  @relays += other.relays * times
}

pub data Effect { change: Change, shifts: List<PairShift>, cost: Cost }

// Whether the change would put this person over the daily limit, or further over.
pub spec fn overworks(plan: Plan, change: Change, id: Size) -> Bool {
  after = rule_minutes_in(plan.meetings, plan.rule_seats_after(change, id))
  after > plan.daily_limit.minutes and after > rule_minutes_in(plan.meetings, plan.people[id].seats)
}

// Returns the positions of the people whose hours the change would raise to more than the limit.
pub fn overworked(plan: Plan, change: Change) -> List<Size> {
  require change.is_within(plan.people)

  claim every id in 0..plan.people.size { result.has(id) == overworks(plan, change, id) }

  change.people().filter(
    id => plan.minutes_in(plan.seats_after(change, id))
      > max(plan.minutes_in(plan.people[id].seats), plan.daily_limit.minutes)
  )
}

spec fn keeps_meeting(before: [Interpreter], after: [Interpreter], meeting: Meeting) -> Bool {
  every booth in meeting.booths {
    every from in meeting.spoken {
      if from != booth.language
          and is_covered(coverage.team_of(before, meeting.name), from, booth.language, none) {
        is_covered(coverage.team_of(after, meeting.name), from, booth.language, none)
      }
    }
  }
}

// Whether every pair that's covered now, in any meeting, would still be covered after the change.
pub spec fn keeps_coverage(plan: Plan, change: Change) -> Bool {
  every meeting in plan.meetings { keeps_meeting(plan.people, plan.reseated(change), meeting) }
}

pub fn Effect.new(board: Board, change: Change) -> Effect {
  require change.is_within(board.plan.people)

  claim result.change == change
  claim if not result.loses_a_pair() { keeps_coverage(board.plan, change) }

  people = board.plan.reseated(change)
  var effect = Effect { change, shifts: [], cost: Cost {} }
  for index, meeting in board.plan.meetings {
    invariant if not effect.loses_a_pair() {
      every done in 0..index {
        keeps_meeting(board.plan.people, people, board.plan.meetings[done])
      }
    }

    before = board.surveys[index]
    if coverage.team_of(people, meeting.name) == before.team { continue }
    after = Survey(people, meeting)
    effect.compare(index, meeting, before, after)
    prove if not effect.loses_a_pair() { keeps_meeting(board.plan.people, people, meeting) }
  }

  effect
}

pub fn Effect.loses_a_pair(self) -> Bool { @shifts.any(pair => pair.shift is :lost) }

fn Effect.compare(edit self, index: Size, meeting: Meeting, before: Survey, after: Survey) {
  claim @change == old @change
  claim if not @loses_a_pair() {
    not (old self).loses_a_pair() and every lane in 0..meeting.booths.size {
      opens_no_gap(before, after, lane, meeting.spoken.size)
    }
  }

  for lane, booth in meeting.booths {
    for column in 0..meeting.spoken.size {
      was = cost_of(before.lanes[lane][column])
      becomes = cost_of(after.lanes[lane][column])
      shift = shift_between(was, becomes) else continue
      @shifts.push(PairShift { meeting_index: index, lane, column, shift })
      @cost.add(becomes, booth.listeners)
      @cost.add(was, -booth.listeners)
    }
  }
}

// Whether any gap in this many columns of the lane was there before.
spec fn opens_no_gap(before: Survey, after: Survey, lane: Int, columns: Int) -> Bool {
  every column in 0..columns {
    is_gap(before, lane, column) or not is_gap(after, lane, column)
  }
}

spec fn is_gap(found: Survey, lane: Int, column: Int) -> Bool {
  0 <= lane < found.lanes.size
    and 0 <= column < found.lanes[lane].size
    and found.lanes[lane][column] is :gap
}

fn cost_of(link: Link) -> Cost {
  match link {
    :floor => Cost {}
    :gap => Cost { gaps: 1 }
    :covered(route, keys) => Cost {
      key_people: keys.size,
      relays: if route is :direct(_) { 0 } else { 1 },
    }
  }
}

fn shift_between(was: Cost, becomes: Cost) -> Shift? {
  if becomes.gaps > was.gaps { return :lost }
  if becomes.gaps < was.gaps { return :covered }
  if becomes.key_people > was.key_people { return :riskier }
  if becomes.key_people < was.key_people { return :safer }
  if becomes.relays > was.relays { return :relayed }
  if becomes.relays < was.relays { return :made_direct }
  none
}
