import ./model
import ./plan { Seat }
import ./plan_file

fn effect_on_sample(name: Str, seat: Seat?) -> Effect {
  board = Board(plan_file.sample())
  id = board.plan.people.find_where(person => person.name == name) else panic("not in the sample")
  to = seat else return Effect(board, :leave(id, board.plan.people[id].seats[0].meeting))
  Effect(board, :move(id, to))
}

test "sending a key person home loses their pairs" {
  effect = effect_on_sample("Rui Costa", none)
  expect effect.shifts.map(pair => pair.shift) == [:lost, :lost]
  expect effect.cost == Cost { gaps: 30, key_people: -30 }
}

test "a move shows what it does to both meetings" {
  effect = effect_on_sample("Agnès Nowak", Seat { meeting: "Plenary", booth: "FR" })
  expect effect.shifts.has(PairShift { meeting_index: 0, lane: 3, column: 4, shift: :covered })
  expect effect.shifts.has(PairShift { meeting_index: 1, lane: 1, column: 2, shift: :riskier })
  expect not effect.loses_a_pair() and effect.cost < Cost {}
}

test "the pairs that are said to be lost or covered are the model's" (seed: u64) {
  board = Board(each(model.random_plan(seed), model.day_plan(seed)))
  for change in model.all_changes(board.plan) {
    effect = Effect(board, change)
    var after = copy board.plan
    after.apply(change)
    expect after.people == model.people_after(board.plan, change)
    for index, meeting in board.plan.meetings {
      was = Set.of(model.covered_pairs(board.plan.people, meeting))
      becomes = Set.of(model.covered_pairs(after.people, meeting))
      expect pairs_with(:lost, effect, index, meeting) == was.difference(becomes)
      expect pairs_with(:covered, effect, index, meeting) == becomes.difference(was)
    }
  }
}

fn pairs_with(shift: Shift, effect: Effect, index: Size, meeting: Meeting) -> Set<(Text, Text)> {
  var pairs = Set<(Text, Text)>()
  for pair in effect.shifts {
    if pair.meeting_index == index and pair.shift == shift {
      pairs.add((meeting.spoken[pair.column], meeting.booths[pair.lane].language))
    }
  }

  pairs
}
