import ./choices
import ./model
import ./plan_file
import ./scenes

fn after(plan: Plan, change: Change) -> Plan {
  var next = copy plan
  next.apply(change)
  next
}

test "the sample's gap is closed by a swap with another meeting" {
  board = Board(plan_file.sample())
  best = exchanges(board, board.plan.meetings[0])[0]
  expect choices.describe(board.plan, best.change)
    == "Swap Agnès Nowak (Budget FR) and Claire Dubois (Plenary FR)"
  expect Board(after(board.plan, best.change)).surveys[0].gap_count() == 0
}

test "a gap isn't closed by opening another, however few listeners that has" {
  made = scenes.large_and_small()
  expect exchanges(Board(made), made.meetings[0]).is_empty()
}

test "the suggestions are the best of the changes that the model finds helpful" (seed: u64) {
  board = Board(model.random_plan(seed))
  for meeting in board.plan.meetings {
    helpful =
      model.all_changes(board.plan).filter_map(change => model.gain(board.plan, change, meeting))
    gains = exchanges(board, meeting)
      .map(found => model.gain(board.plan, found.change, meeting) else panic("it doesn't help"))
    expect gains.first() == helpful.max() and gains.reversed().is_sorted()
  }
}

// Returns the model's gain, unless this is a swap and moving just one of the two does as well.
fn worthwhile_gain(plan: Plan, change: Change, meeting: Meeting) -> (Int, Int, Int)? {
  gain = try model.gain(plan, change, meeting)
  :swap(a, b) = change else return gain
  moves: List<Change> = [(a, b), (b, a)].map(((own, other)) => match (own.seat, other.seat) {
    (_, some(seat)) => Change.move(own.id, seat)
    (some(seat), none) => Change.leave(own.id, seat.meeting)
    (none, none) => panic("a swap has a seat")
  })

  is_needless = moves.any(move => model.gain(plan, move, meeting) is some(alone) and alone >= gain)
  if is_needless { none } else { gain }
}

// Checks the whole list of suggestions, and returns how many changes there were to choose from.
fn check_best_ten(plan: Plan, meeting: Meeting) -> Int {
  gains = model.all_changes(plan).filter_map(change => worthwhile_gain(plan, change, meeting))
  listed = exchanges(Board(plan), meeting)
    .map(found => worthwhile_gain(plan, found.change, meeting) else panic("it isn't worth making"))
  expect listed == gains.sorted().reversed().first_items(10)
  gains.size
}

test "the best ten are listed, with no swap that one move would match" (seed: u64) {
  made = each(model.random_plan(seed), model.day_plan(seed))
  for meeting in made.meetings { _ = check_best_ten(made, meeting) }
}

test "the list stops at ten when more changes would help" {
  made = model.busy_plan(each(u64(1), 2))
  expect check_best_ten(made, made.meetings[0]) > 10
}

test "taking the best suggestion again and again comes to an end, with nothing lost" (seed: u64) {
  start = each(model.random_plan(seed), model.day_plan(seed))
  var plan = copy start, steps = 0
  while plan.meetings.flat_map(meeting => exchanges(Board(plan), meeting)).first() is some(best) {
    plan = after(plan, best.change)
    steps += 1
    expect steps < 100
  }

  for meeting in start.meetings {
    left = model.covered_pairs(plan.people, meeting)
    expect model.covered_pairs(start.people, meeting).all(pair => left.has(pair))
  }
}

test "the random days have second seats, suggestions, and changes that go over the limit" {
  days = List.filled_by(50, seed => model.day_plan(u64(seed)))
  expect days.count(made => made.people.any(person => person.seats.size > 1)) > 25
  expect days.count(made => not exchanges(Board(made), made.meetings[0]).is_empty()) > 10
  expect days.count(
    made => model.all_changes(made).any(change => model.overworked(made, change) != [])
  ) > 10
}
