import ./model

test "a person is offered every move and swap that suits the languages, and no other" (seed: u64) {
  now = Board(model.random_plan(seed))
  allowed = model.all_changes(now.plan)
  for id in 0..now.plan.people.size {
    expected = allowed.filter_map(change => match change {
      :move(moved, _) if moved == id => change
      :swap(a, _) if a == id => change
      :swap(a, b) if b == id => Change.swap(b, a)
      else => none
    })

    offered = for_person(now, id).map(outcome => outcome.change)
    expect offered.size == expected.size and expected.all(change => offered.has(change))
  }
}

test "a booth is offered everyone else who speaks its language" (seed: u64) {
  now = Board(model.random_plan(seed))
  for seat in model.all_seats(now.plan) {
    expected = model.all_changes(now.plan).filter(change => change is :move(_, to) and to == seat)
    offered = for_booth(now, seat).map(outcome => outcome.change)
    expect offered.size == expected.size and expected.all(change => offered.has(change))
  }
}
