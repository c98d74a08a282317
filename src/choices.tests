import ./model

test "a person is offered every move, and every swap of the shown seat or for a new one" (
  seed: u64,
) {
  board = Board(each(model.random_plan(seed), model.day_plan(seed)))
  allowed = model.all_changes(board.plan).flat_map(change => match change {
    :swap(a, b) => [change, Change.swap(b, a)]
    else => [change]
  })

  for id, person in board.plan.people {
    for here in person.seats.map(seat => some(seat)) + [none] {
      expected = allowed.filter(change => match change {
        :move(moved, _) => moved == id
        :leave(moved, meeting_name) => moved == id and here?.meeting == meeting_name
        :swap(a, b) => a.id == id and if here is none { b.seat is not none } else { a.seat == here }
      })

      offered = for_person(board, id, here).map(outcome => outcome.change)
      expect offered.size == expected.size and expected.all(change => offered.has(change))
    }
  }
}

test "a change names each seat that it takes away or gives, and no other" (seed: u64) {
  made = model.day_plan(seed)
  for change in model.all_changes(made) {
    (words, after) = (describe(made, change), model.people_after(made, change))
    for seat in model.all_seats(made) {
      is_changed =
        change.people().any(id => made.people[id].seats.has(seat) != after[id].seats.has(seat))
      expect words.contains("{seat.meeting} {seat.booth}") == is_changed
    }
  }
}

test "a booth is offered everyone else who speaks its language" (seed: u64) {
  board = Board(each(model.random_plan(seed), model.day_plan(seed)))
  for seat in model.all_seats(board.plan) {
    expected = model.all_changes(board.plan).filter(change => change is :move(_, to) and to == seat)
    offered = for_booth(board, seat).map(outcome => outcome.change)
    expect offered.size == expected.size and expected.all(change => offered.has(change))
  }
}

test "a change warns of just those whom it puts over the limit, or further over" (seed: u64) {
  made = model.day_plan(seed)
  for change in model.all_changes(made) {
    named = warnings(made, change).map(line => copy line.cut(' ').0)
    expect named.sorted() == model.overworked(made, change).sorted()
  }
}
