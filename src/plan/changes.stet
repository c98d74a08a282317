// Changing who sits where, by a move, a swap or going off duty.
part of plan

// The numbers are positions among the plan's people. To leave a meeting is to go off duty for it.
pub type Change = move(Size, Seat) | leave(Size, meeting_name: Name) | swap(Offer, Offer)

pub fn Change.people(self) -> List<Size> {
  match self {
    :move(id, _) | :leave(id, _) => [id]
    :swap(a, b) => [a.id, b.id]
  }
}

// Whether the change is about these people. A swap takes two, who give only seats that they have.
pub fn Change.is_within(self, people: [Interpreter]) -> Bool {
  match self {
    :move(id, _) | :leave(id, _) => id < people.size
    :swap(a, b) => a.id != b.id and a.is_within(people) and b.is_within(people)
  }
}

// Whether a move to this seat would be a change, and one that suits the person's languages.
pub fn Interpreter.could_move_to(self, seat: Seat) -> Bool {
  @speaks.has(seat.booth) and not @seats.has(seat)
}

// A move is never refused for a clash, since it gives up the seats that are in its way.
spec fn Plan.rule_allows_change(self, change: Change) -> Bool {
  match change {
    :move(id, seat) => rule_allows_seat(@meetings, @people[id], seat)
    :leave(_, _) => true
    :swap(a, b) => @rule_allows_trade(a, b.seat) and @rule_allows_trade(b, a.seat)
  }
}

pub fn Plan.apply(edit self, change: Change) {
  require change.is_within(@people)

  claim succeeds == (old self).rule_allows_change(change)
  claim @people == if succeeds { (old self).reseated(change) } else { old @people }
  claim @meetings == old @meetings and @settings() == (old self).settings()

  match change {
    :move(id, seat) => @check_seat(@people[id], seat, beside: [])
    :leave(_, _) => {}
    :swap(a, b) => {
      @check_trade(a, b.seat)
      @check_trade(b, a.seat)
    }
  }

  prove every id, person in @people {
    is_well_seated(@meetings, person, @rule_seats_after(change, id))
  } by {
    stays_well_seated(self, change, id)
  }

  @people = @reseated(change)
}

proof fn stays_well_seated(plan: Plan, change: Change, id: Size) {
  require id < plan.people.size, change.is_within(plan.people), plan.rule_allows_change(change)

  claim is_well_seated(plan.meetings, plan.people[id], plan.rule_seats_after(change, id))

  spec kept = plan.people[id].seats.filter(held => not plan.takes_away(change, id, held))
  prove has_no_clash(plan.meetings, kept)
  prove if change.gives(id) is some(seat) {
    every held in kept { not clash(plan.meetings, held, seat) }
  }
}

// A person keeps every seat but those that the change is meant to take, and gains at most one.
pub spec fn Plan.rule_seats_after(self, change: Change, id: Size) -> [Seat] {
  kept = @people[id].seats.filter(held => not @takes_away(change, id, held))
  if change.gives(id) is some(seat) { kept + [seat] } else { kept }
}

spec fn Plan.takes_away(self, change: Change, id: Size, held: Seat) -> Bool {
  match change {
    :move(moved, seat) => moved == id and clash(@meetings, held, seat)
    :leave(moved, meeting_name) => moved == id and held.meeting == meeting_name
    :swap(a, b) => a.id == id and a.seat == held or b.id == id and b.seat == held
  }
}

spec fn Change.gives(self, id: Size) -> Seat? {
  match self {
    :move(moved, seat) if moved == id => seat
    :swap(a, b) if a.id == id => b.seat
    :swap(a, b) if b.id == id => a.seat
    else => none
  }
}

pub fn Plan.seats_after(self, change: Change, id: Size) -> List<Seat> {
  require id < @people.size, change.is_within(@people)

  claim result == @rule_seats_after(change, id)

  seats = @people[id].seats
  match change {
    :move(moved, seat) if moved == id =>
      seats.filter(held => not clash(@meetings, held, seat)) + [seat]
    :leave(moved, meeting_name) if moved == id => seats.filter(held => held.meeting != meeting_name)
    :swap(a, b) if a.id == id => traded(seats, a.seat, b.seat)
    :swap(a, b) if b.id == id => traded(seats, b.seat, a.seat)
    else => seats
  }
}

// Returns the people as they would be after the change.
pub fn Plan.reseated(self, change: Change) -> List<Interpreter> {
  require change.is_within(@people)

  // Only the seats change.
  claim result.size == @people.size
  claim every id, person in @people {
    result[id] == Interpreter { ..person, seats: result[id].seats }
      and result[id].seats == @rule_seats_after(change, id)
  }

  var after = copy @people
  match change {
    :move(id, _) | :leave(id, _) => after[id].seats = @seats_after(change, id)
    :swap(a, b) => {
      after[a.id].seats = @seats_after(change, a.id)
      after[b.id].seats = @seats_after(change, b.id)
    }
  }

  after
}
