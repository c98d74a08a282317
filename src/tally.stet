// Prices a change quickly, by counting who understands what in each booth. A large conference has
// thousands of possible exchanges, and a survey for each of them would freeze the screen. Nothing
// here is shown: it only picks the changes that are worth a survey.
import ./effect { Cost }
import ./plan { Change, Interpreter, Language, Meeting, Plan, Seat }

// The people in one booth who understand one language.
data Group { count: Int = 0, id_total: Int = 0 }

fn Group.only_person(self) -> Int? {
  if @count == 1 { @id_total } else { none }
}

type MeetingTally {
  // The booths' languages come first, so that a booth and its language have the same number.
  numbers: Map<Language, Size>,
  spoken: List<Size>,
  listeners: List<Int>,
  // These two go by booth, and then by language.
  groups: List<List<Group>>,
  costs_before: List<List<Cost>> = [],
}

// How much worse a change makes the meeting that was asked about, and all the meetings together.
pub data Price { here: Cost = Cost {}, overall: Cost = Cost {} }

pub type Tally { meetings: Map<Text, MeetingTally> }

pub fn Tally.new(plan: Plan) -> Tally {
  var tally = Tally {
    meetings: Map.of(plan.meetings, meeting => (meeting.name, MeetingTally(meeting))),
  }

  for id, person in plan.people { tally.shift(id, person, [], person.seats) }
  for _, edit counted in tally.meetings {
    counted.costs_before = List.filled_by(
      counted.groups.size,
      to => List.filled_by(counted.numbers.size, from => counted.pair_cost(from, to)),
    )
  }

  tally
}

// Returns none if the change would lose a pair. `plan` is the one that was tallied.
// The change is tried out in place, and then taken back.
pub fn Tally.price(edit self, plan: Plan, change: Change, meeting_name: Str) -> Price? {
  people = plan.people
  moves = change.people().map(id => (id, plan.seats_after(change, id)))
  var touched = List<Text>()
  for (id, seats) in moves {
    @shift(id, people[id], people[id].seats, seats)
    for seat in people[id].seats + seats {
      if people[id].seats.has(seat) != seats.has(seat) { _ = touched.push_unique(seat.meeting) }
    }
  }

  price = @price_of(touched, meeting_name)
  for (id, seats) in moves { @shift(id, people[id], seats, people[id].seats) }
  price
}

fn Tally.price_of(self, touched: [Text], meeting_name: Str) -> Price? {
  var price = Price {}
  for name in touched {
    cost = try @meetings[name].added_cost()
    price.overall.add(cost, 1)
    if name == meeting_name { price.here = cost }
  }

  price
}

fn Tally.shift(edit self, id: Size, person: Interpreter, from: [Seat], to: [Seat]) {
  for seat in from {
    if not to.has(seat) { @count(id, person, seat, -1) }
  }

  for seat in to {
    if not from.has(seat) { @count(id, person, seat, 1) }
  }
}

fn Tally.count(edit self, id: Size, person: Interpreter, seat: Seat, step: Int) {
  edit counted = @meetings[seat.meeting]
  booth = counted.numbers[seat.booth]
  for language in person.speaks + person.understands {
    number = counted.numbers.get(language) else continue
    edit group = counted.groups[booth][number]
    group.count += step
    group.id_total += step * id
  }
}

fn MeetingTally.new(meeting: Meeting) -> MeetingTally {
  var numbers = Map<Language, Size>()
  for language in meeting.booths.map(booth => booth.language) + meeting.spoken {
    if not numbers.has(language) { numbers[language] = numbers.size }
  }

  MeetingTally {
    spoken: meeting.spoken.map(language => numbers[language]),
    listeners: meeting.booths.map(booth => Int(booth.listeners)),
    groups: List.filled(meeting.booths.size, List.filled(numbers.size, Group {})),
    numbers,
  }
}

// Compares the meeting with how it was when it was tallied. Returns none if a pair has been lost.
fn MeetingTally.added_cost(self) -> Cost? {
  var total = Cost {}
  for to, listeners in @listeners {
    for from in @spoken {
      (was, becomes) = (@costs_before[to][from], @pair_cost(from, to))
      if becomes.gaps > was.gaps { return none }
      if becomes == was { continue }
      total.add(becomes, listeners)
      total.add(was, -listeners)
    }
  }

  total
}

// A key person is one whom every route needs, and a route needs two people at most.
fn MeetingTally.pair_cost(self, from: Size, to: Size) -> Cost {
  direct = @groups[to][from]
  if from == to or direct.count > 1 { return Cost {} }

  var is_covered = direct.count == 1, first = direct.only_person(), second: Int? = none
  for through in 0..@groups.size {
    (givers, takers) = (@groups[through][from], @groups[to][through])
    if takers.count == 0 or givers.count == 0 { continue }
    (giver, taker) = (givers.only_person(), takers.only_person())
    if not is_covered { (is_covered, first, second) = (true, giver, taker) }
    if first != giver and first != taker { first = none }
    if second != giver and second != taker { second = none }
    if first is none and second is none { break }
  }

  if not is_covered { return Cost { gaps: 1 } }
  Cost { key_people: [first, second].count(key => key is not none), relays: 1 - direct.count }
}
