// Adding, editing and removing a meeting, and what that does to the seats in it.
part of plan

spec fn lists_each_language_once(meeting: Meeting) -> Bool {
  rule_finds_no_repeats(meeting.spoken) and every i in 0..meeting.booths.size {
    every j in 0..i { meeting.booths[j].language != meeting.booths[i].language }
  }
}

spec fn Plan.rule_allows_meeting(self, meeting: Meeting, replacing: Size?) -> Bool {
  names.is_readable(meeting.name)
    and lists_each_language_once(meeting)
    and every index, other in @meetings {
      replacing == index or names.key(other.name) != names.key(meeting.name)
    }
}

fn Plan.check_meeting(self, meeting: Meeting, replacing: Size?) {
  claim succeeds == @rule_allows_meeting(meeting, replacing)

  if not names.is_readable(meeting.name) { fail Refusal.unreadable_name }
  key = names.key(meeting.name)
  for index, other in @meetings {
    if replacing != index and names.key(other.name) == key { fail Refusal.name_taken(other.name) }
  }

  check_no_repeats(meeting.spoken)
  check_no_repeats(meeting.booths.map(booth => booth.language))
}

pub fn Plan.add_meeting(edit self, take meeting: Meeting) {
  claim succeeds == (old self).rule_allows_meeting(old meeting, none)
  claim @meetings == if succeeds { old @meetings + [old meeting] } else { old @meetings }
  claim @people == old @people and @settings() == (old self).settings()

  @check_meeting(meeting, replacing: none)
  @meetings.push(meeting)
}

// The meeting's people keep their seats, even under a new name, unless their booth has gone or the
// new time clashes with another seat of theirs.
pub fn Plan.replace_meeting(edit self, index: Size, take meeting: Meeting) {
  require index < @meetings.size

  claim succeeds == (old self).rule_allows_meeting(old meeting, index)
  claim if fails { self == old self }
  claim if succeeds {
    @meetings == (old @meetings).with_item_at(index, old meeting)
  }

  claim @people.size == old @people.size and @settings() == (old self).settings()
  claim if succeeds {
    every id, was in old @people {
      rule_carries_over(was, @people[id], old @meetings, (old @meetings)[index].name, old meeting)
    }
  }

  @check_meeting(meeting, replacing: index)
  prove every person in @people {
    is_well_seated(
      @meetings.with_item_at(index, meeting),
      person,
      carried_over(person, @meetings, @meetings[index].name, meeting).seats,
    )
  } by {
    edit_leaves_well_seated(@meetings, index, meeting, person)
  }

  @people = @people.map(person => carried_over(person, @meetings, @meetings[index].name, meeting))
  @meetings[index] = meeting
}

// Only a seat in the edited meeting changes, and never to another booth.
spec fn rule_carries_over(
  before: Interpreter,
  after: Interpreter,
  meetings: [Meeting],
  old_name: Str,
  edited: Meeting,
) -> Bool {
  held = before.seat_in(old_name) else return after == before
  others = before.seats.filter(seat => seat.meeting != old_name)
  is_lost = every booth in edited.booths { booth.language != held.booth }
    or any seat in others { is_during(meetings, seat, edited.time) }
  after == Interpreter { ..before, seats: after.seats }
    and if is_lost {
      after.seats == others
    } else {
      after.seats.size == before.seats.size and every at, seat in before.seats {
        after.seats[at].booth == seat.booth
          and after.seats[at].meeting
            == if seat.meeting == old_name { edited.name } else { seat.meeting }
      }
    }
}

fn carried_over(
  person: Interpreter,
  meetings: [Meeting],
  old_name: Str,
  edited: Meeting,
) -> Interpreter {
  held = person.seat_in(old_name) else return person
  others = person.seats.filter(seat => seat.meeting != old_name)
  if not edited.has_booth(held.booth)
      or others.any(seat => is_during(meetings, seat, edited.time)) {
    return Interpreter { ..person, seats: others }
  }

  seats = person.seats.map(seat => if seat.meeting == old_name {
    Seat { ..seat, meeting: edited.name }
  } else {
    seat
  })

  Interpreter { ..person, seats }
}

proof fn edit_leaves_well_seated(
  meetings: [Meeting],
  index: Size,
  edited: Meeting,
  person: Interpreter,
) {
  require index < meetings.size, is_well_seated(meetings, person, person.seats)
  require every at, other in meetings {
    at == index or other.name != edited.name and other.name != meetings[index].name
  }

  spec after = meetings.with_item_at(index, edited)
  spec old_name = meetings[index].name
  spec others = person.seats.filter(seat => seat.meeting != old_name)

  claim has_no_clash(after, carried_over(person, meetings, old_name, edited).seats)
  claim every seat in carried_over(person, meetings, old_name, edited).seats {
    rule_allows_seat(after, person, seat)
  }

  prove every seat in others { rule_finds_booth(after, seat) }
  prove every seat in others { seat.meeting != edited.name }
  prove every a in others {
    every b in others {
      if clash(after, a, b) { clash(meetings, a, b) }
    }
  }

  prove has_no_clash(meetings, others)
  prove has_no_clash(after, others)
  prove every i in 0..person.seats.size {
    every j in 0..i { person.seats[i].meeting != person.seats[j].meeting }
  }

  prove every a in others {
    every b: Seat {
      if b.meeting == edited.name and (clash(after, a, b) or clash(after, b, a)) {
        is_during(meetings, a, edited.time)
      }
    }
  }
}

// The meeting's people keep their other seats.
pub fn Plan.remove_meeting(edit self, index: Size) {
  require index < @meetings.size

  claim @meetings == (old @meetings).without(index)
  claim @people.size == old @people.size and @settings() == (old self).settings()
  claim every id, was in old @people {
    @people[id] == Interpreter {
      ..was,
      seats: was.seats.filter(seat => seat.meeting != (old @meetings)[index].name),
    }
  }

  name = copy @meetings[index].name
  @people = @people.map(person => Interpreter {
    ..person,
    seats: person.seats.filter(seat => seat.meeting != name),
  })

  _ = @meetings.remove(index)
}
