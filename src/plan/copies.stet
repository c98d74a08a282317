// Copying a meeting, with its team.
part of plan

// Returns the meeting's name with the lowest number from 2 that makes it free.
pub fn Plan.name_for_copy(self, index: Size) -> Text {
  taken = @meetings.map(meeting => names.key(meeting.name))
  var number = 2
  loop {
    name = "{@meetings[index].name} {number}"
    if not taken.has(names.key(name)) { return name }
    number += 1
  }
}

// Adds a meeting like the one at `index`, with its team. Nobody gives up a seat for it, so someone
// who has one that clashes with the new time is left out.
pub fn Plan.copy_meeting(edit self, index: Size, name: Name, time: Span?) {
  require index < @meetings.size

  spec source = (old @meetings)[index]

  claim succeeds
    == (names.is_readable(name)
      and every other in old @meetings { names.key(other.name) != names.key(name) })
  claim if fails { self == old self }
  claim if succeeds {
    @meetings
      == old @meetings + [Meeting { name, spoken: source.spoken, booths: source.booths, time }]
  }

  claim @people.size == old @people.size and @settings() == (old self).settings()
  claim if succeeds {
    every id, was in old @people {
      rule_brings_along(was, @people[id], old @meetings, source.name, name, time)
    }
  }

  // Whatever the time is, nobody gains or loses a seat in any other meeting.
  claim every id, was in old @people {
    every other in old @meetings { @people[id].seat_in(other.name) == was.seat_in(other.name) }
  }

  original = copy @meetings[index]
  added = Meeting { ..original, name, time }
  @add_meeting(added)
  @people = @people.map(person => brought_along(person, @meetings, original.name, added))
}

// Someone in the original gains its booth in the copy, exactly when they're free for all of it.
spec fn rule_brings_along(
  before: Interpreter,
  after: Interpreter,
  meetings: [Meeting],
  original: Str,
  name: Name,
  time: Span?,
) -> Bool {
  held = before.seat_in(original) else return after == before
  if any seat in before.seats { is_during(meetings, seat, time) } { return after == before }
  after == Interpreter { ..before, seats: after.seats }
    and after.seats == before.seats + [Seat { meeting: name, booth: held.booth }]
}

fn brought_along(
  person: Interpreter,
  meetings: [Meeting],
  original: Str,
  added: Meeting,
) -> Interpreter {
  held = person.seat_in(original) else return person
  if person.seats.any(seat => is_during(meetings, seat, added.time)) { return person }
  Interpreter { ..person, seats: person.seats + [Seat { ..held, meeting: added.name }] }
}
