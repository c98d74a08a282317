// Who may have which seat.
part of plan

spec fn rule_finds_booth(meetings: [Meeting], seat: Seat) -> Bool {
  any meeting in meetings {
    any booth in meeting.booths {
      seat == Seat { meeting: meeting.name, booth: booth.language }
    }
  }
}

spec fn rule_allows_seat(meetings: [Meeting], person: Interpreter, seat: Seat) -> Bool {
  person.speaks.has(seat.booth) and rule_finds_booth(meetings, seat)
}

spec fn is_well_seated(meetings: [Meeting], person: Interpreter, seats: [Seat]) -> Bool {
  has_no_clash(meetings, seats) and every seat in seats { rule_allows_seat(meetings, person, seat) }
}

fn booth_exists(meetings: [Meeting], seat: Seat) -> Bool {
  meetings.any(meeting => meeting.name == seat.meeting and meeting.has_booth(seat.booth))
}

// `beside` has the other seats that they'd have.
fn Plan.check_seat(self, person: Interpreter, seat: Seat, beside: [Seat]) {
  claim succeeds
    == (rule_allows_seat(@meetings, person, seat)
      and every other in beside { not clash(@meetings, other, seat) })

  if not booth_exists(@meetings, seat) { fail Refusal.no_such_booth(seat) }
  if not person.speaks.has(seat.booth) { fail Refusal.does_not_speak(person.name, seat.booth) }
  if beside.first_where(other => clash(@meetings, other, seat)) is some(other) {
    fail Refusal.clash(person.name, other, seat)
  }
}
