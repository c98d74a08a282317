// Which seats can't be held together, because their meetings run at the same time.
part of plan

// Whether whoever has this seat is at work in this minute.
spec fn is_busy(meetings: [Meeting], seat: Seat, minute: Int) -> Bool {
  any meeting in meetings {
    meeting.name == seat.meeting and times.is_running(meeting.time, minute)
  }
}

// Whether the seat's meeting runs for any of this time.
fn is_during(meetings: [Meeting], seat: Seat, time: Span?) -> Bool {
  claim result == any minute: Int {
    is_busy(meetings, seat, minute) and times.is_running(time, minute)
  }

  meetings.any(meeting => meeting.name == seat.meeting and times.clash(meeting.time, time))
}

// Two seats in one meeting clash too.
fn clash(meetings: [Meeting], first: Seat, second: Seat) -> Bool {
  claim result == any minute: Int {
    is_busy(meetings, first, minute) and is_busy(meetings, second, minute)
  }

  meetings.any(
    meeting => meeting.name == first.meeting and is_during(meetings, second, meeting.time)
  )
}

spec fn has_no_clash(meetings: [Meeting], seats: [Seat]) -> Bool {
  every i in 0..seats.size {
    every j in 0..i { not clash(meetings, seats[j], seats[i]) }
  }
}

pub proof fn nobody_is_in_two_places(plan: Plan, id: Size, first: Size, second: Size, minute: Int) {
  require id < plan.people.size, first < second < plan.people[id].seats.size

  spec seats = plan.people[id].seats

  claim not (is_busy(plan.meetings, seats[first], minute)
    and is_busy(plan.meetings, seats[second], minute))
}

pub fn Plan.is_off_duty(self, person: Interpreter, meeting: Meeting) -> Bool {
  not person.seats.any(seat => is_during(@meetings, seat, meeting.time))
}
