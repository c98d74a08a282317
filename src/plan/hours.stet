// How long people work, and whether that's over the daily limit.
part of plan

// The total length of the meetings that have one of these seats.
pub spec fn rule_minutes_in(meetings: [Meeting], seats: [Seat]) -> Int {
  meetings.sum(meeting => match meeting.time {
    some(time) if any seat in seats { seat.meeting == meeting.name } => time.end - time.start
    else => 0
  })
}

pub fn Plan.minutes_in(self, seats: [Seat]) -> Int {
  claim result == rule_minutes_in(@meetings, seats)

  var total = 0
  for meeting in @meetings {
    time = meeting.time else continue
    if seats.any(seat => seat.meeting == meeting.name) { total += time.end - time.start }
  }

  total
}

pub fn Plan.is_over_limit(self, person: Interpreter) -> Bool {
  claim result == (rule_minutes_in(@meetings, person.seats) > @daily_limit.minutes)

  @minutes_in(person.seats) > @daily_limit.minutes
}
