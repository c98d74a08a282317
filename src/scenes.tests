// The plans that several tests start from, and the keys that make them.
import ./plan { Booth, Interpreter, Meeting, Plan, Seat }
import ./screen { Screen }

// Returns the keys that give a time to the meeting with this number.
pub fn timing(number: Int, time: Str) -> Text { "{number}e\r\r\r\x15{time}\r" }

// Returns the keys that set the daily limit.
pub fn limiting(hours: Str) -> Text { "h\x15{hours}\r" }

// Returns the keys that copy the shown meeting to this time, under the name that's offered.
pub fn copying(time: Str) -> Text { "c\r{time}\r" }

// The times of the Plenary, Budget and Fisheries in the day.
pub const day_times: List<Text> = ["09:00-12:00", "14:00-17:00", "11:00-15:00"]

// The sample with a time for each meeting, and the Plenary shown.
pub fn day() -> Screen {
  var shown = Screen()
  for index, time in day_times {
    shown.press(timing(index + 1, time))
    expect shown.state.dialog is none and shown.state.notice is none
  }

  shown.press("1")
  shown
}

// The Plenary's first suggestion in the day.
pub const second_seat = "Bring Agnès Nowak to Plenary FR, giving up no seat"

// The day, after that suggestion.
pub fn staffed_day() -> Screen {
  var shown = day()
  shown.press("s")
  expect shown.highlighted().contains(second_seat)
  shown.press("\r")
  shown
}

// Large's 900 listeners have a gap that only Ann could close, and Small's one listener needs her.
pub fn large_and_small() -> Plan {
  var made = Plan.new()
  for (name, listeners) in [("Large", 900), ("Small", 1)] {
    booths: List<Booth> = [Booth { language: "EN", listeners }]
    made.add_meeting(Meeting { name, spoken: ["FR"], booths })
  }

  seats: List<Seat> = [Seat { meeting: "Small", booth: "EN" }]
  made.add_person(Interpreter { name: "Ann", speaks: ["EN"], understands: ["FR"], seats })
  made
}
