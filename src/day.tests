// Plans a day from the keyboard, in a window of 80 by 24.
import ./plan_file
import ./screen { Screen }
import ./sheets

// Returns the keys that give a time to the meeting with this number.
fn timing(meeting: Int, time: Str) -> Text { "{meeting}e\r\r\r\x15{time}\r" }

// The sample with a time for each meeting, and the Plenary shown.
fn day() -> Screen {
  var shown = Screen()
  for index, time in ["09:00-12:00", "14:00-17:00", "11:00-15:00"] {
    shown.press(timing(index + 1, time))
    expect shown.state.dialog is none and shown.state.notice is none
  }

  shown.press("1")
  shown
}

test "a meeting's time is on its tab while it's shown, on its sheet and in the file" {
  var shown = day()
  expect shown.line("Plenary") == "1 Plenary 09:00-12:00 ✗1 !! 2 Budget 3 Fisheries !"
  shown.press("2")
  expect shown.line("Plenary") == "1 Plenary ✗1 !! 2 Budget 14:00-17:00 3 Fisheries !"
  expect plan_file.decode(plan_file.encode(shown.state.board.plan)) == shown.state.board.plan
  shown.press(timing(3, " "))
  text = sheets.render(shown.state.board)
  expect text.starts_with("Plenary\n=======\nTime: 09:00-12:00.\nSpeeches in")
  expect text.contains("Budget\n======\nTime: 14:00-17:00.\n")
  expect text.contains("Fisheries\n=========\nNo time is set.\n")
}

test "a long name doesn't hide a meeting's time" {
  var shown = day()
  shown.press("3e{" and Aquaculture".repeat(6)}\r\r\r\r")
  expect shown.line("Fisheries").contains("… 11:00-15:00 !")
}

test "a wrong time is refused, and the form stays open" {
  var shown = Screen()
  wrong: Str = each("12:00-09:00", "09:00-09:00", "9:60-11:00", "22:00-24:01", "09:00", "morning")
  shown.press(timing(1, wrong))
  expect shown.shows("Write the time as") and shown.state.board.plan == plan_file.sample()
  shown.press("\x159:00-24:00\r")
  expect shown.state.dialog is none and shown.shows("Plenary 09:00-24:00")
}

fn off_duty(shown: Screen) -> List<Text> {
  shown.state.rows().filter_map(row => match row {
    :off_duty(id) => some(copy shown.state.board.plan.people[id].name)
    else => none
  })
}

test "a meeting's off-duty list has everyone with no seat in it or in one that clashes" {
  var shown = day()
  budget: List<Text> = plan_file.sample().people[8..14].map(person => person.name)
  expect off_duty(shown) == budget + ["Beatriz Lopes", "Hanna Roth"]
  shown.press("3")
  expect off_duty(shown) == ["Beatriz Lopes", "Hanna Roth"]
}
