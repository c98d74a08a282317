// Copies a meeting from the keyboard, in a window of 80 by 24.
import random
import ./model
import ./plan { Meeting, Plan }
import ./scenes { copying, day, staffed_day }
import ./screen { Screen, down, end, escape }

// The day, with the Plenary sitting again after lunch.
fn doubled_day() -> Screen {
  var shown = day()
  shown.press(copying("14:00-17:00"))
  shown
}

fn meeting_names(shown: Screen) -> Text {
  shown.state.board.plan.meetings.map(meeting => meeting.name).join(", ")
}

// The heading, and the lanes of a meeting with four booths of two, without the scrollbar.
fn lane_lines(shown: Screen) -> List<Text> {
  shown.frame.text()
    .lines()[1..14]
    .map(line => copy line.trim_suffix("┃").trim_suffix("│").trim_end())
}

test "a copy is shown as the last meeting, with the original's lanes and team" {
  var shown = day()
  plenary = lane_lines(shown)
  shown.choose("Tom Reed")
  shown.press("c")
  expect shown.shows("Copy Plenary") and shown.line("Name") == "│ Name Plenary 2 │"
  shown.press("\r14:00-17:00\r")
  expect shown.message() == "Copied Plenary as Plenary 2, with 8 people."
  expect shown.state.meeting_index == 3 and shown.shows("4 Plenary 2 14:00-17:00")
  expect lane_lines(shown) == plenary
  expect shown.state.board.surveys[3].gap_count() == 1 and shown.cell("ES", "PL") == "✗"
  expect shown.line("Alice").starts_with("!! Alice") and shown.line("Alice").contains(" 370 depend")
  expect shown.line("Jonas").starts_with("! Jonas") and shown.line("Jonas").contains(" 60 depend")
  shown.choose("Alice Hart")
  expect shown.shows("Plenary EN at 09:00-12:00, then Plenary 2 EN at 14:00-17:00. 6:00 hours.")
  expect shown.off_duty() == ["Beatriz Lopes", "Hanna Roth"]
  shown.press("2")
  expect shown.off_duty() == ["Beatriz Lopes", "Hanna Roth"]
}

test "c copies the shown meeting, wherever the cursor is" {
  var shown = day()
  shown.press(each("", down, down.repeat(12), end) + copying(" 14:00-17:00 "))
  expect shown.state.board.plan == doubled_day().state.board.plan and shown.state.meeting_index == 3
}

test "a copy may come before its original, and someone with two languages keeps their booth" {
  var shown = day()
  shown.press("2c\x15Budget preview\r9:00-10:30\r")
  expect shown.message() == "Copied Budget as Budget preview, with 6 people."
  expect meeting_names(shown) == "Plenary, Budget, Fisheries, Budget preview"
  expect shown.places("Sam Okafor") == ["Budget EN", "Budget preview EN"]
  shown.choose("Sam Okafor")
  expect shown.shows("Budget preview EN at 09:00-10:30, then Budget EN at 14:00-17:00. 4:30 hours.")
}

test "a copy has no tie to its original" {
  var shown = doubled_day()
  plenary = copy shown.state.board.surveys[0]
  shown.choose("Alice Hart")
  shown.press("\r")
  shown.choose("Take Alice Hart (Plenary 2 EN) off duty")
  shown.press("\r")
  expect shown.shows("Done: 3 pairs lost") and shown.state.board.surveys[0] == plenary
  expect shown.places("Alice Hart") == ["Plenary EN"]
  shown.press("u1X")
  expect shown.shows("Removed Plenary from the plan: 8 people sent off duty.")
  expect meeting_names(shown) == "Budget, Fisheries, Plenary 2"
  expect shown.state.board.surveys[2] == plenary and plenary.team.size == 8
}

test "a copy that's refused says why, and Escape closes its form" {
  var shown = doubled_day()
  before = copy shown.state.board.plan
  shown.press("1c")
  expect shown.line("Name") == "│ Name Plenary 3 │"
  shown.press("\x15BUDGET\r18:00-19:00\r")
  expect shown.shows("The name Budget is already taken.")
  shown.press("\t\x15\r\r")
  expect shown.shows("Type a name") and shown.line("Time").contains("18:00-19:00")
  shown.press("\tEvening\r\x1519:00-18:00\r")
  expect shown.shows("Write the time as") and shown.line("Name") == "│ Name Evening │"
  shown.press(escape)
  expect shown.state.dialog is none and shown.state.board.plan == before
}

test "the name that's offered has the lowest number that doesn't read like a meeting's" {
  var shown = day()
  shown.press("nPLENARY  2\r\r\r\rnPlenary 4\r\r\r\r1" + copying(""))
  shown.press(copying(""))
  shown.press("1" + copying(""))
  expect meeting_names(shown).ends_with("Plenary 4, Plenary 3, Plenary 3 2, Plenary 5")
}

test "c does nothing in an empty plan, and a meeting with no team can be copied" {
  var shown = Screen(Plan.new())
  empty = shown.frame.text()
  shown.press("c")
  expect shown.frame.text() == empty and shown.state.dialog is none
  shown.press("nPress\rPL\rEN 8\r9:00-10:00\r" + copying("16:00-17:00"))
  expect shown.message() == "Copied Press as Press 2, with 0 people."
  expect shown.state.meeting_index == 1 and shown.state.board.surveys[1].gap_count() == 1
  expect shown.cell("EN", "PL") == "✗"
}

test "Agnès is left out of a copy that clashes with Budget, and the message says so" {
  var shown = staffed_day()
  shown.press(copying("14:00-17:00"))
  expect shown.message()
    == "red: Copied Plenary as Plenary 2, with 8 people: "
      + "1 person left out for a clash. Press u to undo that."
  expect shown.places("Agnès Nowak") == ["Budget FR", "Plenary FR"]
  expect shown.cell("ES", "PL") == "✗"
}

test "nobody comes along if a copy overlaps its original, or either has no time" {
  var shown = day()
  shown.press(each(copying("11:59-13:00"), copying(""), "e\r\r\r\x15\r" + copying("18:00-19:00")))
  expect shown.message()
    == "red: Copied Plenary as Plenary 2, with 0 people: "
      + "8 people left out for a clash. Press u to undo that."
  expect shown.state.board.plan.people == day().state.board.plan.people
}

// Counts the rows that have a flag, in the meeting with this number.
fn flag_count(edit shown: Screen, number: Int) -> Int {
  shown.press("{number}")
  shown.frame.text().lines().count(line => line.starts_with("▲"))
}

test "a copy may go over the limit, and undo and redo take its flags and counts with it" {
  var shown = day()
  shown.press(copying("13:00-17:00"))
  expect shown.message() == "Copied Plenary as Plenary 2, with 8 people."
  at_limit = copy shown.state.board.plan
  expect at_limit.people[..8].all(person => model.minutes_worked(at_limit, person) == 7 * 60)
  expect flag_count(edit shown, 1) == 0 and flag_count(edit shown, 4) == 0

  shown.press("u" + copying("13:00-17:01"))
  counts = "with 8 people: 8 people newly over the limit. Press u to undo that."
  expect shown.message() == "red: Copied Plenary as Plenary 2, {counts}"
  expect flag_count(edit shown, 1) == 8 and flag_count(edit shown, 4) == 8
  shown.press("u")
  expect shown.message() == "Undone: Copy Plenary as Plenary 2."
  expect shown.state.board.plan == day().state.board.plan and not shown.shows("▲")
  shown.press("r")
  expect shown.message() == "red: Redone: Copy Plenary as Plenary 2, {counts}"
  expect flag_count(edit shown, 1) == 8 and flag_count(edit shown, 4) == 8
}

test "a copy doesn't warn of those who were already over the limit, and they keep their flags" {
  var shown = day()
  shown.press(copying("13:00-17:01") + copying("18:00-23:00"))
  expect shown.message() == "Copied Plenary 2 as Plenary 2 2, with 8 people."
  expect flag_count(edit shown, 5) == 8
  shown.choose("Alice Hart")
  expect shown.details().join(" ").ends_with(" 12:01 hours, OVER the daily limit of 7:00.")
}

fn people(count: Int) -> Text {
  if count == 1 { "1 person" } else { "{count} people" }
}

test "any copy gives the model's plan and counts, and one u takes it back" (seed: u64) {
  start = each(model.random_plan(seed), model.day_plan(seed))
  var rng = random.new(seed +% 1), shown = Screen(start)
  index = rng.below(start.meetings.size)
  (original, time) = (start.meetings[index], model.random_time(edit rng))
  shown.press("{index + 1}c\x15Again\r{time?.text() else ""}\r")

  var unstaffed = copy start
  unstaffed.add_meeting(Meeting { ..original, name: "Again", time })
  plan = copy shown.state.board.plan
  expect plan.meetings == unstaffed.meetings and shown.state.meeting_index == start.meetings.size
  expect plan.people == model.people_after_copy(unstaffed, original.name, "Again")

  seated = plan.people.count(person => person.is_in("Again"))
  left_out = plan.people.count(person => person.is_in(original.name) and not person.is_in("Again"))
  over = model.newly_over_count(start, plan)
  var costs = List<Text>()
  if left_out > 0 { costs.push("{people(left_out)} left out for a clash") }
  if over > 0 { costs.push("{people(over)} newly over the limit") }
  (color, ending): (Text, Text) = if costs.is_empty() {
    ("", ".")
  } else {
    ("red: ", ": {costs.join(", ")}. Press u to undo that.")
  }

  words = "{original.name} as Again, with {people(seated)}{ending}"
  expect shown.message() == "{color}Copied {words}"
  shown.press("u")
  expect shown.state.board.plan == start and shown.state.meeting_index == index
  shown.press("r")
  expect shown.state.board.plan == plan and shown.message() == "{color}Redone: Copy {words}"
}

test "a copy to an afternoon that could be the night is refused, with both ways to write it" {
  var shown = staffed_day()
  (time, night, afternoon): (Str, Str, Str) =
    each(("2:00-5:00", "02:00", "14:00"), ("6:59-8:00", "06:59", "18:59"))
  shown.press(copying(time))
  expect meeting_names(shown) == "Plenary, Budget, Fisheries" and shown.line("Time").contains(time)
  expect shown.red_text().contains(night) and shown.red_text().contains(afternoon)
  shown.press("\x1514:00-17:00\r")
  expect shown.message().contains("with 8 people: 1 person left out for a clash.")
  shown.press("u" + copying("02:00-05:00"))
  expect shown.message().contains("with 9 people: 1 person newly over the limit.")
  shown.press("u" + copying("7:00-8:00"))
  expect shown.message() == "Copied Plenary as Plenary 2, with 9 people."
}
