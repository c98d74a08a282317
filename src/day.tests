// Plans a day from the keyboard, in a window of 80 by 24.
import ./model
import ./plan { Booth, Interpreter, Meeting, Plan, Seat }
import ./plan_file
import ./scenes { day, limiting, second_seat, staffed_day, timing }
import ./screen { Screen, escape }
import ./sheets
import ./times

test "a meeting's time is on its tab while it's shown, on its sheet and in the file" {
  var shown = day()
  expect shown.line("Plenary") == "1 Plenary 09:00-12:00 ✗1 !! 2 Budget 3 Fisheries !"
  shown.press("2")
  expect shown.line("Plenary") == "1 Plenary ✗1 !! 2 Budget 14:00-17:00 3 Fisheries !"
  expect plan_file.decode(plan_file.encode(shown.state.board.plan)) == shown.state.board.plan
  shown.press(timing(3, " "))
  text = sheets.render(shown.state.board)
  expect text.starts_with("Plenary\n=======\nTime: 09:00-12:00.\nSpeeches in")
  expect text.contains("Budget\n======\nTime: 14:00-17:00.\n")
  expect text.contains("Fisheries\n=========\nNo time is set.\n")
}

test "a long name doesn't hide a meeting's time" {
  var shown = day()
  shown.press("3e{" and Aquaculture".repeat(6)}\r\r\r\r")
  expect shown.line("Fisheries").contains("… 11:00-15:00 !")
}

test "a wrong time is refused, and the form stays open" {
  var shown = Screen()
  wrong: Str = each("12:00-09:00", "09:00-09:00", "9:60-11:00", "22:00-24:01", "09:00", "morning")
  shown.press(timing(1, wrong))
  expect shown.shows("Write the time as") and shown.state.board.plan == plan_file.sample()
  shown.press("\x159:00-24:00\r")
  expect shown.state.dialog is none and shown.shows("Plenary 09:00-24:00")
}

test "a meeting's off-duty list has everyone with no seat in it or in one that clashes" {
  var shown = day()
  budget: List<Text> = plan_file.sample().people[8..14].map(person => person.name)
  expect shown.off_duty() == budget + ["Beatriz Lopes", "Hanna Roth"]
  shown.press("3")
  expect shown.off_duty() == ["Beatriz Lopes", "Hanna Roth"]
}

test "on any day, the off-duty lists are the model's" (seed: u64) {
  made = model.day_plan(seed)
  var shown = Screen(made)
  for meeting in made.meetings {
    free = made.people.filter(
      person => not person.seats.any(seat => model.overlap(made, seat.meeting, meeting.name))
    )
    expect shown.off_duty().join(" ") == free.map(person => person.name).join(" ")
    shown.press("\t")
  }
}

const agnes = "Agnès Nowak"
const both_seats = "Plenary FR at 09:00-12:00, then Budget FR at 14:00-17:00. 6:00 hours."

test "the first suggestion gives Agnès a second seat, and she's marked in each meeting by itself" {
  var shown = staffed_day()
  expect shown.state.board.surveys[0].gap_count() == 0 and shown.shows(both_seats)
  expect shown.line(agnes) == "! Agnès Nowak en fr de pl 45 depend ┃"
  shown.press("2")
  expect shown.line(agnes) == "Agnès Nowak en fr de ┃"
  shown.choose(agnes)
  expect shown.shows(both_seats)
}

test "Sam is never offered a clash, and a move names both seats that he'd give up" {
  var shown = day()
  shown.choose("FR booth")
  shown.press("\r")
  shown.choose("Sam Okafor")
  shown.press("\r")
  expect shown.places("Sam Okafor") == ["Budget EN", "Plenary FR"]
  shown.press("2")
  shown.choose("Sam Okafor")
  shown.press("e\r\x15EN\r\r")
  expect shown.shows("Sam Okafor can't be in the FR booth")
  shown.press(escape)
  shown.press("3")
  shown.choose("Grace Lim")
  shown.press("\r")
  expect shown.offered().has("Swap Grace Lim (Fisheries EN) and Nora Quinn (Budget EN)")
  expect not shown.offered().any(offer => offer.contains("Sam"))
  shown.press(escape)
  shown.press("3\r")
  shown.choose("Move Sam Okafor (Budget EN and Plenary FR) to Fisheries EN")
  shown.press("\r")
  expect shown.places("Sam Okafor") == ["Fisheries EN"]
  expect shown.shows("Fisheries EN at 11:00-15:00. 4:00 hours.")
}

test "going off duty or removing a meeting takes one seat, and removing a person takes all" {
  var shown = staffed_day()
  shown.press("2")
  shown.choose(agnes)
  shown.press("\r")
  shown.choose("Take Agnès Nowak (Budget FR) off duty")
  shown.press("\r")
  expect shown.places(agnes) == ["Plenary FR"] and shown.shows("off duty for this meeting")
  expect shown.shows("Plenary FR at 09:00-12:00. 3:00 hours.")
  shown.press("uX")
  expect shown.shows("Removed Budget from the plan: 6 people sent off duty.")
  expect shown.places(agnes) == ["Plenary FR"]
  shown.press("u")
  shown.choose(agnes)
  shown.press("x")
  expect shown.state.meeting_index == 1
    and shown.shows("Removed Agnès Nowak from the plan: 1 pair lost.")
  expect not sheets.render(shown.state.board).contains(agnes)
}

test "a long day's seats are all listed, below the lanes and in a move that gives them up" {
  var made = Plan.new(), seats = List<Seat>()
  booths: List<Booth> = [Booth { language: "EN", listeners: 5 }]
  for hour in reverse 8..20 {
    meeting = Meeting {
      name: "Panel{hour}",
      spoken: ["FR"],
      booths,
      time: times.Span.read("{hour}:00-{hour}:30"),
    }

    made.add_meeting(meeting)
    seats.push(Seat { meeting: meeting.name, booth: "EN" })
  }

  made.add_meeting(Meeting { name: "Summit", spoken: ["FR"], booths })
  made.add_person(Interpreter { name: "Ann", speaks: ["EN"], understands: ["FR"], seats })
  var shown = Screen(made)
  shown.choose("Ann")
  expect shown.line("Panel8 EN").starts_with("Panel8 EN at 08:00-08:30, then Panel9")
  expect shown.shows("19:00-19:30.") and shown.shows("6:00 hours.")
  shown.press("\r")
  expect seats.all(seat => shown.highlighted().contains(seat.meeting))
    and shown.shows("12 pairs lost")
}

test "a longer meeting puts Agnès over the limit, and one that clashes takes her seat" {
  var shown = staffed_day()
  shown.press(timing(1, "09:00-14:00"))
  expect shown.message() == "red: Edited: 1 person newly over the limit. Press u to undo that."
  expect shown.line(agnes) == "▲! Agnès Nowak en fr de pl ▲ over 45 depend ┃"
  shown.press("2")
  shown.choose(agnes)
  expect shown.line(agnes) == "▲ Agnès Nowak en fr de ▲ over ┃"
  expect shown.shows("8:00 hours, OVER") and shown.places(agnes) == ["Budget FR", "Plenary FR"]

  shown.press("u" + timing(1, each("09:00-14:01", "")))
  expect shown.message()
    == "red: Edited: 1 pair lost, 1 person sent off duty. Press u to undo that."
  expect shown.places(agnes) == ["Budget FR"] and shown.cell("ES", "PL") == "✗"
  shown.press("2")
  expect not shown.shows("▲")
  shown.press("u")
  expect shown.places(agnes) == ["Budget FR", "Plenary FR"]
}

test "h sets the limit, counts those newly over it, and can be undone" {
  var shown = staffed_day()
  shown.press("h")
  expect shown.line("Hours").contains("7:00")
  shown.press(escape)
  shown.press(limiting("6:00"))
  expect shown.message() == "" and not shown.shows("▲")
  shown.press(limiting("5:59"))
  expect shown.message() == "red: Edited: 1 person newly over the limit. Press u to undo that."
  shown.press(limiting("3:00"))
  expect shown.message() == "red: Edited: 5 people newly over the limit. Press u to undo that."
  shown.press("uu")
  expect shown.state.board.plan.daily_limit.text() == "6:00" and not shown.shows("▲")
}

test "a wrong limit is refused, and the form stays open" {
  var shown = Screen()
  shown.press(limiting(each("0:00", "24:01", "7", "")))
  expect shown.shows("Write the limit as") and shown.state.board.plan == plan_file.sample()
  right: Str = each("0:01", "24:00")
  shown.press("\x15{right}\r")
  expect shown.state.dialog is none and shown.state.board.plan.daily_limit.text() == right
}

test "someone who's added to a meeting that's longer than the limit is counted" {
  var shown = day()
  shown.press(limiting("2:00") + "aOla\r\r\r")
  expect shown.message() == "red: Edited: 1 person newly over the limit. Press u to undo that."
}

test "in any window, the rows flag everyone who's over the limit, and nobody else" (seed: u64) {
  made = model.day_plan(seed)
  var shown = Screen(made, (each(12, 80), 60))
  for meeting in made.meetings {
    for person in made.people {
      if not person.is_in(meeting.name) and not shown.off_duty().has(person.name) { continue }
      expect shown.line(person.name).starts_with("▲") == model.is_over(made, person)
    }

    shown.press("\t")
  }
}

test "suggestions keep to the limit, and a move by hand warns of it in red" {
  var shown = day()
  shown.press(limiting("6:00") + "s")
  expect shown.offered()[0] == second_seat and not shown.shows("over the daily limit")
  shown.press(escape)
  shown.press(limiting("5:59") + "s")
  expect shown.offered()[0] == "Swap Agnès Nowak (Budget FR) and Claire Dubois (Plenary FR)"
  for outcome in shown.menu().effects {
    expect model.people_after(shown.state.board.plan, outcome.change)
      .all(person => person.seats.size <= 1)
  }

  shown.press(escape)
  shown.choose("FR booth")
  shown.press("\r")
  shown.choose(second_seat)
  expect shown.red_text().contains("Agnès Nowak would be over the daily limit, with 6:00 hours")
  shown.press("\r")
  expect shown.line(agnes).starts_with("▲! Agnès")
  expect sheets.render(shown.state.board).contains("6:00 hours, OVER the daily limit of 5:59.")
}

test "once there are times, an empty menu and the off-duty list speak of the limit and of clashes" {
  var shown = Screen(Plan.new())
  shown.press("nPress\rFR\rEN 8\r9:00-10:00\rs")
  expect shown.menu_text().contains(
    "No single move or swap helps both this meeting and the whole plan "
      + "without losing a pair or going over the daily limit."
  )

  shown.press(escape)
  shown.choose("Off duty")
  expect shown.details()
    == ["These interpreters have no seat in this meeting, or in one that clashes."]
  shown.press("aAnn\rEN\rFR\r")
  expect shown.details().last() == "No seat. 0:00 hours."
}
