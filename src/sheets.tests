import ./model
import ./plan { Booth, Meeting, Plan }
import ./plan_file

test "a sheet tells each booth whom to listen to, and who can't be spared" {
  text = render(Board(plan_file.sample()))
  expect text.starts_with(
    "Plenary\n=======\nSpeeches in EN, FR, DE, ES, PL.\nNOT COVERED: 1 pair of"
  )
  expect text.contains("""
    DE booth, for 60 listeners
       ! Jonas Weber speaks DE, and understands EN, FR.
           Needed by 60 listeners, for PL→DE.
         Petra Vogel speaks DE, and understands FR, ES.
      From EN: direct (Jonas Weber)
      From FR: direct (Jonas Weber or Petra Vogel)
      From DE: nothing to interpret
      From ES: direct (Petra Vogel)
      From PL: relay (Jonas Weber), listening to the EN booth (Alice Hart)
    """)
  expect text.contains("  !! Alice Hart speaks") and text.contains("  From PL: NOT COVERED")
  expect text.contains("Off duty\n========\nBeatriz Lopes speaks PT, ES, and understands FR.")
}

test "everyone is on the sheets once, and the marks and gaps are the model's" (seed: u64) {
  made = model.random_plan(seed)
  text = render(Board(made))
  for person in made.people {
    is_key = made.meetings.any(
      meeting => not model.pairs_lost_without(made.people, meeting, person.name).is_empty()
    )
    expect text.count("{person.name} speaks") == 1
      and text.contains("! {person.name} speaks") == is_key
  }

  var gaps = 0
  for meeting in made.meetings {
    pairs = meeting.booths.sum(booth => meeting.spoken.count(from => from != booth.language))
    gaps += pairs - model.covered_pairs(made.people, meeting).size
  }

  expect text.count(": NOT COVERED") == gaps
}

// Returns the lines under a booth's title, on this meeting's sheet.
fn booth_lines(text: Str, meeting: Meeting, booth: Booth) -> List<Text> {
  (_, some(sheet)) = text.cut_text("{meeting.name}\n=") else panic("no {meeting.name} in\n{text}")
  title = "\n{booth.language} booth, for {booth.listeners.with_noun("listener", "listeners")}\n"
  (_, some(rest)) = sheet.cut_text(title) else panic("no {title} in\n{sheet}")
  rest.cut_text("\n\n").0.lines().map(line => copy line.trim())
}

// Returns each thing that a sheet could rightly tell this booth about this language.
fn right_instructions(made: Plan, meeting: Meeting, from: Str, to: Str) -> List<Text> {
  if from == to { return ["nothing to interpret"] }
  direct = model.interpreters(made.people, meeting, from, to)
  if not direct.is_empty() { return ["direct ({direct.join(" or ")})"] }
  relays = model.relays(made.people, meeting, from, to)
  if relays.is_empty() { return ["NOT COVERED"] }
  relays.map(relay => {
    (takers, givers) = (relay.takers.join(" or "), relay.givers.join(" or "))
    "relay ({takers}), listening to the {relay.through} booth ({givers})"
  })
}

test "a sheet names a booth that can give each relay, and everyone at both ends" (seed: u64) {
  made = each(model.random_plan(seed), model.busy_plan(seed))
  text = render(Board(made))
  for meeting in made.meetings {
    for booth in meeting.booths {
      lines = booth_lines(text, meeting, booth).filter(line => line.starts_with("From "))
      expect lines.size == meeting.spoken.size
      for column, from in meeting.spoken {
        right = right_instructions(made, meeting, from, booth.language)
        expect right.any(words => lines[column] == "From {from}: {words}")
      }
    }
  }
}

test "a booth's people have the model's marks, listeners and pairs" (seed: u64, pick: u8) {
  var made = each(model.random_plan(seed), model.busy_plan(seed))
  made.many_listeners = model.close_threshold(made, pick)
  text = render(Board(made))
  expect text.contains("!! means that {made.many_listeners} or more")
  for meeting in made.meetings {
    absences = model.absences(made.people, meeting)
    for booth in meeting.booths {
      var expected = List<Text>()
      for absence in absences.filter(one => one.booth == booth.language) {
        expected.push(copy "{model.sign([absence], made.many_listeners)} {absence.name}".trim())
        if absence.pairs.is_empty() { continue }

        // The sheets list pairs booth by booth.
        pairs = absence.pairs
          .sorted_by(((_, to)) => meeting.booths.find_where(other => other.language == to) else 0)
          .map(((from, to)) => "{from}→{to}")
        count = absence.listeners.with_noun("listener", "listeners")
        expected.push("Needed by {count}, for {pairs.join(", ")}.")
      }

      if expected.is_empty() { expected.push("Nobody is in this booth.") }
      team = booth_lines(text, meeting, booth).filter(line => not line.starts_with("From "))
      expect team.map(line => copy line.cut_text(" speaks ").0) == expected
    }
  }
}

test "a day's sheets list everyone's seats in time order and their hours, or else off duty" (
  seed: u64,
) {
  made = model.day_plan(seed)
  text = render(Board(made))
  (_, listing) = text.cut_text("Seats and hours\n===============\n")
  expect (listing is not none) == made.meetings.any(meeting => meeting.time is not none)
  (seated, some(off_duty)) = (listing else return).cut_text("\nOff duty\n") else panic("no list")
  var expected = List<Text>()
  for person in made.people {
    expect off_duty.contains("{person.name} speaks") == person.seats.is_empty()
    if person.seats.is_empty() { continue }
    places = person.seats.sorted_by(seat => model.busy_minutes(made, seat.meeting)).map(seat => {
      time = made.meetings.first_where(meeting => meeting.name == seat.meeting)?.time
      "{seat.meeting} {seat.booth} {time.map(span => "at {span}") else "(no time)"}"
    })

    minutes = model.minutes_worked(made, person)
    hours = "{minutes / 60}:{(minutes % 60).zero_pad(2)} hours"
    is_over = model.is_over(made, person)
    flag = if is_over { ", OVER the daily limit of {made.daily_limit}" } else { "" }
    expected.push("{person.name}: {places.join(", then ")}. {hours}{flag}.")
    rows = text.lines().filter(line => line.contains("{person.name} speaks"))
    expect rows.map(row => row.contains("OVER")) == List.filled(person.seats.size, is_over)
  }

  if expected.is_empty() { expected.push("Nobody has a seat.") }
  expect seated.trim_end() == expected.join("\n")
}
