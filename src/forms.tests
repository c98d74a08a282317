import ./model
import ./plan_file

fn submitted(subject: Subject, values: [Str]) -> Plan {
  var form = Form(plan_file.sample(), subject)
  for index, value in values { form.fields[index].value = value }
  form.submit(plan_file.sample())
}

fn mistake_in(subject: Subject, values: [Str]) -> Text {
  _ = submitted(subject, values) catch mistake { return mistake.message }
  "it was accepted"
}

test "languages can be typed in either case, with spaces or commas" {
  expect submitted(:new_person(none), [" Ola ", "pl", "en, pt-br  DE"]).people.last()
    == Interpreter { name: "Ola", speaks: ["PL"], understands: ["EN", "PT-BR", "DE"] }
  expect submitted(:new_meeting, ["Press", "fr", "en 12,"]).meetings.last()
    == Meeting { name: "Press", spoken: ["FR"], booths: [Booth { language: "EN", listeners: 12 }] }
}

test "a new person takes the offered seat only if they speak its language" {
  seat = Seat { meeting: "Budget", booth: "FR" }
  expect submitted(:new_person(seat), ["Ola"]).people.last()?.seats == [seat]
  expect submitted(:new_person(seat), ["Ola", "PL", "FR"]).people.last()?.seats == []
}

test "each mistake is explained" {
  expect mistake_in(:new_person(none), [" ", "EN"]).starts_with("Type a name")
  expect mistake_in(:new_person(none), ["\u{200b}", "EN"]).starts_with("A name can't be invisible")
  expect mistake_in(:new_person(none), ["Ola", "español"]).starts_with("español isn't a language")
  expect mistake_in(:new_person(none), ["tom reed", "EN"]) == "The name Tom Reed is already taken."
  expect mistake_in(:person(0), ["Alice", "DE"]).contains("can't be in the EN booth")
  expect mistake_in(:new_meeting, ["A", "", each("EN", "EN 1,200", "EN 1 FR 2")])
    .starts_with("Write each")
  expect mistake_in(:many_listeners, [each("", "0", "-4", "1.5", "99999999999999999999")])
    .starts_with("Listeners have")
}

test "a name that reads like a colleague's can't be typed in" {
  typed: Str = each("Tom  Reed", "Tom\u{a0}Reed", "Tom Reed\u{200b}")
  expect mistake_in(each(Subject.new_person(none), :person(0)), [typed, "EN", ""])
    == "The name Tom Reed is already taken."
}

test "a form that's submitted as it opened changes nothing" (seed: u64) {
  made = each(model.random_plan(seed), model.day_plan(seed))
  for id in 0..made.people.size { expect Form(made, :person(id)).submit(made) == made }
  for index in 0..made.meetings.size { expect Form(made, :meeting(index)).submit(made) == made }
  expect Form(made, :many_listeners).submit(made) == made
  expect Form(made, :daily_limit).submit(made) == made
}

test "whatever is typed is refused, or makes a plan that can be saved" (a: Text, b: Text, c: Text) {
  made = submitted(each(Subject.person(0), :meeting(0)), [a, b, c]) catch _ { return }
  expect plan_file.decode(plan_file.encode(made)) == made
}

// Returns the time that the form gives to its meeting, or else its mistake.
fn outcome_of_time(subject: Subject, typed: Str) -> Text {
  values: List<Str> = if subject is :copy_of(_) {
    ["Press", typed]
  } else {
    ["Press", "", "", typed]
  }

  made = submitted(subject, values) catch mistake { return mistake.message }
  made.meetings.first_where(meeting => meeting.name == "Press")?.time?.text() else "no time"
}

test "every form takes a start as it's typed, unless it may mean the afternoon" (pick: u8) {
  subject = each(Subject.new_meeting, :meeting(1), :copy_of(1))
  (minutes, space) = ((pick % 60).zero_pad(2), ["", " ", "\u{a0}"][pick % 3])
  for hour in 0..24 {
    in_full = "{hour.zero_pad(2)}:{minutes}"
    expect outcome_of_time(subject, "{space}{in_full}-24:00") == "{in_full}-24:00"
    outcome = outcome_of_time(subject, "{space}{hour}:{minutes}-24:00")
    if 1 <= hour <= 6 {
      expect outcome.contains(" {in_full} ") and outcome.contains(" {hour + 12}:{minutes} ")
    } else {
      expect outcome == "{in_full}-24:00"
    }
  }
}

test "only a start can be unclear, and it's explained even if the end is wrong too" {
  subject = each(Subject.new_meeting, :meeting(1), :copy_of(1))
  expect outcome_of_time(subject, "0:30-2:00") == "00:30-02:00"
  expect outcome_of_time(subject, each("1:30-4:00", "1:30-1:00", "1:30")).contains("13:30")
}

test "the limit and a saved plan may have a one-digit hour, and that meeting can be renamed" {
  expect submitted(:daily_limit, ["5:00"]).daily_limit.minutes == 5 * 60
  saved = `{"meetings": [{"name": "A", "time": "2:00-5:00", "spoken": [], "booths": []}], `
    + `"interpreters": []}`
  opened = plan_file.decode(saved)
  var form = Form(opened, :meeting(0))
  form.fields[0].value = "B"
  expect form.submit(opened).meetings
      .map(meeting => "{meeting.name} {meeting.time?.text() else ""}")
    == ["B 02:00-05:00"]
}
