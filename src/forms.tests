import ./model
import ./plan_file

fn submitted(subject: Subject, values: [Str]) -> Plan {
  var form = Form(plan_file.sample(), subject)
  for index, value in values { form.fields[index].value = value }
  form.submit(plan_file.sample())
}

fn mistake_in(subject: Subject, values: [Str]) -> Text {
  _ = submitted(subject, values) catch mistake { return mistake.message }
  "it was accepted"
}

test "languages can be typed in either case, with spaces or commas" {
  expect submitted(:new_person(none), [" Ola ", "pl", "en, pt-br  DE"]).people.last()
    == Interpreter { name: "Ola", speaks: ["PL"], understands: ["EN", "PT-BR", "DE"] }
  expect submitted(:new_meeting, ["Press", "fr", "en 12,"]).meetings.last()
    == Meeting { name: "Press", spoken: ["FR"], booths: [Booth { language: "EN", listeners: 12 }] }
}

test "a new person takes the offered seat only if they speak its language" {
  seat = Seat { meeting: "Budget", booth: "FR" }
  expect submitted(:new_person(seat), ["Ola"]).people.last()?.seats == [seat]
  expect submitted(:new_person(seat), ["Ola", "PL", "FR"]).people.last()?.seats == []
}

test "each mistake is explained" {
  expect mistake_in(:new_person(none), [" ", "EN"]).starts_with("Type a name")
  expect mistake_in(:new_person(none), ["\u{200b}", "EN"]).starts_with("A name can't be invisible")
  expect mistake_in(:new_person(none), ["Ola", "español"]).starts_with("español isn't a language")
  expect mistake_in(:new_person(none), ["tom reed", "EN"]) == "The name Tom Reed is already taken."
  expect mistake_in(:person(0), ["Alice", "DE"]).contains("can't be in the EN booth")
  expect mistake_in(:new_meeting, ["A", "", each("EN", "EN 1,200", "EN 1 FR 2")])
    .starts_with("Write each")
  expect mistake_in(:many_listeners, [each("", "0", "-4", "1.5", "99999999999999999999")])
    .starts_with("Listeners have")
}

test "a name that reads like a colleague's can't be typed in" {
  typed: Str = each("Tom  Reed", "Tom\u{a0}Reed", "Tom Reed\u{200b}")
  expect mistake_in(each(Subject.new_person(none), :person(0)), [typed, "EN", ""])
    == "The name Tom Reed is already taken."
}

test "a form that's submitted as it opened changes nothing" (seed: u64) {
  made = each(model.random_plan(seed), model.day_plan(seed))
  for id in 0..made.people.size { expect Form(made, :person(id)).submit(made) == made }
  for index in 0..made.meetings.size { expect Form(made, :meeting(index)).submit(made) == made }
  expect Form(made, :many_listeners).submit(made) == made
  expect Form(made, :daily_limit).submit(made) == made
}

test "whatever is typed is refused, or makes a plan that can be saved" (a: Text, b: Text, c: Text) {
  made = submitted(each(Subject.person(0), :meeting(0)), [a, b, c]) catch _ { return }
  expect plan_file.decode(plan_file.encode(made)) == made
}
