const plenary = Meeting {
  name: "Plenary",
  spoken: ["EN", "FR"],
  booths: [Booth { language: "EN", listeners: 20 }, Booth { language: "FR", listeners: 10 }],
}

const english = Seat { meeting: "Plenary", booth: "EN" }
const french = Seat { meeting: "Plenary", booth: "FR" }

fn plan_with(people: [Interpreter]) -> Plan {
  var plan = Plan.new()
  plan.add_meeting(plenary)
  for person in people { plan.add_person(person) }
  plan
}

test "nobody is listed twice, however their name is spelled" {
  var plan = plan_with([Interpreter { name: "Zoë", speaks: ["EN", "FR"], seats: [english] }])
  name: Name = each("Zoë", "ZOË", " zoë ", "Zoe\u{308}")
  expect plan.add_person(Interpreter {
    name,
    speaks: ["FR"],
    seats: [french],
  }) fails Refusal.name_taken("Zoë")

  expect plan.people.size == 1
}

test "someone who's seated can't join another meeting under a name that reads the same" {
  var plan = plan_with([Interpreter { ..ann, name: "Ann Lee" }, luc])
  plan.add_meeting(Meeting { ..plenary, name: "Budget" })
  name: Name = each("Ann  Lee", "Ann\u{a0}Lee", "Ann Lee\u{200b}")
  double = Interpreter { ..ann, name, seats: [Seat { meeting: "Budget", booth: "EN" }] }
  expect plan.add_person(double) fails Refusal.name_taken("Ann Lee")
  expect plan.replace_person(1, double) fails Refusal.name_taken("Ann Lee")
}

test "a name can't be invisible, run backward or break a line of the sheets" {
  var plan = plan_with([])
  name: Name = each("\u{200b}", " \u{feff}\u{3164}", "\u{202e}eeL nnA", "Ann\u{2028}Lee")
  expect plan.add_person(Interpreter { ..ann, name }) fails Refusal.unreadable_name
  expect plan.add_meeting(Meeting { ..plenary, name }) fails Refusal.unreadable_name
}

test "a name is free again once its owner is renamed or removed" {
  var plan = plan_with([ann, luc])
  plan.replace_person(0, Interpreter { ..ann, name: "Anne" })
  plan.add_person(ann)
  plan.remove_person(1)
  plan.add_person(luc)
  expect plan.people.map(person => person.name) == ["Anne", "Ann", "Luc"]
  expect plan.add_person(Interpreter { ..ann, name: "ANNE" }) fails Refusal.name_taken("Anne")
}

test "an interpreter speaks something, and lists each language once" {
  expect plan_with([Interpreter { name: "Ann", speaks: [] }]) fails Refusal.speaks_nothing("Ann")
  expect plan_with([
    Interpreter { name: "Ann", speaks: ["EN"], understands: ["EN"] },
  ]) fails Refusal.repeated_language("EN")
}

test "a meeting has its own name, and one booth at most for a language" {
  var plan = plan_with([])
  expect plan.add_meeting(Meeting { ..plenary, name: "plenary" }) fails Refusal.name_taken(_)
  expect plan.add_meeting(Meeting {
    ..plenary,
    name: "B",
    booths: plenary.booths + plenary.booths,
  }) fails Refusal.repeated_language("EN")

  expect plan.add_meeting(Meeting {
    ..plenary,
    name: "B",
    spoken: ["FR", "FR"],
  }) fails Refusal.repeated_language("FR")
}

test "a move gives up the old seat" {
  var plan = plan_with([Interpreter { name: "Ann", speaks: ["EN", "FR"], seats: [english] }])
  plan.apply(:move(0, french))
  expect plan.people[0].seats == [french]
  plan.apply(:leave(0, "Plenary"))
  expect plan.people[0].seats.is_empty()
}

test "a swap is made for both people or for neither" {
  var plan = plan_with([
    Interpreter { name: "Ann", speaks: ["EN", "FR"], seats: [english] },
    Interpreter { name: "Luc", speaks: ["FR"], seats: [french] },
    Interpreter { name: "Tom", speaks: ["EN"] },
  ])
  (first, second) = (Offer { id: 0, seat: english }, Offer { id: 1, seat: french })
  expect plan.apply(each(:swap(first, second), :swap(second, first))) fails Refusal.does_not_speak(
    "Luc",
    "EN",
  )
  expect plan.people.map(person => person.seats) == [[english], [french], []]
  plan.apply(:swap(first, Offer { id: 2 }))
  expect plan.people.map(person => person.seats) == [[], [french], [english]]
}

const ann = Interpreter { name: "Ann", speaks: ["EN"], seats: [english] }
const luc = Interpreter { name: "Luc", speaks: ["FR"], seats: [french] }

test "a person can be edited, but not into a colleague or out of their booth's language" {
  var plan = plan_with([ann, luc])
  plan.replace_person(0, Interpreter { ..ann, name: "ANN", understands: ["PL"] })
  expect plan.people[0].understands == ["PL"]
  expect plan.replace_person(0, Interpreter { ..ann, name: "luc" }) fails Refusal.name_taken("Luc")
  expect plan.replace_person(1, Interpreter { ..luc, speaks: ["EN"] }) fails Refusal.does_not_speak(
    "Luc",
    "FR",
  )
  plan.remove_person(0)
  expect plan.people == [luc]
}

test "people follow a meeting that's renamed, and go off duty if their booth closes" {
  var plan = plan_with([ann, luc])
  plan.replace_meeting(0, Meeting { ..plenary, name: "Opening", booths: [plenary.booths[0]] })
  expect plan.people.map(person => person.seats) == [[Seat { meeting: "Opening", booth: "EN" }], []]
}

test "removing a meeting frees its people, and nobody else" {
  var plan = plan_with([ann, luc])
  plan.add_meeting(Meeting { ..plenary, name: "Budget" })
  budget = Seat { meeting: "Budget", booth: "FR" }
  plan.apply(:move(1, budget))
  expect plan.replace_meeting(0, Meeting { ..plenary, name: "Budget" }) fails Refusal.name_taken(_)
  plan.remove_meeting(0)
  expect plan.people.map(person => person.seats) == [[], [budget]]
}

const afternoon = Seat { meeting: "Budget", booth: "FR" }

// Ann is in the Plenary's EN booth until noon, and then in Budget's FR booth.
fn two_sittings() -> Plan {
  var plan = Plan.new()
  plan.add_meeting(Meeting { ..plenary, time: Span.read("9:00-12:00") })
  plan.add_meeting(Meeting { ..plenary, name: "Budget", time: Span.read("12:00-15:00") })
  plan.add_person(Interpreter { name: "Ann", speaks: ["EN", "FR"], seats: [english, afternoon] })
  plan
}

test "a person's seats can't clash, and their languages have to suit all of them" {
  var plan = two_sittings()
  both = copy plan.people[0]
  again: Seat = each(english, french)
  expect plan.replace_person(0, Interpreter {
    ..both,
    seats: both.seats + [again],
  }) fails Refusal.clash(_, _, _)

  speaks: List<Language> = [each("EN", "FR")]
  expect plan.replace_person(0, Interpreter { ..both, speaks }) fails Refusal.does_not_speak(_, _)
}

test "a time that makes seats clash takes away the one in the edited meeting" {
  var plan = two_sittings()
  plan.replace_meeting(0, Meeting { ..plenary, name: "Opening", time: Span.read("15:00-16:00") })
  expect plan.people[0].seats == [Seat { ..english, meeting: "Opening" }, afternoon]
  plan.replace_meeting(0, Meeting { ..plenary, time: Span.read(each("14:59-16:00", "")) })
  expect plan.people[0].seats == [afternoon]
}

test "a swap that would leave a clash is refused" {
  var plan = two_sittings()
  plan.add_person(Interpreter { name: "Luc", speaks: ["EN", "FR"], seats: [french] })
  swap = Change.swap(Offer { id: 0, seat: afternoon }, Offer { id: 1, seat: french })
  expect plan.apply(swap) fails Refusal.clash("Ann", english, french)
}

test "the people of a meeting that's removed keep their other seats" {
  var plan = two_sittings()
  plan.remove_meeting(1)
  expect plan.people[0].seats == [english]
}

test "a copy comes last, and seats each of the team in the same booth" {
  var plan = two_sittings()
  plan.add_person(Interpreter { name: "Tom", speaks: ["EN"] })
  before = copy plan.meetings
  time = Span.read(each("15:00-16:00", "8:00-9:00"))
  plan.copy_meeting(1, "Evening", time)
  expect plan.meetings == before + [Meeting { ..plenary, name: "Evening", time }]
  expect plan.people.map(person => person.seats)
    == [[english, afternoon, Seat { meeting: "Evening", booth: "FR" }], []]
}

test "someone whose seat clashes with a copy keeps it, and is left out of the copy" {
  var plan = two_sittings()
  plan.add_person(luc)
  plan.copy_meeting(0, "Again", Span.read("14:59-16:00"))
  expect plan.people.map(person => person.seats)
    == [[english, afternoon], [french, Seat { ..french, meeting: "Again" }]]
}

test "a copy that clashes with its original has nobody" {
  var plan = each(two_sittings(), plan_with([ann, luc]))
  before = copy plan.people
  plan.copy_meeting(0, "Again", Span.read(each("8:00-9:01", "")))
  expect plan.people == before and plan.meetings.last()?.name == "Again"
}

test "a copy needs a name of its own" {
  var plan = two_sittings()
  time = Span.read("18:00-19:00")
  expect plan.copy_meeting(0, each("Plenary", "BUDGET"), time) fails Refusal.name_taken(_)
  expect plan.copy_meeting(0, "\u{200b}", time) fails Refusal.unreadable_name
  expect plan == two_sittings()
}

expect ["EN", "PT-BR", "ES-419"].all(code => is_language_code(code))
expect not ["", "en", "12", "E N", "É"].any(code => is_language_code(code))
expect is_name("李 明") and not ["", " ", "a\nb", "\x1b[2J", "\u{9b}2J"].any(name => is_name(name))
