test "nobody is listed twice, however their name is spelled" {
  var plan = plan_with([Interpreter { name: "Zoë", speaks: ["EN", "FR"], seats: [english] }])
  name: Name = each("Zoë", "ZOË", " zoë ", "Zoe\u{308}")
  expect plan.add_person(Interpreter {
    name,
    speaks: ["FR"],
    seats: [french],
  }) fails Refusal.name_taken("Zoë")

  expect plan.people.size == 1
}

test "someone who's seated can't join another meeting under a name that reads the same" {
  var plan = plan_with([Interpreter { ..ann, name: "Ann Lee" }, luc])
  plan.add_meeting(Meeting { ..plenary, name: "Budget" })
  name: Name = each("Ann  Lee", "Ann\u{a0}Lee", "Ann Lee\u{200b}")
  double = Interpreter { ..ann, name, seats: [Seat { meeting: "Budget", booth: "EN" }] }
  expect plan.add_person(double) fails Refusal.name_taken("Ann Lee")
  expect plan.replace_person(1, double) fails Refusal.name_taken("Ann Lee")
}

test "a name is free again once its owner is renamed or removed" {
  var plan = plan_with([ann, luc])
  plan.replace_person(0, Interpreter { ..ann, name: "Anne" })
  plan.add_person(ann)
  plan.remove_person(1)
  plan.add_person(luc)
  expect plan.people.map(person => person.name) == ["Anne", "Ann", "Luc"]
  expect plan.add_person(Interpreter { ..ann, name: "ANNE" }) fails Refusal.name_taken("Anne")
}

test "an interpreter speaks something, and lists each language once" {
  expect plan_with([Interpreter { name: "Ann", speaks: [] }]) fails Refusal.speaks_nothing("Ann")
  expect plan_with([
    Interpreter { name: "Ann", speaks: ["EN"], understands: ["EN"] },
  ]) fails Refusal.repeated_language("EN")
}

test "a person can be edited, but not into a colleague or out of their booth's language" {
  var plan = plan_with([ann, luc])
  plan.replace_person(0, Interpreter { ..ann, name: "ANN", understands: ["PL"] })
  expect plan.people[0].understands == ["PL"]
  expect plan.replace_person(0, Interpreter { ..ann, name: "luc" }) fails Refusal.name_taken("Luc")
  expect plan.replace_person(1, Interpreter { ..luc, speaks: ["EN"] }) fails Refusal.does_not_speak(
    "Luc",
    "FR",
  )
  plan.remove_person(0)
  expect plan.people == [luc]
}

test "a person's seats can't clash, and their languages have to suit all of them" {
  var plan = two_sittings()
  both = copy plan.people[0]
  again: Seat = each(english, french)
  expect plan.replace_person(0, Interpreter {
    ..both,
    seats: both.seats + [again],
  }) fails Refusal.clash(_, _, _)

  speaks: List<Language> = [each("EN", "FR")]
  expect plan.replace_person(0, Interpreter { ..both, speaks }) fails Refusal.does_not_speak(_, _)
}
