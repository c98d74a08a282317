test "a meeting has its own name, and one booth at most for a language" {
  var plan = plan_with([])
  expect plan.add_meeting(Meeting { ..plenary, name: "plenary" }) fails Refusal.name_taken(_)
  expect plan.add_meeting(Meeting {
    ..plenary,
    name: "B",
    booths: plenary.booths + plenary.booths,
  }) fails Refusal.repeated_language("EN")

  expect plan.add_meeting(Meeting {
    ..plenary,
    name: "B",
    spoken: ["FR", "FR"],
  }) fails Refusal.repeated_language("FR")
}

test "people follow a meeting that's renamed, and go off duty if their booth closes" {
  var plan = plan_with([ann, luc])
  plan.replace_meeting(0, Meeting { ..plenary, name: "Opening", booths: [plenary.booths[0]] })
  expect plan.people.map(person => person.seats) == [[Seat { meeting: "Opening", booth: "EN" }], []]
}

test "a time that makes seats clash takes away the one in the edited meeting" {
  var plan = two_sittings()
  plan.replace_meeting(0, Meeting { ..plenary, name: "Opening", time: Span.read("15:00-16:00") })
  expect plan.people[0].seats == [Seat { ..english, meeting: "Opening" }, afternoon]
  plan.replace_meeting(0, Meeting { ..plenary, time: Span.read(each("14:59-16:00", "")) })
  expect plan.people[0].seats == [afternoon]
}

test "removing a meeting frees its people, and nobody else" {
  var plan = plan_with([ann, luc])
  plan.add_meeting(Meeting { ..plenary, name: "Budget" })
  budget = Seat { meeting: "Budget", booth: "FR" }
  plan.apply(:move(1, budget))
  expect plan.replace_meeting(0, Meeting { ..plenary, name: "Budget" }) fails Refusal.name_taken(_)
  plan.remove_meeting(0)
  expect plan.people.map(person => person.seats) == [[], [budget]]
}

test "the people of a meeting that's removed keep their other seats" {
  var plan = two_sittings()
  plan.remove_meeting(1)
  expect plan.people[0].seats == [english]
}
