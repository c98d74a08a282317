test "a copy comes last, and seats each of the team in the same booth" {
  var plan = two_sittings()
  plan.add_person(Interpreter { name: "Tom", speaks: ["EN"] })
  before = copy plan.meetings
  time = Span.read(each("15:00-16:00", "8:00-9:00"))
  plan.copy_meeting(1, "Evening", time)
  expect plan.meetings == before + [Meeting { ..plenary, name: "Evening", time }]
  expect plan.people.map(person => person.seats)
    == [[english, afternoon, Seat { meeting: "Evening", booth: "FR" }], []]
}

test "someone whose seat clashes with a copy keeps it, and is left out of the copy" {
  var plan = two_sittings()
  plan.add_person(luc)
  plan.copy_meeting(0, "Again", Span.read("14:59-16:00"))
  expect plan.people.map(person => person.seats)
    == [[english, afternoon], [french, Seat { ..french, meeting: "Again" }]]
}

test "a copy that clashes with its original has nobody" {
  var plan = each(two_sittings(), plan_with([ann, luc]))
  before = copy plan.people
  plan.copy_meeting(0, "Again", Span.read(each("8:00-9:01", "")))
  expect plan.people == before and plan.meetings.last()?.name == "Again"
}

test "a copy needs a name of its own" {
  var plan = two_sittings()
  time = Span.read("18:00-19:00")
  expect plan.copy_meeting(0, each("Plenary", "BUDGET"), time) fails Refusal.name_taken(_)
  expect plan.copy_meeting(0, "\u{200b}", time) fails Refusal.unreadable_name
  expect plan == two_sittings()
}
