const plenary = Meeting {
  name: "Plenary",
  spoken: ["EN", "FR"],
  booths: [Booth { language: "EN", listeners: 20 }, Booth { language: "FR", listeners: 10 }],
}

const english = Seat { meeting: "Plenary", booth: "EN" }
const french = Seat { meeting: "Plenary", booth: "FR" }

fn plan_with(people: [Interpreter]) -> Plan {
  var plan = Plan.new()
  plan.add_meeting(plenary)
  for person in people { plan.add_person(person) }
  plan
}

test "a name can't be invisible, run backward or break a line of the sheets" {
  var plan = plan_with([])
  name: Name = each("\u{200b}", " \u{feff}\u{3164}", "\u{202e}eeL nnA", "Ann\u{2028}Lee")
  expect plan.add_person(Interpreter { ..ann, name }) fails Refusal.unreadable_name
  expect plan.add_meeting(Meeting { ..plenary, name }) fails Refusal.unreadable_name
}

test "a move gives up the old seat" {
  var plan = plan_with([Interpreter { name: "Ann", speaks: ["EN", "FR"], seats: [english] }])
  plan.apply(:move(0, french))
  expect plan.people[0].seats == [french]
  plan.apply(:leave(0, "Plenary"))
  expect plan.people[0].seats.is_empty()
}

test "a swap is made for both people or for neither" {
  var plan = plan_with([
    Interpreter { name: "Ann", speaks: ["EN", "FR"], seats: [english] },
    Interpreter { name: "Luc", speaks: ["FR"], seats: [french] },
    Interpreter { name: "Tom", speaks: ["EN"] },
  ])
  (first, second) = (Offer { id: 0, seat: english }, Offer { id: 1, seat: french })
  expect plan.apply(each(:swap(first, second), :swap(second, first))) fails Refusal.does_not_speak(
    "Luc",
    "EN",
  )
  expect plan.people.map(person => person.seats) == [[english], [french], []]
  plan.apply(:swap(first, Offer { id: 2 }))
  expect plan.people.map(person => person.seats) == [[], [french], [english]]
}

const ann = Interpreter { name: "Ann", speaks: ["EN"], seats: [english] }
const luc = Interpreter { name: "Luc", speaks: ["FR"], seats: [french] }

const afternoon = Seat { meeting: "Budget", booth: "FR" }

// Ann is in the Plenary's EN booth until noon, and then in Budget's FR booth.
fn two_sittings() -> Plan {
  var plan = Plan.new()
  plan.add_meeting(Meeting { ..plenary, time: Span.read("9:00-12:00") })
  plan.add_meeting(Meeting { ..plenary, name: "Budget", time: Span.read("12:00-15:00") })
  plan.add_person(Interpreter { name: "Ann", speaks: ["EN", "FR"], seats: [english, afternoon] })
  plan
}

test "a swap that would leave a clash is refused" {
  var plan = two_sittings()
  plan.add_person(Interpreter { name: "Luc", speaks: ["EN", "FR"], seats: [french] })
  swap = Change.swap(Offer { id: 0, seat: afternoon }, Offer { id: 1, seat: french })
  expect plan.apply(swap) fails Refusal.clash("Ann", english, french)
}

test "a copy comes last, and seats each of the team in the same booth" {
  var plan = two_sittings()
  plan.add_person(Interpreter { name: "Tom", speaks: ["EN"] })
  before = copy plan.meetings
  time = Span.read(each("15:00-16:00", "8:00-9:00"))
  plan.copy_meeting(1, "Evening", time)
  expect plan.meetings == before + [Meeting { ..plenary, name: "Evening", time }]
  expect plan.people.map(person => person.seats)
    == [[english, afternoon, Seat { meeting: "Evening", booth: "FR" }], []]
}

test "someone whose seat clashes with a copy keeps it, and is left out of the copy" {
  var plan = two_sittings()
  plan.add_person(luc)
  plan.copy_meeting(0, "Again", Span.read("14:59-16:00"))
  expect plan.people.map(person => person.seats)
    == [[english, afternoon], [french, Seat { ..french, meeting: "Again" }]]
}

test "a copy that clashes with its original has nobody" {
  var plan = each(two_sittings(), plan_with([ann, luc]))
  before = copy plan.people
  plan.copy_meeting(0, "Again", Span.read(each("8:00-9:01", "")))
  expect plan.people == before and plan.meetings.last()?.name == "Again"
}

test "a copy needs a name of its own" {
  var plan = two_sittings()
  time = Span.read("18:00-19:00")
  expect plan.copy_meeting(0, each("Plenary", "BUDGET"), time) fails Refusal.name_taken(_)
  expect plan.copy_meeting(0, "\u{200b}", time) fails Refusal.unreadable_name
  expect plan == two_sittings()
}

expect ["EN", "PT-BR", "ES-419"].all(code => is_language_code(code))
expect not ["", "en", "12", "E N", "É"].any(code => is_language_code(code))
expect is_name("李 明") and not ["", " ", "a\nb", "\x1b[2J", "\u{9b}2J"].any(name => is_name(name))
