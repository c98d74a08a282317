// The tests in plan/ start from these people and plans too.
const plenary = Meeting {
  name: "Plenary",
  spoken: ["EN", "FR"],
  booths: [Booth { language: "EN", listeners: 20 }, Booth { language: "FR", listeners: 10 }],
}

const english = Seat { meeting: "Plenary", booth: "EN" }
const french = Seat { meeting: "Plenary", booth: "FR" }
const afternoon = Seat { meeting: "Budget", booth: "FR" }

const ann = Interpreter { name: "Ann", speaks: ["EN"], seats: [english] }
const luc = Interpreter { name: "Luc", speaks: ["FR"], seats: [french] }

fn plan_with(people: [Interpreter]) -> Plan {
  var plan = Plan.new()
  plan.add_meeting(plenary)
  for person in people { plan.add_person(person) }
  plan
}

// Ann is in the Plenary's EN booth until noon, and then in Budget's FR booth.
fn two_sittings() -> Plan {
  var plan = Plan.new()
  plan.add_meeting(Meeting { ..plenary, time: Span.read("9:00-12:00") })
  plan.add_meeting(Meeting { ..plenary, name: "Budget", time: Span.read("12:00-15:00") })
  plan.add_person(Interpreter { name: "Ann", speaks: ["EN", "FR"], seats: [english, afternoon] })
  plan
}

test "a name can't be invisible, run backward or break a line of the sheets" {
  var plan = plan_with([])
  name: Name = each("\u{200b}", " \u{feff}\u{3164}", "\u{202e}eeL nnA", "Ann\u{2028}Lee")
  expect plan.add_person(Interpreter { ..ann, name }) fails Refusal.unreadable_name
  expect plan.add_meeting(Meeting { ..plenary, name }) fails Refusal.unreadable_name
}

expect ["EN", "PT-BR", "ES-419"].all(code => is_language_code(code))
expect not ["", "en", "12", "E N", "É"].any(code => is_language_code(code))
expect is_name("李 明") and not ["", " ", "a\nb", "\x1b[2J", "\u{9b}2J"].any(name => is_name(name))
