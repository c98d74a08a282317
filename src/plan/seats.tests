test "a seat has to exist, and be in a language that the person speaks" {
  person = Interpreter { name: "Ann", speaks: ["EN", "DE"], understands: ["FR"] }
  german = Seat { meeting: "Plenary", booth: "DE" }
  elsewhere = Seat { meeting: "Budget", booth: "EN" }
  expect plan_with([Interpreter { ..person, seats: [english] }]).people[0].seats == [english]
  expect plan_with([Interpreter { ..person, seats: [french] }]) fails Refusal.does_not_speak(
    "Ann",
    "FR",
  )
  expect plan_with([Interpreter { ..person, seats: [german] }]) fails Refusal.no_such_booth(_)
  expect plan_with([Interpreter { ..person, seats: [elsewhere] }]) fails Refusal.no_such_booth(_)
}
