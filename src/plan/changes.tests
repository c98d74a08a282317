test "a move gives up the old seat" {
  var plan = plan_with([Interpreter { name: "Ann", speaks: ["EN", "FR"], seats: [english] }])
  plan.apply(:move(0, french))
  expect plan.people[0].seats == [french]
  plan.apply(:leave(0, "Plenary"))
  expect plan.people[0].seats.is_empty()
}
