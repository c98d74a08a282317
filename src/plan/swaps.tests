test "a swap is made for both people or for neither" {
  var plan = plan_with([
    Interpreter { name: "Ann", speaks: ["EN", "FR"], seats: [english] },
    Interpreter { name: "Luc", speaks: ["FR"], seats: [french] },
    Interpreter { name: "Tom", speaks: ["EN"] },
  ])
  (first, second) = (Offer { id: 0, seat: english }, Offer { id: 1, seat: french })
  expect plan.apply(each(:swap(first, second), :swap(second, first))) fails Refusal.does_not_speak(
    "Luc",
    "EN",
  )
  expect plan.people.map(person => person.seats) == [[english], [french], []]
  plan.apply(:swap(first, Offer { id: 2 }))
  expect plan.people.map(person => person.seats) == [[], [french], [english]]
}

test "a swap that would leave a clash is refused" {
  var plan = two_sittings()
  plan.add_person(Interpreter { name: "Luc", speaks: ["EN", "FR"], seats: [french] })
  swap = Change.swap(Offer { id: 0, seat: afternoon }, Offer { id: 1, seat: french })
  expect plan.apply(swap) fails Refusal.clash("Ann", english, french)
}
