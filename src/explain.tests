import ./model
import ./plan { Booth, Meeting, Plan }
import ./plan_file

fn sample() -> Board { Board(plan_file.sample()) }

test "a relay names the people at both ends, and who can't be spared" {
  expect link(sample(), 0, 2, 4) == [
    "PL→DE, for 60 listeners: by relay.",
    "Lost without Alice Hart or Jonas Weber.",
    "Via EN: Alice Hart, and then Jonas Weber.",
  ]
}

test "a direct route lists the relays that would stand in for it" {
  expect link(sample(), 1, 1, 2) == [
    "DE→FR, for 18 listeners: direct.",
    "Direct: Agnès Nowak.",
    "Via EN: Nora Quinn or Sam Okafor, and then Agnès Nowak or Yves Marchand.",
  ]
}

test "a gap says what's missing" {
  expect link(sample(), 0, 3, 4) == [
    "PL→ES, for 45 listeners: not covered.",
    "Nobody in the ES booth understands PL, or could take a relay from EN.",
  ]

  var made = Plan.new()
  made.add_meeting(Meeting {
    name: "A",
    spoken: ["FR"],
    booths: [Booth { language: "EN", listeners: 1 }],
  })

  expect link(Board(made), 0, 0, 0)
    == ["FR→EN, for 1 listener: not covered.", "The EN booth is empty."]
  made.add_person(Interpreter {
    name: "Ann",
    speaks: ["EN"],
    seats: [plan.Seat { meeting: "A", booth: "EN" }],
  })

  expect link(Board(made), 0, 0, 0)[1] == "No booth interprets from FR."
}

test "a person's lines say what would be lost without them" {
  expect member(sample(), 0, 0) == [
    "Alice Hart speaks EN, and understands FR, PL.",
    "Without them, 370 listeners would lose a language: PL→EN, PL→FR, PL→DE.",
  ]
  expect member(sample(), 0, 1)[1] == "No pair would be lost without them."
}

test "a pair's lines list everyone who could do it directly, and every relay" (seed: u64) {
  made = each(model.random_plan(seed), model.busy_plan(seed))
  board = Board(made)
  for index, meeting in made.meetings {
    for lane, booth in meeting.booths {
      for column, from in meeting.spoken {
        if from == booth.language { continue }
        var expected = model.relays(made.people, meeting, from, booth.language).map(
          relay => "Via {relay.through}: {relay.givers.join(" or ")}, and then {relay.takers.join(" or ")}."
        )
        direct = model.interpreters(made.people, meeting, from, booth.language)
        if not direct.is_empty() { expected.push("Direct: {direct.join(" or ")}.") }
        routes = link(board, index, lane, column)
          .filter(line => line.starts_with("Via") or line.starts_with("Direct"))
        expect routes.sorted() == expected.sorted()
      }
    }
  }
}

expect listeners(1200) == "1,200 listeners"
