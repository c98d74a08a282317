import ./model
import ./names

// Returns why the sample is refused after this edit.
fn refusal_after(before: Str, after: Str) -> Text {
  _ = decode(sample_json.replace(before, after)) catch e { return e.reason }
  "it was accepted"
}

test "a plan reads back as it was saved" (seed: u64, many_listeners: Listeners) {
  var made = each(model.random_plan(seed), model.day_plan(seed))
  made.many_listeners = many_listeners
  expect decode(encode(made)) == made
}

test "any name reads back, unless the plan refuses it as unreadable" (drawn: plan.Name) {
  name: plan.Name = each(drawn, "\u{200b}")
  var made = Plan.new()
  person = Interpreter { name, speaks: ["EN"] }
  if names.is_readable(name) {
    made.add_person(person)
    expect decode(encode(made)) == made
  } else {
    expect made.add_person(person) fails plan.Refusal.unreadable_name
  }
}

test "a file can't put one person in two places" {
  expect refusal_after("Nora Quinn", "alice hart")
    == "alice hart: The name Alice Hart is already taken."
  second_seat = `"name": "Nora Quinn", "seat": {"meeting": "Plenary", "booth": "EN"}`
  expect refusal_after(`"name": "Nora Quinn"`, second_seat).contains("seat")
}

test "a file can't list a person or a meeting again under a name that reads the same" {
  person: Str = each("Alice  Hart", "Alice\u{a0}Hart", "Alice Hart\u{200b}")
  expect refusal_after("Nora Quinn", person) == "{person}: The name Alice Hart is already taken."
  expect refusal_after("Budget", "Plenary\u{200b}").ends_with("The name Plenary is already taken.")
}

test "a file can't list a person again as another keyboard would type them" {
  (first, second): (Str, Str) = each(
    ("\u{218}tefan Pop", "\u{15e}tefan Pop"),
    ("\u{110}uro Kos", "\u{d0}uro Kos"),
    ("عل\u{64a}", "عل\u{6cc}"),
    ("Sean O'Neil", "Sean O\u{b4}Neil"),
    ("Ahmed Saleh", "\u{650}Ahmed Saleh"),
  )
  twice = sample_json.replace("Alice Hart", first).replace("Nora Quinn", second)
  expect decode(twice) fails Invalid { .. }
}

test "a file can't seat someone in a booth whose language they don't speak" {
  expect refusal_after(`"booth": "PT"`, `"booth": "ES"`)
    == "Rui Costa: Rui Costa can't be in the ES booth without speaking it."
}

test "a mistake in a file is named" {
  expect refusal_after(`"understands": ["EN", "IT"]`, `"knows": ["EN"]`)
    .contains("interpreters[20]")
  expect refusal_after(`"IT"`, `"it"`).contains("must be a code in capitals")
  expect refusal_after("220", "0").contains("meetings[0].booths[0].listeners")
}

test "a damaged file is read or refused, and never causes a panic" (position: u16, byte: u8?) {
  var bytes = copy sample_json
  index = Int(position) % bytes.size
  if byte is some(new_byte) { bytes[index] = new_byte } else { bytes.truncate(index) }
  loaded = decode(bytes) catch _ { return }
  expect decode(encode(loaded)) == loaded
}

test "a file can give someone several seats, unless they clash" {
  file = """
    \{"meetings": [
      \{"name": "A", "spoken": [], "booths": [\{"language": "EN", "listeners": 5}], "time": "9:00-12:00"},
      \{"name": "B", "spoken": [], "booths": [\{"language": "EN", "listeners": 5}], "time": "12:00-13:00"}
    ], "interpreters": [\{"name": "Ann", "speaks": ["EN"],
      "seats": [\{"meeting": "A", "booth": "EN"}], "seat": \{"meeting": "B", "booth": "EN"}
    }]}
    """
  opened = decode(file)
  expect opened.people[0].seats.size == 2 and decode(encode(opened)) == opened
  expect decode(file.replace(`"12:00-13:00"`, each(`"11:59-13:00"`, "null"))) fails Invalid {
    reason: "Ann: Ann can't be in A EN and B EN at the same time.",
  }

  expect refusal_after(`"Budget", "spoken"`, `"Budget", "time": "noon", "spoken"`)
    .contains("meetings[1].time")
}
