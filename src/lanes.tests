import random
import ./model
import ./names
import ./plan { Booth, Interpreter, Meeting, Plan }
import ./plan_file
import ./screen { Screen, down, left, right }

test "each lane shows how every language reaches its listeners" {
  shown = Screen()
  expect shown.line("Speeches") == "Speeches in EN FR DE ES PL"
  expect shown.line("EN booth")
    == "EN booth ────────────·──────●──────●──────●──────●!!────▶ 220 listeners"
  expect shown.line("ES booth")
    == "ES booth ────────────↳FR────●──────●──────·──────✗──────▶ 45 listeners"
}

test "key people are marked, with the listeners who depend on them" {
  shown = Screen()
  expect shown.line("Alice") == "!! Alice Hart en fr pl 370 depend"
  expect shown.line("Jonas") == "! Jonas Weber en fr de 60 depend"
  expect shown.line("Tom") == "Tom Reed en fr de es"
  expect shown.line("Plenary") == "1 Plenary ✗1 !! 2 Budget 3 Fisheries !"
}

test "the screen marks just the people whose absence would break coverage" (seed: u64) {
  made = model.random_plan(seed)
  var shown = Screen(made, (100, 40))
  for meeting in made.meetings {
    for person in made.people.filter(each_one => each_one.is_in(meeting.name)) {
      is_key = not model.pairs_lost_without(made.people, meeting, person.name).is_empty()
      expect shown.shows("! {person.name} ") == is_key
    }

    shown.press("\t")
  }
}

test "the arrows move the cursor, and stop at the edges" {
  var shown = Screen()
  shown.press(down.repeat(3) + right.repeat(9))
  expect shown.highlighted().contains("FR booth") and shown.highlighted().contains("↳EN!!")
  shown.press(left.repeat(9))
  expect shown.state.column == 0
}

test "Tab, Shift-Tab and the digits choose a meeting" {
  var shown = Screen()
  (keys, expected): (Str, Str) =
    each(("\t", "Budget"), ("\x1b[Z", "Fisheries"), ("3\t", "Plenary"), ("24", "Budget"))
  shown.press(keys)
  expect shown.highlighted().contains(expected)
}

test "languages and meetings that don't fit are scrolled to" {
  var made = Plan.new()
  spoken = model.languages("BG CS DA DE EL ES ET FI FR GA HR HU")
  for number in 1..=20 {
    made.add_meeting(Meeting {
      name: "Room {number}",
      spoken,
      booths: [Booth { language: "EN", listeners: 5 }],
    })
  }

  var shown = Screen(made)
  expect shown.line("Speeches") == "Speeches in BG CS DA DE EL ›"
  shown.press("\x1b[Z" + right.repeat(11))
  expect shown.line("Speeches") == "Speeches in ‹ FI FR GA HR HU" and shown.shows("Room 20")
}

test "a screen of any size can be drawn" (columns: u8, rows: u8, seed: u64) {
  _ = Screen(model.random_plan(seed), (Int(columns), Int(rows)))
}

test "with the cursor on a key person, the pairs that need them light up" {
  var shown = Screen()
  shown.press(down)
  expect shown.highlighted().lines()[1..] == ["●!!", "Alice Hart", "↳EN!!", "↳EN!!"]
  expect shown.shows("Without them, 370 listeners")
}

// Returns each symbol that a lane could rightly have for this pair.
fn right_symbols(made: Plan, meeting: Meeting, from: Str, to: Str) -> List<Text> {
  if from == to { return ["·"] }
  if not model.interpreters(made.people, meeting, from, to).is_empty() { return ["●"] }
  relays = model.relays(made.people, meeting, from, to)
  if relays.is_empty() { ["✗"] } else { relays.map(relay => "↳{relay.through}") }
}

test "each cell shows a route that works, under the right language" (seed: u64) {
  made = each(model.random_plan(seed), model.busy_plan(seed))

  // The screen is narrow enough that the columns have to scroll.
  var shown = Screen(made, (60, 40))
  for meeting in made.meetings {
    for from in meeting.spoken {
      for booth in meeting.booths {
        symbol = shown.cell(booth.language, from).replace("!", "")
        expect right_symbols(made, meeting, from, booth.language).has(symbol)
      }

      shown.press(right)
    }

    shown.press("\t")
  }
}

test "after ! sets the number, each person, pair and tab has the model's mark" (
  seed: u64,
  pick: u8,
) {
  made = each(model.random_plan(seed), model.busy_plan(seed))
  many = model.close_threshold(made, pick)
  var shown = Screen(made, (100, 45))
  shown.press("!\x15{many}\r")
  expect shown.shows("!! for {many}+ listeners")
  for index, meeting in made.meetings {
    absences = model.absences(made.people, meeting)
    for absence in absences {
      line = shown.person_line(absence.name)
      expect line.cut_text(absence.name).0.trim() == model.sign([absence], many)
      expect line.ends_with(" {absence.listeners} depend") == (absence.listeners > 0)
    }

    for booth in meeting.booths {
      for from in meeting.spoken {
        needed = absences.filter(absence => absence.pairs.has((from, booth.language)))
        expect shown.cell(booth.language, from).count("!") == model.sign(needed, many).size
      }
    }

    // A tab has its marks whichever meeting is shown.
    shown.press("\t")
    gaps = model.gap_count(made.people, meeting)
    tab = "{meeting.name} {if gaps > 0 { "✗{gaps}" } else { "" }} {model.sign(absences, many)}"
    next = if index + 1 < made.meetings.size { "{index + 2} M" } else { "end" }
    expect "{shown.line("M0")} end".contains("{tab} {next}".words().list().join(" "))
  }
}

test "the marks follow the number of listeners as it's changed, and as that's undone" {
  var shown = Screen()
  shown.press("!\x15371\r")
  expect shown.line("Alice").starts_with("! Alice") and shown.cell("DE", "PL") == "↳EN!"
  shown.press("!\x1560\r")
  expect shown.line("Jonas").starts_with("!! Jonas") and shown.cell("DE", "PL") == "↳EN!!"
  shown.press("u")
  expect shown.line("Jonas").starts_with("! Jonas") and shown.cell("DE", "PL") == "↳EN!"
}

test "a meeting's long name doesn't hide that it has a gap" {
  var made = plan_file.sample()
  made.replace_meeting(0, Meeting {
    ..made.meetings[0],
    name: "Working Group on the Prevention of Pollution from Ships, second session of 2027",
  })

  expect Screen(made).line("Working Group").contains("✗1 !!")
}

test "a long language code doesn't push its lane out from under the headings" {
  var made = Plan.new()
  made.add_meeting(Meeting {
    name: "Plenary",
    spoken: ["EN"],
    booths: [Booth { language: "INTERNATIONAL-SIGN", listeners: 5 }],
  })

  expect Screen(made).cell("INTERNATIONAL-SIGN", "EN") == "✗"
}

// Returns the plan with this added to each meeting's name, and that to each language.
fn lengthened(short: Plan, name_end: Str, code_end: Str) -> Plan {
  var text = plan_file.encode(short)
  for meeting in short.meetings {
    text = text.replace("\"{meeting.name}\"", "\"{meeting.name}{name_end}\"")
  }

  for code in ["EN", "FR", "DE", "PL", "ES"] {
    text = text.replace("\"{code}\"", "\"{code}{code_end}\"")
  }

  plan_file.decode(text)
}

test "however long the names are, the shown tab has its marks and each route is in its column" (
  seed: u64,
  name_length: u8,
  code_length: u8,
) {
  letter = each("x", "会")
  made = lengthened(
    model.random_plan(seed),
    letter.repeat(name_length % 100),
    "X".repeat(code_length % 24),
  )
  var shown = Screen(made, (80, 40))
  for index, meeting in made.meetings {
    gaps = model.gap_count(made.people, meeting)
    sign = model.sign(model.absences(made.people, meeting), made.many_listeners)
    marks = "{if gaps > 0 { "✗{gaps}" } else { "" }} {sign}".words().list()
    (_, some(tab)) = shown.line(" M{index}").cut_text(" M{index}") else panic("there's no tab")
    expect "M{tab}".words().list()[1..].first_items(marks.size) == marks
    for from in meeting.spoken {
      for booth in meeting.booths {
        symbol = shown.cell(booth.language, from).replace("!", "")
        expect right_symbols(made, meeting, from, booth.language).has(symbol)
      }

      shown.press(right)
    }

    shown.press("\t")
  }
}

// One meeting with an ES booth. Ruiz and Soler are in it, and the others are off duty.
fn namesakes(spoken: Str, off_duty: [plan.Name] = []) -> Plan {
  var made = Plan.new()
  made.add_meeting(Meeting {
    name: "Plenary",
    spoken: model.languages(spoken),
    booths: [Booth { language: "ES", listeners: 120 }],
  })

  seat = plan.Seat { meeting: "Plenary", booth: "ES" }
  ruiz = Interpreter {
    name: "María del Carmen Ruiz",
    speaks: ["ES"],
    understands: ["EN", "PL"],
    seats: [seat],
  }

  made.add_person(ruiz)
  made.add_person(Interpreter { ..ruiz, name: "María del Carmen Soler", understands: ["EN"] })
  for name in off_duty { made.add_person(Interpreter { name, speaks: ["ES"] }) }
  made
}

const many_languages = "EN PL BG CS DA DE EL ES ET FI FR GA HR HU IT LT LV MT NL PT RO SK SL SV"

test "long names are shown whole if the window has room" {
  shown = Screen(namesakes("EN PL"), (each(80, 200), 24))
  expect shown.line("Ruiz") == "!! María del Carmen Ruiz en pl 120 depend"
  expect shown.line("Soler") == "María del Carmen Soler en"
}

test "names that have to be cut keep the part where they differ, and take no language's column" {
  off_duty: List<plan.Name> = ["María del Carmen Ortega Ruiz", "María del Carmen Ortiz Ruiz"]
  shown = Screen(namesakes(many_languages, off_duty))
  expect shown.line("Speeches") == "Speeches in EN PL BG CS DA ›"
  expect shown.line("Carmen Ruiz").starts_with("!! María…")
  for ending in ["Soler", "Ortega Ruiz", "Ortiz Ruiz"] {
    expect shown.line(ending).starts_with("María…")
  }
}

// Returns a name that's likely to begin and end as others do, or to look like a name that was cut.
fn confusable_name(edit rng: random.Rng) -> plan.Name {
  parts: List<List<Text>> = [
    [
      "María del Carmen",
      "MARÍA DEL CARMEN",
      "\u{41c}aría del Carmen",
      "María",
      "会议口译员会议口译员",
    ],
    ["", " Ortega", " Ortiz", "…", "...", "?", "\u{10fe80}"],
    ["", " Ruiz", " de la Santísima Trinidad", "ma Trinidad", " #1", " #2"],
  ]
  plan.Name.of(parts.map(options => options[rng.below(options.size)]).join(""))
    else panic("not a name")
}

test "in a window of any width, names get the spare room and no two read the same" (seed: u64) {
  var rng = random.new(seed), made = Plan.new()
  width = 9 + rng.below(each(30, 200))
  spoken = copy model.languages(many_languages)[..1 + rng.below(each(4, 24))]
  made.add_meeting(Meeting { name: "M", spoken, booths: [Booth { language: "ZU", listeners: 5 }] })
  for _ in 0..rng.below(30) {
    seats: List<plan.Seat> = if rng.below(2) == 0 {
      [plan.Seat { meeting: "M", booth: "ZU" }]
    } else {
      []
    }

    person = Interpreter { name: confusable_name(edit rng), speaks: ["ZU"], seats }
    made.add_person(person) catch _ {}  // The plan refuses a name that it already has.
  }

  // A column takes 7 places and a lane's end 18. A name has 17 at least, and 4 more around it.
  longest = made.people.map(person => tui.display_width(person.name)).max() else 0
  room = max(min(longest, width - 7 * spoken.size - 18 - 4), 17)
  shown = Screen(made, (width, 80))
  lines = shown.frame.text().lines()
  if width > 30 {
    count = ((width - 21 - 18) / 7).clamp(1, spoken.size)
    expect lines[1].trim_suffix("›").trim()
      == "Speeches in".pad_end(room + 4) + spoken[..count].join("     ")
  }

  rows = lines[3..=3 + made.people.size].filter(line => line.starts_with(" "))
  readings = rows.map(row => names.key(tui.truncate(row, room + 4).replace("…", " ")))
  expect Set.of(readings).size == made.people.size
  if longest <= room and width > 30 {
    // Names that differ only in an ellipsis, or in what can't be drawn, still need telling apart.
    for person in made.people.filter(
      one => not "…?\u{10fe80}".chars.any(char => one.name.contains("{char}"))
    ) {
      expect rows.any(row => row.contains(person.name))
    }
  }
}

test "the names are widened for those who are off duty, and not for another meeting's people" {
  name: plan.Name = "María del Carmen de la Santísima Trinidad"
  var made = plan_file.sample()
  made.replace_person(8, Interpreter { ..made.people[8], name })
  expect Screen(made).line("EN booth") == Screen().line("EN booth")
  made.apply(:leave(8, "Budget"))
  expect Screen(made, (120, 40)).line("María").starts_with("{name} en")

  var no_meetings = Plan.new()
  no_meetings.add_person(made.people[8])
  expect Screen(no_meetings).line("María") == "{name} speaks EN"
}

test "a plain name stays whole beside one that was typed with an ellipsis" {
  shown = Screen(namesakes("EN PL", ["María del Carmen… Ortega", "María del Carmen Ortega"]))
  expect shown.line("Carmen Ortega") == "María del Carmen Ortega speaks ES"
}
