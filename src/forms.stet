// What the coordinator types to describe a person or a meeting, and how it goes into the plan.
import unicode
import ./plan { Booth, Interpreter, Language, Listeners, Meeting, Name, Plan, Seat }
import ./times { Limit, Span }

// A new person takes the seat if they speak its language. The numbers are positions in the plan.
pub type Subject =
  | new_person(Seat?)
  | person(Size)
  | new_meeting
  | meeting(Size)
  | copy_of(Size)
  | many_listeners
  | daily_limit

pub data Field { label: Text, example: Text, value: Text }

pub data Form { subject: Subject, title: Text, fields: List<Field>, mistake: Text? = none }

pub data Mistake { message: Text }

// Returns a form that's filled in with what the plan has now.
pub fn Form.new(plan: Plan, subject: Subject) -> Form {
  (title, fields): (Text, List<Field>) = match subject {
    :new_person(seat) => ("Add an interpreter", person_fields("", seat?.booth else "", ""))
    :person(id) => {
      person = plan.people[id]
      (
        "Edit {person.name}",
        person_fields(person.name, person.speaks.join(" "), person.understands.join(" ")),
      )
    }
    :new_meeting => ("Add a meeting", meeting_fields("", "", "", ""))
    :meeting(index) => {
      meeting = plan.meetings[index]
      booths = meeting.booths.map(booth => "{booth.language} {booth.listeners}").join(", ")
      time = meeting.time?.text() else ""
      ("Edit {meeting.name}", meeting_fields(meeting.name, meeting.spoken.join(" "), booths, time))
    }
    :copy_of(index) => (
      "Copy {plan.meetings[index].name}",
      [
        Field { label: "Name", example: "Plenary 2", value: plan.name_for_copy(index) },
        Field { label: "Time", example: "14:00-17:00", value: "" },
      ],
    )
    :many_listeners => (
      "Set how many listeners earn a !!",
      [Field { label: "Listeners", example: "100", value: "{plan.many_listeners}" }],
    )
    :daily_limit => (
      "Set the daily limit",
      [Field { label: "Hours", example: "7:00", value: "{plan.daily_limit}" }],
    )
  }

  Form { subject, title, fields }
}

fn person_fields(name: Str, speaks: Str, understands: Str) -> List<Field> {
  [
    Field { label: "Name", example: "Alice Hart", value: name },
    Field { label: "Speaks", example: "EN", value: speaks },
    Field { label: "Also understands", example: "FR PL", value: understands },
  ]
}

fn meeting_fields(name: Str, spoken: Str, booths: Str, time: Str) -> List<Field> {
  [
    Field { label: "Name", example: "Plenary", value: name },
    Field { label: "Speeches in", example: "EN FR PL", value: spoken },
    Field { label: "Booths, listeners", example: "EN 220, FR 90", value: booths },
    Field { label: "Time", example: "09:30-12:30", value: time },
  ]
}

// Returns the plan with what was typed in it.
pub fn Form.submit(self, plan: Plan) -> Plan {
  var next = copy plan
  @enter_into(edit next) catch plan.Refusal(refusal) { fail Mistake { message: refusal.message() } }
  next
}

fn Form.enter_into(self, edit next: Plan) {
  match @subject {
    :new_person(offered) => {
      var person = read_person(@fields)
      if offered is some(seat) and person.could_move_to(seat) { person.seats.push(seat) }
      next.add_person(person)
    }
    :person(id) =>
      next.replace_person(id, Interpreter { ..read_person(@fields), seats: next.people[id].seats })
    :new_meeting => next.add_meeting(read_meeting(@fields))
    :meeting(index) => next.replace_meeting(index, read_meeting(@fields))
    :copy_of(index) => next.copy_meeting(
      index,
      read_name(@fields[0].value),
      read_time(unicode.trim(@fields[1].value)),
    )
    :many_listeners => next.many_listeners = read_listeners(@fields[0].value.trim())
    :daily_limit => next.daily_limit = read_limit(unicode.trim(@fields[0].value))
  }
}

fn read_person(fields: [Field]) -> Interpreter {
  Interpreter {
    name: read_name(fields[0].value),
    speaks: read_languages(fields[1].value),
    understands: read_languages(fields[2].value),
  }
}

fn read_meeting(fields: [Field]) -> Meeting {
  Meeting {
    name: read_name(fields[0].value),
    spoken: read_languages(fields[1].value),
    booths: read_booths(fields[2].value),
    time: read_time(unicode.trim(fields[3].value)),
  }
}

fn read_time(typed: Str) -> Span? {
  if typed.is_empty() { return none }
  if times.unclear_start(typed) is some((early, late)) {
    fail Mistake { message: "Write the start as {early} if it's a.m., or as {late} if it's p.m." }
  }

  span = Span.read(typed) else fail Mistake {
    message: "Write the time as in 09:30-12:30, or leave it blank. It has to end after it starts, and by 24:00.",
  }

  span
}

fn read_limit(typed: Str) -> Limit {
  Limit.read(typed) else fail Mistake { message: "Write the limit as in 7:00, from 0:01 to 24:00." }
}

fn read_name(typed: Str) -> Name {
  Name.of(unicode.trim(typed))
    else fail Mistake { message: "Type a name, with no control characters." }
}

fn read_languages(typed: Str) -> List<Language> {
  var languages = List<Language>()
  for word in typed.replace(",", " ").words() { languages.push(read_language(word)) }
  languages
}

fn read_language(word: Str) -> Language {
  Language.of(word.upper_ascii())
    else fail Mistake { message: "{word} isn't a language code, such as EN or PT-BR." }
}

fn read_booths(typed: Str) -> List<Booth> {
  var booths = List<Booth>()
  for entry in typed.split(',') {
    if entry.is_blank() { continue }
    [language, listeners] = entry.words().list() else fail Mistake {
      message: "Write each booth's language and listeners, as in EN 1200, FR 90.",
    }

    booths.push(Booth { language: read_language(language), listeners: read_listeners(listeners) })
  }

  booths
}

fn read_listeners(word: Str) -> Listeners {
  if word.to_int() is some(number) and Listeners.of(number) is some(listeners) { return listeners }
  fail Mistake { message: "Listeners have to be a whole number, from 1 to a billion." }
}
