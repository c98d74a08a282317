// A plan as JSON. The file may have been written by hand, so what's in it is entered through the
// same checks as anything that's typed.
import json { Json }
import ./plan { Interpreter, Language, Listeners, Meeting, Name, Plan, Seat }
import ./times { Limit }

const sample_json: [u8] = embed "sample.json"

data PlanFile {
  many_listeners: Listeners = plan.usual_many_listeners,
  daily_limit: Limit = plan.usual_daily_limit,
  meetings: List<Meeting>,
  interpreters: List<Entry>,
}

// An interpreter. `seat` is read as one more of `seats`, since plans from before there were times
// have it. It's never written.
data Entry {
  name: Name,
  speaks: List<Language>,
  understands: List<Language> = [],
  seat: Seat? = none,
  seats: List<Seat> = [],
}

fn Entry.new(person: Interpreter) -> Entry {
  Entry {
    name: person.name,
    speaks: person.speaks,
    understands: person.understands,
    seats: person.seats,
  }
}

fn Entry.person(self) -> Interpreter {
  var seats = copy @seats
  if @seat is some(seat) { seats.push(seat) }
  Interpreter { name: @name, speaks: @speaks, understands: @understands, seats }
}

PlanFile is Json { is_saved = true }

pub data Invalid { reason: Text }

pub fn encode(saved: Plan) -> Text {
  file = PlanFile {
    many_listeners: saved.many_listeners,
    daily_limit: saved.daily_limit,
    meetings: saved.meetings,
    interpreters: saved.people.map(person => Entry(person)),
  }

  json.pretty(json.encode(file)) + "\n"
}

// A field that isn't known is refused, because the next save would drop it.
pub fn decode(bytes: [u8]) -> Plan {
  file = json.decode_saved<PlanFile>(bytes) catch e { fail Invalid { reason: "{e}" } }
  var loaded = Plan.new()
  loaded.many_listeners = file.many_listeners
  loaded.daily_limit = file.daily_limit
  for meeting in file.meetings {
    loaded.add_meeting(meeting) catch e { fail Invalid { reason: "{meeting.name}: {e.message()}" } }
  }

  for entry in file.interpreters {
    person = entry.person()
    loaded.add_person(person) catch e { fail Invalid { reason: "{person.name}: {e.message()}" } }
  }

  loaded
}

// A small conference to try the program on.
pub fn sample() -> Plan {
  decode(sample_json) catch _ { panic("the sample is a valid plan") }
}
