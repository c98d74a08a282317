// The meetings of one sitting, the interpreters, and who sits where. All of a plan's meetings run
// at the same time.
import unicode
import ./names
import ./times { Span }

// A code such as EN, YUE or PT-BR.
pub type Language = Text where is_language_code(it), "must be a code in capitals, such as EN"

pub type Name = Text where is_name(it), "can't be blank or hold control characters"

// The upper limit only keeps the totals from overflowing.
pub type Listeners = Int where 1 <= it <= 1_000_000_000

pub const usual_many_listeners = 100

// A booth speaks one language, to the people who listen to its channel.
pub data Booth { language: Language, listeners: Listeners }

// `spoken` has the languages in which speeches may be given.
pub data Meeting { name: Name, spoken: List<Language>, booths: List<Booth>, time: Span? = none }

// A booth, named by its meeting and its language.
pub data Seat { meeting: Name, booth: Language }

// An interpreter works into the languages in `speaks`, from those and the ones in `understands`.
// There's room for just one seat, so nobody can be in two meetings or two booths. Someone who has
// no seat is off duty.
pub data Interpreter {
  name: Name,
  speaks: List<Language>,
  understands: List<Language> = [],
  seat: Seat? = none,
}

pub type Plan {
  pub readonly meetings: List<Meeting> = [],
  pub readonly people: List<Interpreter> = [],
  // Someone on whom this many listeners depend gets the stronger mark.
  pub many_listeners: Listeners = usual_many_listeners,
  // The key of each person's name. Without these, loading would work one out for every two people.
  name_keys: List<Text> = [],
}
  claim @name_keys.size == @people.size
  claim every id, person in @people { @name_keys[id] == names.key(person.name) }
  // Nobody is listed twice, even under another spelling, which would give them a second seat.
  claim every i in 0..@people.size {
    every j in 0..@people.size {
      i == j or names.key(@people[i].name) != names.key(@people[j].name)
    }
  }
  claim every i in 0..@meetings.size {
    every j in 0..@meetings.size {
      i == j or names.key(@meetings[i].name) != names.key(@meetings[j].name)
    }
  }
  // No audience or language is listed twice, which would count its listeners or its gaps twice.
  claim every meeting in @meetings { lists_each_language_once(meeting) }
  // Everyone on duty is in a booth that exists, and speaks its language.
  claim every person in @people {
    if person.seat is some(seat) {
      person.speaks.has(seat.booth) and booth_exists(@meetings, seat)
    }
  }

// The numbers are positions among the plan's people. A move to no seat takes someone off duty.
pub type Change = move(Size, Seat?) | swap(Size, Size)

// Why a plan can't be changed in some way.
pub type Refusal =
  | name_taken(Name)
  | unreadable_name
  | repeated_language(Language)
  | speaks_nothing(Name)
  | does_not_speak(Name, Language)
  | no_such_booth(Seat)

pub fn Refusal.message(self) -> Text {
  match self {
    :name_taken(name) => "The name {name} is already taken."
    :unreadable_name =>
      "A name can't be invisible, break its line or override the text's direction."
    :repeated_language(language) => "{language} is listed twice."
    :speaks_nothing(name) => "{name} has to speak at least one language."
    :does_not_speak(name, language) =>
      "{name} can't be in the {language} booth without speaking it."
    :no_such_booth(seat) => "There's no {seat.booth} booth in {seat.meeting}."
  }
}

fn is_language_code(text: Str) -> Bool {
  text.get(0) is some('A'..='Z') and text.bytes.all(byte => byte is 'A'..='Z' | '0'..='9' | '-')
}

fn is_name(text: Str) -> Bool {
  not unicode.trim(text).is_empty()
    and not text.char_list().any(char => char < ' ' or char is '\u{7f}'..='\u{9f}')
}

// Whether a move to this seat would be a change, and one that suits the person's languages.
pub fn Interpreter.could_move_to(self, wanted: Seat?) -> Bool {
  @seat != wanted and not (wanted is some(seat) and not @speaks.has(seat.booth))
}

pub fn Interpreter.could_swap_with(self, other: Interpreter) -> Bool {
  @could_move_to(other.seat) and other.could_move_to(@seat)
}

pub fn Interpreter.is_in(self, meeting: Str) -> Bool {
  @seat is some(seat) and seat.meeting == meeting
}

pub fn Meeting.has_booth(self, language: Str) -> Bool {
  @booths.any(booth => booth.language == language)
}

spec fn booth_exists(meetings: [Meeting], seat: Seat) -> Bool {
  any meeting in meetings {
    any booth in meeting.booths {
      seat == Seat { meeting: meeting.name, booth: booth.language }
    }
  }
}

fn has_seat(meetings: [Meeting], seat: Seat) -> Bool {
  meetings.any(meeting => meeting.name == seat.meeting and meeting.has_booth(seat.booth))
}

pub fn Plan.new() -> Plan { Plan {} }

pub fn Plan.has_times(self) -> Bool { @meetings.any(meeting => meeting.time is not none) }

pub fn Plan.add_meeting(edit self, take meeting: Meeting) {
  claim succeeds == (old self).accepts_meeting(old meeting, none)
  claim @meetings == if succeeds { old @meetings + [old meeting] } else { old @meetings }
  claim @people == old @people and @many_listeners == old @many_listeners

  @check_meeting(meeting, replacing: none)
  @meetings.push(meeting)
}

pub fn Plan.add_person(edit self, take person: Interpreter) {
  claim succeeds == (old self).accepts_person(old person, none)
  claim @people == if succeeds { old @people + [old person] } else { old @people }
  claim @meetings == old @meetings and @many_listeners == old @many_listeners

  @check_person(person, replacing: none)
  @name_keys.push(names.key(person.name))
  @people.push(person)
}

pub fn Plan.replace_person(edit self, id: Size, take person: Interpreter) {
  require id < @people.size

  claim succeeds == (old self).accepts_person(old person, id)
  claim @meetings == old @meetings and @many_listeners == old @many_listeners
  claim @people.size == old @people.size
  claim every other, was in old @people {
    @people[other] == if succeeds and other == id { old person } else { was }
  }

  @check_person(person, replacing: id)
  @name_keys[id] = names.key(person.name)
  @people[id] = person
}

pub fn Plan.remove_person(edit self, id: Size) {
  require id < @people.size

  claim @people == (old @people).without(id)
  claim @meetings == old @meetings and @many_listeners == old @many_listeners

  _ = @name_keys.remove(id)
  _ = @people.remove(id)
}

// The meeting's people keep their seats, even under a new name, unless their booth has gone.
pub fn Plan.replace_meeting(edit self, index: Size, take meeting: Meeting) {
  require index < @meetings.size

  claim succeeds == (old self).accepts_meeting(old meeting, index)
  claim if fails { self == old self }
  claim if succeeds {
    @meetings == (old @meetings).with_item_at(index, old meeting)
  }

  claim @people.size == old @people.size and @many_listeners == old @many_listeners
  claim if succeeds {
    every id, was in old @people {
      is_carried_over(was, @people[id], (old @meetings)[index].name, old meeting)
    }
  }

  @check_meeting(meeting, replacing: index)
  @people = @people.map(person => carried_over(person, @meetings[index].name, meeting))
  @meetings[index] = meeting
}

// Only a seat in the edited meeting changes, and never to another booth.
spec fn is_carried_over(
  was: Interpreter,
  now: Interpreter,
  old_name: Str,
  edited: Meeting,
) -> Bool {
  if was.seat is some(before) and before.meeting == old_name {
    now == Interpreter { ..was, seat: now.seat } and match now.seat {
      some(seat) => seat.meeting == edited.name and seat.booth == before.booth
      none => every booth in edited.booths { booth.language != before.booth }
    }
  } else {
    now == was
  }
}

fn carried_over(person: Interpreter, old_name: Str, meeting: Meeting) -> Interpreter {
  seat = person.seat else return person
  if seat.meeting != old_name { return person }
  if not meeting.has_booth(seat.booth) { return Interpreter { ..person, seat: none } }
  Interpreter { ..person, seat: Seat { ..seat, meeting: meeting.name } }
}

// The meeting's people go off duty.
pub fn Plan.remove_meeting(edit self, index: Size) {
  require index < @meetings.size

  claim @meetings == (old @meetings).without(index)
  claim @people.size == old @people.size and @many_listeners == old @many_listeners
  claim every id, was in old @people {
    @people[id]
      == if was.seat is some(seat) and seat.meeting == (old @meetings)[index].name {
        Interpreter { ..was, seat: none }
      } else {
        was
      }
  }

  name = copy @meetings[index].name
  @people = @people.map(person => if person.is_in(name) {
    Interpreter { ..person, seat: none }
  } else {
    person
  })

  _ = @meetings.remove(index)
}

pub fn Plan.apply(edit self, change: Change) {
  require change.is_within(@people.size)

  claim succeeds == (old self).allows(change)
  claim @people == if succeeds { reseated(old @people, change) } else { old @people }
  claim @meetings == old @meetings and @many_listeners == old @many_listeners

  match change {
    :move(id, seat) => @check_seat(@people[id], seat)
    :swap(a, b) => {
      @check_seat(@people[a], @people[b].seat)
      @check_seat(@people[b], @people[a].seat)
    }
  }

  @people = reseated(@people, change)
}

spec fn Plan.allows(self, change: Change) -> Bool {
  match change {
    :move(id, seat) => @can_seat(@people[id], seat)
    :swap(a, b) => @can_seat(@people[a], @people[b].seat) and @can_seat(@people[b], @people[a].seat)
  }
}

spec fn Plan.can_seat(self, person: Interpreter, wanted: Seat?) -> Bool {
  seat = wanted else return true
  person.speaks.has(seat.booth) and booth_exists(@meetings, seat)
}

pub fn Change.is_within(self, people_count: Size) -> Bool {
  match self {
    :move(id, _) => id < people_count
    :swap(a, b) => a < people_count and b < people_count
  }
}

// Returns the people as they would be after the change.
pub fn reseated(people: [Interpreter], change: Change) -> List<Interpreter> {
  require change.is_within(people.size)

  // Only the seats change, and only for the people who are named.
  claim result.size == people.size
  claim every id, person in people {
    result[id] == Interpreter { ..person, seat: seat_after(people, change, id) }
  }

  var after = copy people
  match change {
    :move(id, seat) => after[id].seat = seat
    :swap(a, b) => (after[a].seat, after[b].seat) = (people[b].seat, people[a].seat)
  }

  after
}

spec fn seat_after(people: [Interpreter], change: Change, id: Size) -> Seat? {
  match change {
    :move(moved, seat) if moved == id => seat
    :swap(a, b) if a == id => people[b].seat
    :swap(a, b) if b == id => people[a].seat
    else => people[id].seat
  }
}

spec fn has_no_repeats(languages: [Language]) -> Bool {
  every i in 0..languages.size {
    every j in 0..i { languages[j] != languages[i] }
  }
}

spec fn lists_each_language_once(meeting: Meeting) -> Bool {
  has_no_repeats(meeting.spoken) and every i in 0..meeting.booths.size {
    every j in 0..i { meeting.booths[j].language != meeting.booths[i].language }
  }
}

spec fn Plan.accepts_meeting(self, meeting: Meeting, replacing: Size?) -> Bool {
  names.is_readable(meeting.name)
    and lists_each_language_once(meeting)
    and every index, other in @meetings {
      replacing == index or names.key(other.name) != names.key(meeting.name)
    }
}

spec fn Plan.accepts_person(self, person: Interpreter, replacing: Size?) -> Bool {
  names.is_readable(person.name)
    and person.speaks.size > 0
    and has_no_repeats(person.speaks + person.understands)
    and @can_seat(person, person.seat)
    and every id, other in @people {
      replacing == id or names.key(other.name) != names.key(person.name)
    }
}

fn Plan.check_meeting(self, meeting: Meeting, replacing: Size?) {
  claim succeeds == @accepts_meeting(meeting, replacing)

  if not names.is_readable(meeting.name) { fail Refusal.unreadable_name }
  key = names.key(meeting.name)
  for index, other in @meetings {
    if replacing != index and names.key(other.name) == key { fail Refusal.name_taken(other.name) }
  }

  check_no_repeats(meeting.spoken)
  check_no_repeats(meeting.booths.map(booth => booth.language))
}

fn Plan.check_person(self, person: Interpreter, replacing: Size?) {
  claim succeeds == @accepts_person(person, replacing)

  if not names.is_readable(person.name) { fail Refusal.unreadable_name }
  key = names.key(person.name)
  for id, other in @people {
    if replacing != id and @name_keys[id] == key { fail Refusal.name_taken(other.name) }
  }

  if person.speaks.is_empty() { fail Refusal.speaks_nothing(person.name) }
  check_no_repeats(person.speaks + person.understands)
  @check_seat(person, person.seat)
}

fn Plan.check_seat(self, person: Interpreter, wanted: Seat?) {
  seat = wanted else return
  if not has_seat(@meetings, seat) { fail Refusal.no_such_booth(seat) }
  if not person.speaks.has(seat.booth) { fail Refusal.does_not_speak(person.name, seat.booth) }
}

fn check_no_repeats(languages: [Language]) {
  claim succeeds == has_no_repeats(languages)

  for index, language in languages {
    if languages[..index].has(language) { fail Refusal.repeated_language(language) }
  }
}
