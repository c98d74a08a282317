// The meetings of one day, the interpreters, and who sits where.
part plan/clashes, plan/hours, plan/meetings, plan/people, plan/refusals, plan/seats

import unicode
import ./names
import ./times { Limit, Span }

// A code such as EN, YUE or PT-BR.
pub type Language = Text where is_language_code(it), "must be a code in capitals, such as EN"

pub type Name = Text where is_name(it), "can't be blank or hold control characters"

// The upper limit only keeps the totals from overflowing.
pub type Listeners = Int where 1 <= it <= 1_000_000_000

pub const usual_many_listeners = 100
pub const usual_daily_limit = Limit { minutes: 7 * 60 }

// A booth speaks one language, to the people who listen to its channel.
pub data Booth { language: Language, listeners: Listeners }

// `spoken` has the languages in which speeches may be given.
pub data Meeting { name: Name, spoken: List<Language>, booths: List<Booth>, time: Span? = none }

// A booth, named by its meeting and its language.
pub data Seat { meeting: Name, booth: Language }

// An interpreter works into the languages in `speaks`, from those and the ones in `understands`.
// Their seats are in no particular order.
pub data Interpreter {
  name: Name,
  speaks: List<Language>,
  understands: List<Language> = [],
  seats: List<Seat> = [],
}

pub type Plan {
  pub readonly meetings: List<Meeting> = [],
  pub readonly people: List<Interpreter> = [],
  // Someone on whom this many listeners depend gets the stronger mark.
  pub many_listeners: Listeners = usual_many_listeners,
  pub daily_limit: Limit = usual_daily_limit,
  // The key of each person's name. Without these, loading would work one out for every two people.
  name_keys: List<Text> = [],
}
  claim @name_keys.size == @people.size
  claim every id, person in @people { @name_keys[id] == names.key(person.name) }
  // Nobody is listed twice, even under another spelling, which would let their seats clash.
  claim every i in 0..@people.size {
    every j in 0..@people.size {
      i == j or names.key(@people[i].name) != names.key(@people[j].name)
    }
  }
  claim every i in 0..@meetings.size {
    every j in 0..@meetings.size {
      i == j or names.key(@meetings[i].name) != names.key(@meetings[j].name)
    }
  }
  // No audience or language is listed twice, which would count its listeners or its gaps twice.
  claim every meeting in @meetings { lists_each_language_once(meeting) }
  // Every seat is in a booth that exists, and its holder speaks that booth's language.
  claim every person in @people {
    every seat in person.seats { can_sit(@meetings, person, seat) }
  }
  // Nobody has two seats at the same moment.
  claim every person in @people { has_no_clash(@meetings, person.seats) }

// One side of a swap: a position among the plan's people, and the seat that they give, if any.
pub data Offer { id: Size, seat: Seat? = none }

// The numbers are positions among the plan's people. To leave a meeting is to go off duty for it.
pub type Change = move(Size, Seat) | leave(Size, meeting: Name) | swap(Offer, Offer)

fn is_language_code(text: Str) -> Bool {
  text.get(0) is some('A'..='Z') and text.bytes.all(byte => byte is 'A'..='Z' | '0'..='9' | '-')
}

fn is_name(text: Str) -> Bool {
  not unicode.trim(text).is_empty()
    and not text.char_list().any(char => char < ' ' or char is '\u{7f}'..='\u{9f}')
}

pub fn Seat.place(self) -> Text { "{@meeting} {@booth}" }

// Whether a move to this seat would be a change, and one that suits the person's languages.
pub fn Interpreter.could_move_to(self, seat: Seat) -> Bool {
  @speaks.has(seat.booth) and not @seats.has(seat)
}

pub fn Interpreter.is_in(self, meeting: Str) -> Bool { @seats.any(seat => seat.meeting == meeting) }

pub fn Interpreter.seat_in(self, meeting: Str) -> read Seat? {
  claim (result is none) == every seat in @seats { seat.meeting != meeting }
  claim if result is some(seat) { @seats.has(seat) and seat.meeting == meeting }

  @seats.first_where(seat => seat.meeting == meeting)
}

pub fn Meeting.has_booth(self, language: Str) -> Bool {
  @booths.any(booth => booth.language == language)
}

pub fn Plan.new() -> Plan { Plan {} }

spec fn Plan.settings(self) -> (Listeners, Limit) { (@many_listeners, @daily_limit) }

pub fn Plan.has_times(self) -> Bool { @meetings.any(meeting => meeting.time is not none) }

pub fn Plan.team_size(self, meeting: Str) -> Int {
  claim result == @people.count(person => any seat in person.seats { seat.meeting == meeting })

  @people.count(person => person.is_in(meeting))
}

// Returns each thing that each person could give in a swap: nothing, or one of their seats.
pub fn Plan.offers(self) -> List<Offer> {
  var offers = List<Offer>()
  for id, person in @people {
    offers.push(Offer { id })
    for seat in person.seats { offers.push(Offer { id, seat }) }
  }

  offers
}

// Whether a swap would be a change, suit both people's languages and leave neither with a clash.
pub fn Plan.could_swap(self, a: Offer, b: Offer) -> Bool {
  a.id != b.id and a.seat != b.seat and @could_take(a, b.seat) and @could_take(b, a.seat)
}

fn Plan.could_take(self, offer: Offer, wanted: Seat?) -> Bool {
  seat = wanted else return true
  person = @people[offer.id]
  person.speaks.has(seat.booth)
    and person.seats.all(held => offer.seat == held or not clash(@meetings, held, seat))
}

// Returns the meeting's name with the lowest number from 2 that makes it free.
pub fn Plan.name_for_copy(self, index: Size) -> Text {
  taken = @meetings.map(meeting => names.key(meeting.name))
  var number = 2
  loop {
    name = "{@meetings[index].name} {number}"
    if not taken.has(names.key(name)) { return name }
    number += 1
  }
}

// Adds a meeting like the one at `index`, with its team. Nobody gives up a seat for it, so someone
// who has one that clashes with the new time is left out.
pub fn Plan.copy_meeting(edit self, index: Size, name: Name, time: Span?) {
  require index < @meetings.size

  spec source = (old @meetings)[index]

  claim succeeds
    == (names.is_readable(name)
      and every other in old @meetings { names.key(other.name) != names.key(name) })
  claim if fails { self == old self }
  claim if succeeds {
    @meetings
      == old @meetings + [Meeting { name, spoken: source.spoken, booths: source.booths, time }]
  }

  claim @people.size == old @people.size and @settings() == (old self).settings()
  claim if succeeds {
    every id, was in old @people {
      is_brought_along(was, @people[id], old @meetings, source.name, name, time)
    }
  }

  // Whatever the time is, nobody gains or loses a seat in any other meeting.
  claim every id, was in old @people {
    every other in old @meetings { @people[id].seat_in(other.name) == was.seat_in(other.name) }
  }

  original = copy @meetings[index]
  added = Meeting { ..original, name, time }
  @add_meeting(added)
  @people = @people.map(person => brought_along(person, @meetings, original.name, added))
}

// Someone in the original gains its booth in the copy, exactly when they're free for all of it.
spec fn is_brought_along(
  was: Interpreter,
  now: Interpreter,
  meetings: [Meeting],
  original: Str,
  name: Name,
  time: Span?,
) -> Bool {
  held = was.seat_in(original) else return now == was
  if any seat in was.seats { is_during(meetings, seat, time) } { return now == was }
  now == Interpreter { ..was, seats: now.seats }
    and now.seats == was.seats + [Seat { meeting: name, booth: held.booth }]
}

fn brought_along(
  person: Interpreter,
  meetings: [Meeting],
  original: Str,
  added: Meeting,
) -> Interpreter {
  held = person.seat_in(original) else return person
  if person.seats.any(seat => is_during(meetings, seat, added.time)) { return person }
  Interpreter { ..person, seats: person.seats + [Seat { ..held, meeting: added.name }] }
}

pub fn Plan.apply(edit self, change: Change) {
  require change.is_within(@people)

  claim succeeds == (old self).allows(change)
  claim @people == if succeeds { (old self).reseated(change) } else { old @people }
  claim @meetings == old @meetings and @settings() == (old self).settings()

  match change {
    :move(id, seat) => @check_seat(@people[id], seat, beside: [])
    :leave(_, _) => {}
    :swap(a, b) => {
      @check_trade(a, b.seat)
      @check_trade(b, a.seat)
    }
  }

  prove every id, person in @people {
    is_well_seated(@meetings, person, @due_seats(change, id))
  } by {
    stays_well_seated(self, change, id)
  }

  @people = @reseated(change)
}

proof fn stays_well_seated(now: Plan, change: Change, id: Size) {
  require id < now.people.size, change.is_within(now.people), now.allows(change)

  claim is_well_seated(now.meetings, now.people[id], now.due_seats(change, id))

  spec kept = now.people[id].seats.filter(held => not now.takes_away(change, id, held))
  prove has_no_clash(now.meetings, kept)
  prove if change.gives(id) is some(seat) {
    every held in kept { not clash(now.meetings, held, seat) }
  }
}

fn Plan.check_trade(self, offer: Offer, wanted: Seat?) {
  require offer.id < @people.size

  claim succeeds == @can_take(offer, wanted)

  seat = wanted else return
  person = @people[offer.id]
  @check_seat(person, seat, beside: person.seats.filter(held => offer.seat != held))
}

// A move is never refused for a clash, since it gives up the seats that are in its way.
spec fn Plan.allows(self, change: Change) -> Bool {
  match change {
    :move(id, seat) => can_sit(@meetings, @people[id], seat)
    :leave(_, _) => true
    :swap(a, b) => @can_take(a, b.seat) and @can_take(b, a.seat)
  }
}

spec fn Plan.can_take(self, offer: Offer, wanted: Seat?) -> Bool {
  seat = wanted else return true
  can_sit(@meetings, @people[offer.id], seat) and every held in @people[offer.id].seats {
    offer.seat == held or not clash(@meetings, held, seat)
  }
}

pub fn Change.people(self) -> List<Size> {
  match self {
    :move(id, _) | :leave(id, _) => [id]
    :swap(a, b) => [a.id, b.id]
  }
}

// Whether the change is about these people. A swap takes two, who give only seats that they have.
pub fn Change.is_within(self, people: [Interpreter]) -> Bool {
  match self {
    :move(id, _) | :leave(id, _) => id < people.size
    :swap(a, b) => a.id != b.id and a.is_within(people) and b.is_within(people)
  }
}

fn Offer.is_within(self, people: [Interpreter]) -> Bool {
  @id < people.size and not (@seat is some(given) and not people[@id].seats.has(given))
}

// Returns the people as they would be after the change.
pub fn Plan.reseated(self, change: Change) -> List<Interpreter> {
  require change.is_within(@people)

  // Only the seats change.
  claim result.size == @people.size
  claim every id, person in @people {
    result[id] == Interpreter { ..person, seats: result[id].seats }
      and result[id].seats == @due_seats(change, id)
  }

  var after = copy @people
  match change {
    :move(id, _) | :leave(id, _) => after[id].seats = @seats_after(change, id)
    :swap(a, b) => {
      after[a.id].seats = @seats_after(change, a.id)
      after[b.id].seats = @seats_after(change, b.id)
    }
  }

  after
}

pub fn Plan.seats_after(self, change: Change, id: Size) -> List<Seat> {
  require id < @people.size, change.is_within(@people)

  claim result == @due_seats(change, id)

  seats = @people[id].seats
  match change {
    :move(moved, seat) if moved == id =>
      seats.filter(held => not clash(@meetings, held, seat)) + [seat]
    :leave(moved, meeting) if moved == id => seats.filter(held => held.meeting != meeting)
    :swap(a, b) if a.id == id => traded(seats, a.seat, b.seat)
    :swap(a, b) if b.id == id => traded(seats, b.seat, a.seat)
    else => seats
  }
}

// A person keeps every seat but those that the change is meant to take, and gains at most one.
pub spec fn Plan.due_seats(self, change: Change, id: Size) -> [Seat] {
  kept = @people[id].seats.filter(held => not @takes_away(change, id, held))
  if change.gives(id) is some(seat) { kept + [seat] } else { kept }
}

spec fn Plan.takes_away(self, change: Change, id: Size, held: Seat) -> Bool {
  match change {
    :move(moved, seat) => moved == id and clash(@meetings, held, seat)
    :leave(moved, meeting) => moved == id and held.meeting == meeting
    :swap(a, b) => a.id == id and a.seat == held or b.id == id and b.seat == held
  }
}

spec fn Change.gives(self, id: Size) -> Seat? {
  match self {
    :move(moved, seat) if moved == id => seat
    :swap(a, b) if a.id == id => b.seat
    :swap(a, b) if b.id == id => a.seat
    else => none
  }
}

fn traded(seats: [Seat], given: Seat?, taken: Seat?) -> List<Seat> {
  var after = seats.filter(held => given != held)
  if taken is some(seat) { after.push(seat) }
  after
}

spec fn has_no_repeats(languages: [Language]) -> Bool {
  every i in 0..languages.size {
    every j in 0..i { languages[j] != languages[i] }
  }
}

fn check_no_repeats(languages: [Language]) {
  claim succeeds == has_no_repeats(languages)

  for index, language in languages {
    if languages[..index].has(language) { fail Refusal.repeated_language(language) }
  }
}
