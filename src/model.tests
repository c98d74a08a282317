// Plans for tests, and a slow model of the spec's words that calls none of the program's rules.
import random
import ./plan { Booth, Change, Interpreter, Language, Listeners, Meeting, Name, Offer, Plan, Seat }
import ./times { Limit, Span }

pub fn languages(words: Str) -> List<Language> {
  words.words().map(word => Language.of(word) else panic("not a language"))
}

// Returns a plan with up to three meetings and a dozen people. It has so few languages that
// relays, gaps and stand-ins are all common.
pub fn random_plan(seed: u64) -> Plan {
  var rng = random.new(seed), made = Plan.new(), codes = languages("EN FR DE PL ES")
  for number in 0..=rng.below(3) {
    rng.shuffle(edit codes)
    spoken = copy codes[..rng.below(5)]
    rng.shuffle(edit codes)
    booths =
      codes[..rng.below(5)].map(language => Booth { language, listeners: 1 + rng.below(150) })
    made.add_meeting(Meeting { name: "M{number}", spoken, booths })
  }

  count = rng.below(13)
  add_people(edit made, edit rng, edit codes, count)
  made
}

// Returns two meetings with fuller booths, where a relay often has a choice of booths, and several
// people at each end.
pub fn busy_plan(seed: u64) -> Plan {
  var rng = random.new(seed), made = Plan.new(), codes = languages("EN FR DE PL PT-BR")
  for number in 0..2 {
    rng.shuffle(edit codes)
    booths = codes[..4].map(language => Booth { language, listeners: 1 + rng.below(150) })
    rng.shuffle(edit codes)
    made.add_meeting(Meeting { name: "M{number}", spoken: codes, booths })
  }

  add_people(edit made, edit rng, edit codes, 24)
  made
}

// Returns a time on the hour, or a minute off it, so that meetings often only just meet or miss.
pub fn random_time(edit rng: random.Rng) -> Span? {
  if rng.below(6) == 0 { return none }
  start = 60 * (8 + 2 * rng.below(5))
  Span { start, end: start + 120 * (1 + rng.below(2)) + [0, 0, 0, 1, -1][rng.below(5)] }
}

// Returns a day of four meetings, in which many people have several seats.
pub fn day_plan(seed: u64) -> Plan {
  var rng = random.new(seed), made = Plan.new(), codes = languages("EN FR DE PL")
  for number in 0..4 {
    rng.shuffle(edit codes)
    spoken = copy codes[..2 + rng.below(2)]
    rng.shuffle(edit codes)
    booths =
      codes[..1 + rng.below(3)].map(language => Booth { language, listeners: 1 + rng.below(150) })
    made.add_meeting(Meeting { name: "M{number}", spoken, booths, time: random_time(edit rng) })
  }

  add_people(edit made, edit rng, edit codes, 7)
  for id, person in copy made.people {
    var seats = copy person.seats
    for seat in all_seats(made) {
      if rng.below(2) == 0 and fits(made, person, seats + [seat]) { seats.push(seat) }
    }

    made.replace_person(id, Interpreter { ..person, seats })
  }

  // Someone is often exactly at the limit, or a minute over it.
  made.daily_limit = Limit { minutes: 120 * (1 + rng.below(4)) - rng.below(2) }
  made
}

fn add_people(edit made: Plan, edit rng: random.Rng, edit codes: List<Language>, count: Int) {
  for number in 0..count {
    rng.shuffle(edit codes)
    active = 1 + rng.below(2)
    speaks = copy codes[..active]
    understands = copy codes[active..active + rng.below(3)]
    seats = all_seats(made).filter(seat => speaks.has(seat.booth))
    var held = List<Seat>()
    if not seats.is_empty() and rng.below(5) != 0 { held.push(seats[rng.below(seats.size)]) }
    made.add_person(Interpreter { name: "P{number}", speaks, understands, seats: held })
  }
}

pub fn all_seats(made: Plan) -> List<Seat> {
  made.meetings.flat_map(meeting => meeting.booths.map(booth => Seat {
    meeting: meeting.name,
    booth: booth.language,
  }))
}

// Returns the booths that could speak if they could listen to any of these languages.
pub fn booths_following(people: [Interpreter], meeting: Meeting, heard: [Text]) -> List<Text> {
  var booths = List<Text>()
  for person in people {
    for seat in person.seats {
      can_follow = (person.speaks + person.understands).any(known => heard.has(known))
      if seat.meeting == meeting.name and can_follow { booths.push(seat.booth) }
    }
  }

  booths
}

// Returns the names of the people in the booth `to` who could work from this language.
pub fn interpreters(people: [Interpreter], meeting: Meeting, from: Str, to: Str) -> List<Text> {
  people
    .filter(person => booths_following([person], meeting, [from]).has(to))
    .map(person => person.name)
}

// A booth that could give a relay, with the people who could give it and those who could take it.
pub data Relay { through: Text, givers: List<Text>, takers: List<Text> }

pub fn relays(people: [Interpreter], meeting: Meeting, from: Str, to: Str) -> List<Relay> {
  meeting.booths
    .filter(booth => booth.language != from and booth.language != to)
    .map(booth => Relay {
      through: booth.language,
      givers: interpreters(people, meeting, from, booth.language),
      takers: interpreters(people, meeting, booth.language, to),
    })
    .filter(relay => not relay.givers.is_empty() and not relay.takers.is_empty())
}

// Gives a speech in each language, and passes it on twice: from the floor, and then from the
// booths.
pub fn covered_pairs(people: [Interpreter], meeting: Meeting) -> List<(Text, Text)> {
  var pairs = List<(Text, Text)>()
  for from in meeting.spoken {
    first = booths_following(people, meeting, [from])
    second = booths_following(people, meeting, first)
    for booth in meeting.booths {
      if booth.language != from and (first + second).has(booth.language) {
        pairs.push((from, booth.language))
      }
    }
  }

  pairs
}

pub fn gap_count(people: [Interpreter], meeting: Meeting) -> Int {
  pairs = meeting.booths.sum(booth => meeting.spoken.count(from => from != booth.language))
  pairs - covered_pairs(people, meeting).size
}

// Sends this person home, and returns the pairs that are no longer covered.
pub fn pairs_lost_without(
  people: [Interpreter],
  meeting: Meeting,
  name: Str,
) -> List<(Text, Text)> {
  left = covered_pairs(people.filter(person => person.name != name), meeting)
  covered_pairs(people, meeting).filter(pair => not left.has(pair))
}

// The tests' edits give the name Renamed to whoever or whatever they rename.
fn is_same(old_name: Str, new_name: Str, new_names: [Text]) -> Bool {
  new_name == old_name or new_name == "Renamed" and not new_names.has(old_name)
}

// Counts the pairs that were covered, that their meeting still has, and that are now gaps.
pub fn lost_pair_count(before: Plan, after: Plan) -> Int {
  names: List<Text> = after.meetings.map(meeting => meeting.name)
  before.meetings.sum(earlier => {
    later =
      after.meetings.first_where(other => is_same(earlier.name, other.name, names)) else return 0
    left = covered_pairs(after.people, later)
    covered_pairs(before.people, earlier).count(
      ((from, to)) => later.spoken.has(from)
        and later.booths.any(booth => booth.language == to)
        and not left.has((from, to))
    )
  })
}

// Counts the people who are still in the plan, and have lost a seat.
pub fn sent_off_duty_count(before: Plan, after: Plan) -> Int {
  names: List<Text> = after.people.map(person => person.name)
  before.people.count(
    earlier => after.people.any(
      later => is_same(earlier.name, later.name, names) and later.seats.size < earlier.seats.size
    )
  )
}

pub fn newly_over_count(before: Plan, after: Plan) -> Int {
  names: List<Text> = after.people.map(person => person.name)
  after.people.count(
    later => is_over(after, later)
      and not before.people.any(
        earlier => is_same(earlier.name, later.name, names) and is_over(before, earlier)
      )
  )
}

// What a meeting would lose without one of its people.
pub data Absence { name: Text, booth: Text, pairs: List<(Text, Text)>, listeners: Int }

pub fn absences(people: [Interpreter], meeting: Meeting) -> List<Absence> {
  var found = List<Absence>()
  for person in people {
    seat = person.seats.first_where(held => held.meeting == meeting.name) else continue
    pairs = pairs_lost_without(people, meeting, person.name)
    losers = meeting.booths.filter(booth => pairs.any(((_, to)) => to == booth.language))
    listeners = losers.sum(booth => Int(booth.listeners))
    found.push(Absence { name: person.name, booth: seat.booth, pairs, listeners })
  }

  found
}

// Returns the mark for something that needs all of these people.
pub fn sign(needed: [Absence], many: Int) -> Text {
  if needed.any(absence => absence.listeners >= many) { return "!!" }
  if needed.any(absence => absence.listeners > 0) { "!" } else { "" }
}

// Returns a number of listeners at which one key person just earns a !!, or just misses it.
pub fn close_threshold(made: Plan, pick: u8) -> Listeners {
  counts = made.meetings
    .flat_map(meeting => absences(made.people, meeting))
    .filter(absence => absence.listeners > 0)
    .flat_map(absence => [absence.listeners, absence.listeners + 1])
  if counts.is_empty() { 1 } else { counts[pick % counts.size] }
}

// The minutes for which a meeting keeps its people. With no time, that's the whole day.
pub fn busy_minutes(made: Plan, name: Str) -> (Int, Int) {
  meeting = made.meetings.first_where(one => one.name == name) else panic("no {name}")
  if meeting.time is some(time) { (time.start, time.end) } else { (0, 24 * 60) }
}

pub fn overlap(made: Plan, first: Str, second: Str) -> Bool {
  (a, b) = (busy_minutes(made, first), busy_minutes(made, second))
  max(a.0, b.0) < min(a.1, b.1)
}

pub fn minutes_worked(made: Plan, person: Interpreter) -> Int {
  person.seats.sum(seat => {
    meeting = made.meetings.first_where(one => one.name == seat.meeting) else panic("no meeting")
    if meeting.time is some(time) { time.end - time.start } else { 0 }
  })
}

pub fn is_over(made: Plan, person: Interpreter) -> Bool {
  minutes_worked(made, person) > made.daily_limit.minutes
}

// Whether this person could work all of these seats.
pub fn fits(made: Plan, person: Interpreter, seats: [Seat]) -> Bool {
  seats.all(
    seat => person.speaks.has(seat.booth)
      and seats.count(other => overlap(made, seat.meeting, other.meeting)) == 1
  )
}

pub fn people_after(made: Plan, change: Change) -> List<Interpreter> {
  var after = copy made.people
  match change {
    :move(id, seat) => {
      after[id].seats.retain(held => not overlap(made, held.meeting, seat.meeting))
      after[id].seats.push(seat)
    }
    :leave(id, meeting_name) => after[id].seats.retain(held => held.meeting != meeting_name)
    :swap(a, b) => for (giver, taker) in [(a, b), (b, a)] {
      seat = giver.seat else continue
      _ = after[giver.id].seats.remove(after[giver.id].seats.find(seat) else panic("not theirs"))
      after[taker.id].seats.push(seat)
    }
  }

  after
}

// Returns the people after a meeting is copied. `made` has the copy, with nobody in it yet.
pub fn people_after_copy(made: Plan, original: Str, added: Name) -> List<Interpreter> {
  var after = copy made.people
  for edit person in after {
    held = copy person.seats.first_where(seat => seat.meeting == original) else continue
    seats = person.seats + [Seat { meeting: added, booth: held.booth }]
    if fits(made, person, seats) { person.seats = seats }
  }

  after
}

// Returns every move and swap that suits people's languages, and leaves nobody with a clash.
pub fn all_changes(made: Plan) -> List<Change> {
  var changes = List<Change>(), earlier = List<Offer>()
  for id, person in made.people {
    for seat in person.seats { changes.push(:leave(id, seat.meeting)) }
    for seat in all_seats(made) {
      if not person.seats.has(seat) and fits(made, person, [seat]) { changes.push(:move(id, seat)) }
    }

    offers = person.seats.map(seat => Offer { id, seat }) + [Offer { id }]
    for own in offers {
      for other in earlier.filter(offer => offer.seat != own.seat) {
        after = people_after(made, :swap(own, other))
        if [id, other.id].all(one => fits(made, after[one], after[one].seats)) {
          changes.push(:swap(own, other))
        }
      }
    }

    earlier.append(offers)
  }

  changes
}

// Returns the names of those whose hours a change would raise to more than the limit.
pub fn overworked(before: Plan, change: Change) -> List<Text> {
  var names = List<Text>()
  for id, person in people_after(before, change) {
    has_more = minutes_worked(before, person) > minutes_worked(before, before.people[id])
    if has_more and is_over(before, person) { names.push(person.name) }
  }

  names
}

// Returns how many listeners' gaps, key people and relays a change would do away with, or none if
// it would lose a pair, overwork someone, or wouldn't help both this meeting and the whole plan.
pub fn gain(before: Plan, change: Change, helped: Meeting) -> (Int, Int, Int)? {
  if not overworked(before, change).is_empty() { return none }
  after = people_after(before, change)
  for meeting in before.meetings {
    left = covered_pairs(after, meeting)
    if covered_pairs(before.people, meeting).any(pair => not left.has(pair)) { return none }
  }

  if troubles(after, [helped]) >= troubles(before.people, [helped]) { return none }
  (was, becomes) = (troubles(before.people, before.meetings), troubles(after, before.meetings))
  if becomes < was { (was.0 - becomes.0, was.1 - becomes.1, was.2 - becomes.2) } else { none }
}

fn troubles(people: [Interpreter], meetings: [Meeting]) -> (Int, Int, Int) {
  var gaps = 0, key_people = 0, relays = 0
  for meeting in meetings {
    covered = covered_pairs(people, meeting)
    lost = people.flat_map(person => pairs_lost_without(people, meeting, person.name))
    for booth in meeting.booths {
      for from in meeting.spoken.filter(language => language != booth.language) {
        key_people += booth.listeners * lost.count(pair => pair == (from, booth.language))
        if not covered.has((from, booth.language)) {
          gaps += booth.listeners
        } else if not booths_following(people, meeting, [from]).has(booth.language) {
          relays += booth.listeners
        }
      }
    }
  }

  (gaps, key_people, relays)
}
