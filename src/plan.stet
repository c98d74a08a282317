// The meetings of one day, the interpreters, and who sits where. This file has the data, and each
// part has one subject's rules and code.
//
// A name that starts with `rule_` is a spec function, which says what some code near it has to do.
// So `check_trade` is proved to follow `rule_allows_trade`, and `seats_after` to follow
// `rule_seats_after`. Never have one call the other, or one slip would change both.
part plan/changes
part plan/clashes
part plan/copies
part plan/hours
part plan/meetings
part plan/people
part plan/refusals
part plan/seats
part plan/swaps

import unicode
import ./names
import ./times { Limit, Span }

// A code such as EN, YUE or PT-BR.
pub type Language = Text where is_language_code(it), "must be a code in capitals, such as EN"

pub type Name = Text where is_name(it), "can't be blank or hold control characters"

// The upper limit only keeps the totals from overflowing.
pub type Listeners = Int where 1 <= it <= 1_000_000_000

pub const usual_many_listeners = 100
pub const usual_daily_limit = Limit { minutes: 7 * 60 }

// A booth speaks one language, to the people who listen to its channel.
pub data Booth { language: Language, listeners: Listeners }

// `spoken` has the languages in which speeches may be given.
pub data Meeting { name: Name, spoken: List<Language>, booths: List<Booth>, time: Span? = none }

// A booth, named by its meeting and its language. The fields have the names that plan.json has.
pub data Seat { meeting: Name, booth: Language }

// An interpreter works into the languages in `speaks`, from those and the ones in `understands`.
// Their seats are in no particular order.
pub data Interpreter {
  name: Name,
  speaks: List<Language>,
  understands: List<Language> = [],
  seats: List<Seat> = [],
}

pub type Plan {
  pub readonly meetings: List<Meeting> = [],
  pub readonly people: List<Interpreter> = [],
  // Someone on whom this many listeners depend gets the stronger mark.
  pub many_listeners: Listeners = usual_many_listeners,
  pub daily_limit: Limit = usual_daily_limit,
  // The key of each person's name. Without these, loading would work one out for every two people.
  name_keys: List<Text> = [],
}
  claim @name_keys.size == @people.size
  claim every id, person in @people { @name_keys[id] == names.key(person.name) }
  // Nobody is listed twice, even under another spelling, which would let their seats clash.
  claim every i in 0..@people.size {
    every j in 0..@people.size {
      i == j or names.key(@people[i].name) != names.key(@people[j].name)
    }
  }
  claim every i in 0..@meetings.size {
    every j in 0..@meetings.size {
      i == j or names.key(@meetings[i].name) != names.key(@meetings[j].name)
    }
  }
  // No audience or language is listed twice, which would count its listeners or its gaps twice.
  claim every meeting in @meetings { lists_each_language_once(meeting) }
  // Every seat is in a booth that exists, and its holder speaks that booth's language.
  claim every person in @people {
    every seat in person.seats { rule_allows_seat(@meetings, person, seat) }
  }
  // Nobody has two seats at the same moment.
  claim every person in @people { has_no_clash(@meetings, person.seats) }

fn is_language_code(text: Str) -> Bool {
  text.get(0) is some('A'..='Z') and text.bytes.all(byte => byte is 'A'..='Z' | '0'..='9' | '-')
}

spec fn rule_finds_no_repeats(languages: [Language]) -> Bool {
  every i in 0..languages.size {
    every j in 0..i { languages[j] != languages[i] }
  }
}

fn check_no_repeats(languages: [Language]) {
  claim succeeds == rule_finds_no_repeats(languages)

  for index, language in languages {
    if languages[..index].has(language) { fail Refusal.repeated_language(language) }
  }
}

fn is_name(text: Str) -> Bool {
  not unicode.trim(text).is_empty()
    and not text.char_list().any(char => char < ' ' or char is '\u{7f}'..='\u{9f}')
}

pub fn Seat.place(self) -> Text { "{@meeting} {@booth}" }

pub fn Interpreter.is_in(self, meeting_name: Str) -> Bool {
  @seats.any(seat => seat.meeting == meeting_name)
}

pub fn Interpreter.seat_in(self, meeting_name: Str) -> read Seat? {
  claim (result is none) == every seat in @seats { seat.meeting != meeting_name }
  claim if result is some(seat) { @seats.has(seat) and seat.meeting == meeting_name }

  @seats.first_where(seat => seat.meeting == meeting_name)
}

pub fn Meeting.has_booth(self, language: Str) -> Bool {
  @booths.any(booth => booth.language == language)
}

pub fn Plan.new() -> Plan { Plan {} }

spec fn Plan.settings(self) -> (Listeners, Limit) { (@many_listeners, @daily_limit) }

pub fn Plan.has_times(self) -> Bool { @meetings.any(meeting => meeting.time is not none) }

pub fn Plan.team_size(self, meeting_name: Str) -> Int {
  claim result == @people.count(person => any seat in person.seats { seat.meeting == meeting_name })

  @people.count(person => person.is_in(meeting_name))
}
