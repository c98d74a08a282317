// How a speech reaches an audience in one meeting, and who can't be spared on the way.
import ./plan { Interpreter, Language, Name, Plan }

// An interpreter at work. `id` is their position among the plan's people, and `understands` has
// every language that they can work from.
pub data Member { id: Size, booth: Language, understands: List<Language> }

// The numbers are positions in the team. In a relay, the taker listens to the giver's booth.
pub type Route = direct(Size) | relay(giver: Size, taker: Size)

// Whether the member at this position is at work, is in the booth and understands the language.
pub spec fn interprets(team: [Member], at: Int, from: Str, to: Str, absent: Size?) -> Bool {
  0 <= at < team.size
    and not (absent is some(missing) and missing == at)
    and team[at].booth == to
    and team[at].understands.any(language => language == from)
}

pub spec fn is_direct(team: [Member], from: Str, to: Str, absent: Size?) -> Bool {
  any at in 0..team.size { interprets(team, at, from, to, absent) }
}

pub spec fn relays(
  team: [Member],
  giver: Int,
  taker: Int,
  from: Str,
  to: Str,
  absent: Size?,
) -> Bool {
  0 <= giver < team.size
    and interprets(team, giver, from, team[giver].booth, absent)
    and interprets(team, taker, team[giver].booth, to, absent)
}

// The spec's rule: a pair is covered only directly, or through a single relay.
pub spec fn is_covered(team: [Member], from: Str, to: Str, absent: Size?) -> Bool {
  is_direct(team, from, to, absent) or any taker in 0..team.size {
    any giver in 0..team.size { relays(team, giver, taker, from, to, absent) }
  }
}

pub spec fn is_key(team: [Member], at: Size, from: Str, to: Str) -> Bool {
  is_covered(team, from, to, none) and not is_covered(team, from, to, at)
}

spec fn is_at_work(person: Interpreter, meeting_name: Str, member: Member) -> Bool {
  person.seat_in(meeting_name) is some(seat)
    and seat.booth == member.booth
    and member.understands == person.speaks + person.understands
}

// Returns the people who sit in this meeting.
pub fn team_of(people: [Interpreter], meeting_name: Str) -> List<Member> {
  claim every member in result {
    member.id < people.size and is_at_work(people[member.id], meeting_name, member)
  }

  claim every id, person in people {
    if any seat in person.seats { seat.meeting == meeting_name } {
      result.any(member => member.id == id)
    }
  }

  // Nobody counts as their own stand-in.
  claim every i in 0..result.size {
    every j in 0..i { result[j].id < result[i].id }
  }

  var team = List<Member>()
  for id, person in people {
    if person.seat_in(meeting_name) is some(seat) {
      team.push(Member { id, booth: seat.booth, understands: person.speaks + person.understands })
    }
  }

  team
}

pub fn Member.follows(self, language: Str) -> Bool { @understands.any(known => known == language) }

// Returns a way for a speech in `from` to reach the listeners of the booth `to`, without the member
// at position `absent`.
pub fn find_route(team: [Member], from: Str, to: Str, absent: Size? = none) -> Route? {
  claim (result is not none) == is_covered(team, from, to, absent)
  claim (result is some(:direct(_))) == is_direct(team, from, to, absent)
  claim if result is some(:direct(at)) { interprets(team, at, from, to, absent) }
  claim if result is some(:relay(giver, taker)) { relays(team, giver, taker, from, to, absent) }

  // A relay never asks one person, or one booth, to speak two languages.
  claim if result is some(:relay(giver, taker)) { team[giver].booth != team[taker].booth }

  for at, member in team {
    if absent != at and member.booth == to and member.follows(from) { return :direct(at) }
  }

  for taker, listener in team {
    if absent == taker or listener.booth != to { continue }
    for giver, source in team {
      invariant every earlier in 0..giver { not relays(team, earlier, taker, from, to, absent) }

      if absent != giver and listener.follows(source.booth) and source.follows(from) {
        return :relay(giver, taker)
      }
    }
  }

  none
}

// Returns the positions of the members without whom this pair would no longer be covered.
pub fn key_members(team: [Member], from: Str, to: Str) -> List<Size> {
  claim every at in result { at < team.size }
  claim every at in 0..team.size { result.has(at) == is_key(team, at, from, to) }
  claim every i in 0..result.size {
    every j in 0..i { result[j] != result[i] }
  }

  // Any one route goes on working without the people who aren't on it, so only those who are on it
  // have to be tried.
  on_route: List<Size> = match find_route(team, from, to) else return [] {
    :direct(at) => [at]
    :relay(giver, taker) => [giver, taker]
  }

  on_route.filter(at => find_route(team, from, to, absent: at) is none)
}

// Whether `rest` has everyone in the team but the member at this position.
spec fn is_team_without(rest: [Member], team: [Member], at: Size) -> Bool {
  every one in rest {
    any i in 0..team.size { i != at and team[i] == one }
  } and every i, one in team { i == at or rest.has(one) }
}

proof fn absence_is_leaving(rest: [Member], team: [Member], at: Size, from: Str, to: Str) {
  require is_team_without(rest, team, at)

  claim is_covered(rest, from, to, none) == is_covered(team, from, to, at)
}

// Leaving out a position in the team, as the search for key people does, is just what happens when
// that person is taken off duty in the plan.
pub proof fn absence_is_going_off_duty(
  plan: Plan,
  meeting_name: Name,
  at: Size,
  from: Str,
  to: Str,
) {
  spec team = team_of(plan.people, meeting_name)

  require at < team.size

  spec rest = team_of(plan.reseated(:leave(team[at].id, meeting_name)), meeting_name)

  claim is_covered(rest, from, to, none) == is_covered(team, from, to, at)

  spec after = plan.reseated(:leave(team[at].id, meeting_name))
  prove every id, person in plan.people { id == team[at].id or after[id] == person }
  prove every i, one in team { i == at or rest.any(other => other.id == one.id) }
  absence_is_leaving(rest, team, at, from, to)
}
