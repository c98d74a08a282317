// Each entry is a booth's language, and then the languages that its interpreter understands.
fn team_from(entries: [Str]) -> List<Member> {
  var team = List<Member>()
  for id, entry in entries {
    languages = entry.words().map(word => Language.of(word) else panic("not a language"))
    team.push(Member { id, booth: languages[0], understands: languages })
  }

  team
}

test "a direct route is preferred to a relay" {
  team = team_from(["EN PL", "FR EN", "FR PL"])
  expect find_route(team, "PL", "FR") == Route.direct(2)
  expect find_route(team, "PL", "FR", absent: 2) == Route.relay(0, 1)
}

test "two relays are a gap" {
  team = team_from(["DE PL", "EN DE", "FR EN"])
  expect find_route(team, "PL", "EN") == Route.relay(0, 1)
  expect find_route(team, "PL", "FR") is none
}

test "a relay needs a booth that speaks the language in between" {
  // Both understand English, but nobody is speaking it.
  expect find_route(team_from(["DE PL EN", "FR EN"]), "PL", "FR") is none
}

test "an empty team covers nothing, and has no key people" {
  expect find_route([], "PL", "FR") is none and key_members([], "PL", "FR").is_empty()
}

test "both ends of the only relay are key people" {
  expect key_members(team_from(["EN PL", "FR EN"]), "PL", "FR") == [0, 1]
  expect key_members(team_from(["EN PL", "EN PL", "FR EN"]), "PL", "FR") == [2]
}

test "someone who takes every relay is a key person, however many there are" {
  expect key_members(team_from(["EN PL", "DE PL", "FR EN DE"]), "PL", "FR") == [2]
}

test "the only direct interpreter isn't a key person if a colleague could take a relay" {
  expect key_members(team_from(["FR PL", "FR EN", "EN PL"]), "PL", "FR").is_empty()
  expect key_members(team_from(["FR PL EN", "EN PL"]), "PL", "FR") == [0]
}

test "a team has just the people of its meeting, who also understand what they speak" {
  seat = plan.Seat { meeting: "A", booth: "EN" }
  people = [
    Interpreter { name: "Off", speaks: ["EN"] },
    Interpreter { name: "Away", speaks: ["EN"], seats: [plan.Seat { ..seat, meeting: "B" }] },
    Interpreter { name: "Here", speaks: ["EN", "DE"], understands: ["FR"], seats: [seat] },
  ]
  expect team_of(people, "A") == [Member { id: 2, booth: "EN", understands: ["EN", "DE", "FR"] }]
}
