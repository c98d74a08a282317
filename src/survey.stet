// Every pair of languages in one meeting, and how many listeners depend on each interpreter. The
// screen, the team sheets and the suggestions all read their answers from here.
import ./coverage { Member, Route, interprets, is_covered, is_direct, is_key, relays }
import ./plan { Booth, Interpreter, Meeting }

// What one booth's listeners get of the speeches in one language.
pub type Link =
  | floor  // It's their own language, so they listen to the speaker.
  | gap
  | covered(route: Route, key_members: List<Size>)

pub data Survey {
  team: List<Member>,
  // A row for each of the meeting's booths, with a link for each of its spoken languages.
  lanes: List<List<Link>>,
  // For each member of the team, the listeners who would lose some language without them.
  dependents: List<Int>,
}

// How much hangs on one person.
pub table Mark | sign: Str {
  spare        | ""
  key          | "!"
  key_for_many | "!!"
}

pub fn mark_for(dependents: Int, many_listeners: Int) -> Mark {
  claim (result is :spare) == (dependents <= 0)
  claim (result is :key_for_many) == (dependents > 0 and dependents >= many_listeners)

  if dependents <= 0 { :spare } else if dependents < many_listeners { :key } else { :key_for_many }
}

pub fn Link.depends_on(self, at: Size) -> Bool { self is :covered(_, keys) and keys.has(at) }

// Whether the people on a route can do their parts. A relay comes from a third language's booth,
// where the giver understands the speaker, and the taker understands that booth.
spec fn works(route: Route, team: [Member], from: Str, to: Str) -> Bool {
  match route {
    :direct(at) => interprets(team, at, from, to, none)
    :relay(giver, taker) => relays(team, giver, taker, from, to, none)
      and team[giver].booth != from
      and team[giver].booth != to
  }
}

spec fn describes(link: Link, team: [Member], from: Str, to: Str) -> Bool {
  match link {
    :floor => from == to
    :gap => from != to and not is_covered(team, from, to, none)
    :covered(route, keys) => from != to
      and is_covered(team, from, to, none)
      and (route is :direct(_)) == is_direct(team, from, to, none)
      and works(route, team, from, to)
      and every at in keys { at < team.size }
      and every at in 0..team.size { keys.has(at) == is_key(team, at, from, to) }
  }
}

spec fn describes_all(lanes: [List<Link>], team: [Member], meeting: Meeting) -> Bool {
  lanes.size == meeting.booths.size and every row, booth in meeting.booths {
    lanes[row].size == meeting.spoken.size and every column, from in meeting.spoken {
      describes(lanes[row][column], team, from, booth.language)
    }
  }
}

// Whether this booth's listeners would lose some language without the member at this position.
spec fn relies_on(booth: Booth, at: Size, team: [Member], meeting: Meeting) -> Bool {
  any from in meeting.spoken {
    from != booth.language and is_key(team, at, from, booth.language)
  }
}

// How many of these booths' listeners would lose some language without the member at this position.
pub spec fn listeners_relying(booths: [Booth], at: Size, team: [Member], meeting: Meeting) -> Int {
  booths.sum(booth => if relies_on(booth, at, team, meeting) { Int(booth.listeners) } else { 0 })
}

// Every link follows the rule, each person's dependents are counted exactly, and the people who
// have any are just those whose absence would break a pair.
pub spec fn Survey.is_right(self, people: [Interpreter], meeting: Meeting) -> Bool {
  @team == coverage.team_of(people, meeting.name)
    and describes_all(@lanes, @team, meeting)
    and @dependents.size == @team.size
    and every at in 0..@team.size {
      @dependents[at] == listeners_relying(meeting.booths, at, @team, meeting)
    }
    and every at in 0..@team.size {
      (@dependents[at] > 0) == any booth in meeting.booths { relies_on(booth, at, @team, meeting) }
    }
}

pub fn Survey.new(people: [Interpreter], meeting: Meeting) -> Survey {
  claim result.is_right(people, meeting)

  team = coverage.team_of(people, meeting.name)
  lanes =
    meeting.booths.map(booth => meeting.spoken.map(from => link_for(team, from, booth.language)))
  dependents = List.filled_by(team.size, at => count_dependents(meeting, team, lanes, at))
  Survey { team, lanes, dependents }
}

fn link_for(team: [Member], from: Str, to: Str) -> Link {
  claim describes(result, team, from, to)

  if from == to { return :floor }
  route = coverage.find_route(team, from, to) else return :gap
  :covered(route, coverage.key_members(team, from, to))
}

// An audience counts once, however many languages it would lose.
fn count_dependents(meeting: Meeting, team: [Member], lanes: [List<Link>], at: Size) -> Int {
  proved require at < team.size and describes_all(lanes, team, meeting)

  claim result == listeners_relying(meeting.booths, at, team, meeting)
  claim (result > 0) == any booth in meeting.booths { relies_on(booth, at, team, meeting) }

  var total = 0
  for row, booth in meeting.booths {
    if lanes[row].any(link => link.depends_on(at)) { total += booth.listeners }
  }

  total
}

pub fn Survey.gap_count(self) -> Int { @lanes.sum(lane => lane.count(link => link is :gap)) }
