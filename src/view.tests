import random
import ./board { Board }
import ./model
import ./plan
import ./plan_file
import ./scenes
import ./screen { Screen, down, escape }

test "a move that would lose pairs says so before and after it's made" {
  var shown = Screen()
  shown.press("{down}\r")
  expect shown.highlighted().contains("Move Alice Hart (Plenary EN) to Budget EN")
  expect shown.shows("Plenary, lost: PL→EN, PL→FR, PL→DE")
  shown.press("\r")
  expect shown.shows("Done: 3 pairs lost") and shown.shows("✗4") and not shown.shows("Alice")
  shown.press("2")
  expect shown.shows("Alice Hart")
}

test "a booth is offered its best newcomer first, and the cursor follows them" {
  var shown = Screen()
  shown.press("3{down.repeat(6)}\r\r")
  expect shown.state.board.plan.people[19].seats
    == [plan.Seat { meeting: "Fisheries", booth: "PT" }]
  expect shown.highlighted().contains("Beatriz Lopes")
}

test "Esc closes a menu, and changes nothing" {
  var shown = Screen()
  shown.press("\r{escape}")
  expect shown.state.dialog is none and shown.state.board.plan == plan_file.sample()
}

test "undo and redo go back to the meeting in which the change was made" {
  var shown = Screen()
  shown.press("{down}\r\r")
  moved = copy shown.state.board.plan
  shown.press("3u")
  expect shown.state.board.plan == plan_file.sample() and shown.state.meeting_index == 0
  expect shown.shows("Undone: Move Alice Hart (Plenary EN) to Budget EN.")
  shown.press("r")
  expect shown.state.board.plan == moved
  shown.press("u\r\rr")
  expect shown.shows("There's nothing to redo.")
}

test "a notice goes away by itself" {
  var shown = Screen()
  shown.press("u")
  expect shown.shows("There's nothing to undo.")
  shown.session.advance(notice_time)
  shown.press("")
  expect not shown.shows("There's nothing to undo.")
}

test "s suggests exchanges for the meeting that's shown" {
  var shown = Screen()
  shown.press("s")
  expect shown.shows("Suggestions for Plenary") and shown.shows("Plenary, covered: PL→ES")
  shown.press("\r")
  expect shown.shows("Done: 1 pair covered, 3 safer.")
    and shown.line("Plenary") == "1 Plenary ! 2 Budget 3 Fisheries !"
}

test "a plan can be typed in from nothing" {
  var shown = Screen(plan.Plan.new())
  shown.press("nPress\rpl\ren 120, fr 8\r\r")
  expect shown.line("Press") == "1 Press ✗2"
  shown.press("aAnn\r\rpl\r{down}aLuc\r\ren\r")
  expect shown.line("Ann") == "!! Ann pl 128 depend" and shown.line("Luc") == "! Luc 8 depend"
  expect shown.line("FR booth").contains("↳EN!!")
  shown.press("!\x15129\r")
  expect shown.line("Ann") == "! Ann pl 128 depend" and shown.shows("129+ listeners")
}

test "someone whose language has no booth is in no meeting, and their menu says why" {
  var shown = Screen()
  shown.press("aKai\r\x15JA\r\r")
  expect shown.details() == ["Kai speaks JA.", "They aren't in any meeting."]
  shown.press("\r")
  expect shown.menu_text().contains("No meeting has a booth for a language that they speak.")
}

test "a meeting with no speeches says so, and so does a booth that nobody could join" {
  var shown = Screen(plan.Plan.new())
  shown.press("nPress\r\rEN 8\r\r")
  expect shown.details() == ["No speeches are planned."]
  shown.press("\r")
  expect shown.menu_text().contains("Nobody else speaks EN.")
}

test "a form with a mistake stays open, and its letters aren't shortcuts" {
  var shown = Screen()
  shown.press("{down}e\r\r qux?\r")
  expect shown.shows("qux? isn't a language code") and not shown.session.has_quit()
  shown.press("\x7f\r")
  expect shown.state.dialog is none and shown.shows("understands FR, PL, QUX.")
}

test "removing a person or a meeting can be undone" {
  var shown = Screen()
  shown.press("{down}x")
  expect shown.shows("Removed Alice Hart") and shown.shows("✗4")
  shown.press("3XXXX")
  expect shown.shows("There are no meetings yet")
  shown.press("uuuu")
  expect shown.state.board.plan == plan_file.sample()
}

test "the last line lists the commonest keys" {
  expect Screen().line("quit")
    == "tab meeting enter move s suggest e edit u undo ? help q quit w sheets"
}

test "? lists the keys" {
  var shown = Screen()
  shown.press("?")
  expect shown.shows("add an interpreter") and shown.line("daily limit").starts_with("│ h set")
  expect shown.line("copy this meeting").starts_with("│ c copy") and shown.shows("quit. The plan")
}

test "no keys spoil the plan or lose the cursor, and undo takes it all back" (
  seed: u64,
  steps: List<u8>,
) {
  start = each(model.random_plan(seed), model.day_plan(seed))
  var shown = Screen(start)
  for step in steps.first_items(40) {
    events = shown.session.active_events().filter(event => event is not :key(:char('q'), _))
    shown.session.send_event(events[step % events.size])
    shown.press("")
    plan = shown.state.board.plan
    expect plan_file.decode(plan_file.encode(plan)) == plan
      and shown.state.board.value == Board(plan)
    expect plan.people.all(person => model.fits(plan, person, person.seats))
    expect shown.state.row < shown.state.rows().size
  }

  shown.press(escape)
  shown.press("u".repeat(min(steps.size, 40)))
  expect shown.state.board.plan == start
}

test "long names don't push a move's destination or its effect out of the menu" {
  var made = plan_file.sample()
  made.replace_meeting(0, plan.Meeting {
    ..made.meetings[0],
    name: "Committee on the Environment, Public Health and Food Safety",
  })

  var shown = Screen(made)
  shown.press("{down}\r")
  expect shown.shows("Budget EN") and shown.shows("3 pairs lost")
}

test "x removes the person under the cursor, and nobody else" (seed: u64, steps: u8) {
  start = model.random_plan(seed)
  var shown = Screen(start, (100, 40))
  shown.press("\t" + down.repeat(steps % 12))
  chosen = shown.highlighted().words().map(word => copy word)
  shown.press("x")
  plan = shown.state.board.plan
  expect plan.people == start.people.filter(person => not chosen.has(person.name))
  expect plan.meetings == start.meetings
}

test "X removes the meeting that's shown, and frees just its people" (seed: u64, tabs: u8) {
  start = model.random_plan(seed)
  var shown = Screen(start)
  shown.press("\t".repeat(tabs % 3) + "X")
  removed = "M{tabs % 3 % start.meetings.size}"
  plan = shown.state.board.plan
  expect plan.meetings == start.meetings.filter(meeting => meeting.name != removed)
  expect plan.people == start.people.map(person => plan.Interpreter {
    ..person,
    seats: person.seats.filter(seat => seat.meeting != removed),
  })
}

test "e edits the meeting that's shown, and only the people of a closed booth lose their seats" {
  start = plan_file.sample()
  var shown = Screen(start)
  shown.press("2e\x15Finance\r\r\x15de 12, en 30\r\r")
  plan = shown.state.board.plan
  expect plan.meetings.map(meeting => meeting.name) == ["Plenary", "Finance", "Fisheries"]
  expect plan.people[..8] == start.people[..8] and plan.people[14..] == start.people[14..]
  seats = plan.people[8..14].map(person => person.seats.map(seat => seat.place()).join(", "))
  expect seats == ["Finance EN", "Finance EN", "", "", "Finance DE", "Finance DE"]
}

test "Enter makes the suggestion that's highlighted, and no pair is lost" (seed: u64, steps: u8) {
  start = model.busy_plan(seed)
  var shown = Screen(start, (100, 40))
  shown.press("\ts" + down.repeat(steps % 10))
  if shown.shows("No single move or swap") { return }
  offer = shown.highlighted()
  shown.press("\r")
  plan = shown.state.board.plan
  for id, person in plan.people {
    was = start.people[id]
    expect (person != was) == offer.contains(" {person.name} (")
    for seat in person.seats + was.seats {
      if person.seats.has(seat) != was.seats.has(seat) { expect offer.contains(seat.place()) }
    }
  }

  for meeting in start.meetings {
    left = model.covered_pairs(plan.people, meeting)
    expect model.covered_pairs(start.people, meeting).all(pair => left.has(pair))
  }
}

test "if the only move that helps would lose a pair, s says that it has nothing to suggest" {
  var shown = Screen(scenes.large_and_small())
  shown.press("s")
  expect shown.menu_text()
    == "No single move or swap helps both this meeting and the whole plan without losing a pair. "
      + "escape close"
}

test "the screen gives the model's reason exactly when there's nothing to suggest" (seed: u64) {
  made = model.random_plan(seed)
  var shown = Screen(made)
  shown.press("s")
  can_help =
    model.all_changes(made).any(change => model.gain(made, change, made.meetings[0]) is not none)
  says_none_can = shown.shows("No single move or swap helps both this meeting and the whole plan")
    and shown.shows("losing a pair.")
  expect says_none_can == not can_help
}

test "an edit of a meeting says what it lost, whatever the meeting's name and order" {
  var shown = Screen()
  shown.press("e\x15Opening\r\r\x15ES 45, DE 60, FR 90, EM 220\r\r")
  expect shown.message()
    == "red: Edited: 2 pairs lost, 2 people sent off duty. Press u to undo that."
  shown.press("u")
  expect shown.state.board.plan == plan_file.sample()
}

test "an edit or a removal leaves out a count of zero" {
  var shown = Screen()
  shown.press("{down}e\r\r\x15FR\r")
  expect shown.message() == "red: Edited: 3 pairs lost. Press u to undo that."
  shown.press("ux")
  expect shown.message()
    == "red: Removed Alice Hart from the plan: 3 pairs lost. Press u to undo that."
  shown.press("u2X")
  expect shown.message()
    == "red: Removed Budget from the plan: 6 people sent off duty. Press u to undo that."
  shown.press("u1{down.repeat(13)}x")
  expect shown.message() == "red: Removed Beatriz Lopes from the plan. Press u to undo that."
}

test "a new language's gaps aren't lost pairs, and nor are a closed booth's" {
  var shown = Screen()
  shown.press("e\r IT\r\r\r")
  expect shown.shows("✗5") and shown.message() == ""
  shown.press("ue\r\r\x15EN 220, FR 90, DE 60\r\r")
  expect shown.message() == "red: Edited: 2 people sent off duty. Press u to undo that."
}

type Edit = edit_meeting | edit_person | remove_meeting | remove_person

// Returns the keys that fill in a form's fields, in place of what they had.
fn filling(values: [Text]) -> Text { values.map(value => "\x15{value}\r").join("") }

// Returns the keys for an edit that renames its subject, and draws its languages afresh.
fn edit_keys(kind: Edit, person: plan.Interpreter, edit rng: random.Rng) -> Text {
  var codes = model.languages("EN FR DE PL ES PT-BR")
  rng.shuffle(edit codes)
  match kind {
    :edit_meeting => {
      spoken = codes[rng.below(3)..].join(" ")
      rng.shuffle(edit codes)
      booths = codes[rng.below(4)..].map(code => "{code} 7").join(", ")
      "e" + filling(["Renamed", spoken, booths, model.random_time(edit rng)?.text() else ""])
    }
    :edit_person => {
      understands = codes[..rng.below(3)].filter(code => not person.speaks.has(code))
      "e" + filling(["Renamed", person.speaks.join(" "), understands.join(" ")])
    }
    :remove_meeting => "X"
    :remove_person => "x"
  }
}

test "any edit or removal gives the model's counts, and so does redoing it" (seed: u64) {
  (kind, start) =
    (each(Edit.all), each(model.random_plan(seed), model.busy_plan(seed), model.day_plan(seed)))
  if start.people.is_empty() { return }
  var rng = random.new(seed), shown = Screen(start)
  person = start.people[rng.below(start.people.size)]
  index = start.meetings.find_where(meeting => person.is_in(meeting.name)) else 0
  shown.press("{index + 1}")
  if kind is :edit_person | :remove_person {
    while not shown.highlighted().words().has(person.name) { shown.press(down) }
  }

  shown.press(edit_keys(kind, person, edit rng))
  plan = copy shown.state.board.plan
  expect plan != start

  (pairs, people) = (model.lost_pair_count(start, plan), model.sent_off_duty_count(start, plan))
  var counts = List<Text>()
  if pairs > 0 { counts.push("{pairs.with_noun("pair", "pairs")} lost") }
  if people > 0 {
    counts.push("{people.with_noun("person", "people")} sent off duty")
  }

  over = model.newly_over_count(start, plan)
  if over > 0 {
    counts.push("{over.with_noun("person", "people")} newly over the limit")
  }

  heading = match kind {
    :edit_meeting | :edit_person => "Edited"
    :remove_meeting => "Removed {start.meetings[index].name} from the plan"
    :remove_person => "Removed {person.name} from the plan"
  }

  if counts.is_empty() {
    is_removal = kind is :remove_meeting | :remove_person
    expect shown.message() == if is_removal { "red: {heading}. Press u to undo that." } else { "" }
    return
  }

  ending = ": {counts.join(", ")}. Press u to undo that."
  expect shown.message() == "red: {heading}{ending}"
  shown.press("u")
  expect shown.state.board.plan == start
  shown.press("r")
  expect shown.message().starts_with("red: Redone: ") and shown.message().ends_with(ending)
}

test "a warning gets its full time, even straight after one with the same words" {
  var shown = Screen()
  shown.press("e\r\r\x15EN 220, FR 90, DE 60\r\r")
  first = shown.message()
  shown.session.advance(notice_time - 1s)
  shown.press("e\r\r\x15EN 220, FR 90\r\r")
  shown.session.advance(notice_time - 1s)
  shown.press("")
  expect shown.message() == first and first.starts_with("red: ")
}
