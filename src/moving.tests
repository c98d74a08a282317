// What a move or a swap says before it's made, afterwards, and when it's redone.
import random
import extra/tui
import ./choices
import ./model
import ./plan { Change, Meeting }
import ./scenes { day, limiting }
import ./screen { Screen, down }

test "redoing a move or a suggestion gives its counts again, in red if they were" {
  var shown = Screen()
  shown.press("{down}\r")
  shown.choose("Take Alice Hart (Plenary EN) off duty")
  shown.press("\r")
  expect shown.message() == "red: Done: 3 pairs lost, 3 riskier."
  shown.press("u")
  expect shown.message() == "Undone: Take Alice Hart (Plenary EN) off duty."
  shown.press("r")
  expect shown.message()
    == "red: Redone: Take Alice Hart (Plenary EN) off duty: 3 pairs lost, 3 riskier."
  shown.press("us\rur")
  expect shown.message().starts_with("Redone: Swap Agnès Nowak")
    and shown.message().ends_with(": 1 pair covered, 3 safer.")
}

test "a swap that loses no pair gives its counts, and isn't red" {
  var shown = Screen()
  for (name, swap, message) in [
    (
      "Tom Reed",
      "Swap Tom Reed (Plenary EN) and Nora Quinn (Budget EN)",
      "Done: 1 pair put on relay.",
    ),
    (
      "Inés Ortega",
      "Swap Inés Ortega (Plenary ES) and Lucía Vega (Fisheries ES)",
      "Done: 1 pair covered, 2 safer, 1 made direct.",
    ),
  ] {
    shown.choose(name)
    shown.press("\r")
    shown.choose(swap)
    shown.press("\r")
    expect shown.message() == message
    shown.press("u")
  }
}

// The day with this daily limit, in a window of 80 columns, with the menu of Alice Hart open.
fn alices_menu(limit: Str, rows: Int) -> Screen {
  var planned = day()
  planned.press(limiting(limit))
  var shown = Screen(planned.state.board.plan, (80, rows))
  shown.press("{down}\r")
  shown
}

test "a short window's menu warns of the daily limit" {
  shown = alices_menu("5:00", 10)
  expect shown.shows("Bring Alice Hart to Budget EN, giving up no seat")
  expect shown.red_text().contains("Alice Hart would be over the daily limit, with 6:00 hours")
  expect shown.shows("no pair is better or worse off")
}

test "a move that goes over the daily limit says so in red, and so does redoing it" {
  var shown = alices_menu("5:00", each(10, 5))
  warning = "Alice Hart is over the daily limit, with 6:00 hours."
  shown.press("\r")
  expect shown.message() == "red: Done. {warning}"
  shown.press("ur")
  expect shown.message()
    == "red: Redone: Bring Alice Hart to Budget EN, giving up no seat. {warning}"
}

test "a swap gives both its lost pairs and whoever goes over, but exactly the limit isn't over" {
  (limit, warning): (Str, Str) =
    each(("5:00", " Nora Quinn is over the daily limit, with 6:00 hours."), ("6:00", ""))
  var shown = alices_menu(limit, 24)
  shown.choose("Swap Alice Hart (Plenary EN) and Nora Quinn (off duty)")
  shown.press("\r")
  expect shown.message() == "red: Done: 3 pairs lost.{warning}"
}

// Opens the menu of some row or the suggestions, and moves its cursor. Returns the change that's
// chosen, unless there's no menu or it's empty.
fn choose_any(edit shown: Screen, edit rng: random.Rng) -> Change? {
  shown.press("\t".repeat(rng.below(4)))
  shown.press(down.repeat(rng.below(shown.state.rows().size)) + ["\r", "\r", "s"][rng.below(3)])
  if shown.state.dialog is none { return none }
  menu = shown.menu()
  if menu.effects.is_empty() { return none }

  // Few choices overwork anyone, so those that do are favored.
  overworking = menu.effects.find_max_by(
    outcome => model.overworked(shown.state.board.plan, outcome.change).size
  )
  steps = if overworking is some(at) and rng.below(2) == 0 {
    at
  } else {
    rng.below(menu.effects.size)
  }

  shown.press(down.repeat(steps))
  menu.effects[shown.state.choice].change
}

test "any move, swap or suggestion says what it did, and so does redoing it" (seed: u64) {
  var strict_day = model.day_plan(seed)
  strict_day.daily_limit.minutes = 120
  start = each(model.random_plan(seed), model.busy_plan(seed), model.day_plan(seed), strict_day)
  var rng = random.new(seed +% 1)
  var shown = Screen(start, (80, [5, 24][rng.below(2)]))
  change = choose_any(edit shown, edit rng) else return
  shown.press("\r")
  done = shown.message()
  lost = model.lost_pair_count(start, shown.state.board.plan)
  overworked = model.overworked(start, change)
  expect done.starts_with("red: ") == (lost > 0 or not overworked.is_empty())
  expect done.contains(": {lost.with_noun("pair", "pairs")} lost") == (lost > 0)
  for person in shown.state.board.plan.people {
    minutes = model.minutes_worked(start, person)
    hours = "{minutes / 60}:{(minutes % 60).zero_pad(2)}"
    warning = " {person.name} is over the daily limit, with {hours} hours."
    expect if overworked.has(person.name) {
      done.contains(warning)
    } else {
      not done.contains(" {person.name} ")
    }
  }

  // Each redo has to give its own step's message, and not the latest.
  shown.press("Xuur")
  expect shown.message() == done.replace("Done", "Redone: {choices.describe(start, change)}")
  shown.press("ur")
  expect shown.message() == done.replace("Done", "Redone: {choices.describe(start, change)}")
}

test "in any window that has room for it, the whole of a menu's choice is shown" (seed: u64) {
  var start = model.day_plan(seed), rng = random.new(seed +% 1)
  for index, meeting in copy start.meetings {
    name = meeting.name + " and more".repeat(rng.below(8))
    start.replace_meeting(index, Meeting { ..meeting, name })
  }

  columns = each(60, 80, 120)
  var shown = Screen(start, (columns, 5 + rng.below(10)))
  change = choose_any(edit shown, edit rng) else return
  counts = choices.counts(shown.menu().effects[shown.state.choice]).map(((_, phrase)) => phrase)
  lines = [choices.describe(start, change)]
    + choices.warnings(start, change).map(warning => "  {warning}")
    + [if counts.is_empty() { "  no pair is better or worse off" } else { "  {counts[0]}" }]
  words = lines.map(line => copy line.trim()).join(" ")

  // The border and the scrollbar take five columns, and the border takes two rows.
  needed = lines.sum(text => tui.wrap([tui.Run { text }], min(columns, 80) - 5).size) + 2
  if shown.frame.rows >= needed { expect shown.menu_text().contains(words) }
  for rows in needed..needed + 10 {
    shown.session.resize((columns, rows))
    shown.press("")
    expect shown.menu_text().contains(words)
  }
}
