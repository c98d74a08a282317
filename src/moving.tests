// What a move or a swap says before it's made, afterwards, and when it's redone.
import random
import ./choices
import ./copying { message }
import ./day { day, limiting }
import ./model
import ./plan { Change }
import ./screen { Screen, down }

test "redoing a move or a suggestion gives its counts again, in red if they were" {
  var shown = Screen()
  shown.press("{down}\r")
  shown.choose("Take Alice Hart (Plenary EN) off duty")
  shown.press("\r")
  expect message(shown) == "red: Done: 3 pairs lost, 3 riskier."
  shown.press("u")
  expect message(shown) == "Undone: Take Alice Hart (Plenary EN) off duty."
  shown.press("r")
  expect message(shown)
    == "red: Redone: Take Alice Hart (Plenary EN) off duty: 3 pairs lost, 3 riskier."
  shown.press("us\rur")
  expect message(shown).starts_with("Redone: Swap Agnès Nowak")
    and message(shown).ends_with(": 1 pair covered, 3 safer.")
}

// The day with this daily limit, in a window of 80 columns, with the menu of Alice Hart open.
fn alices_menu(limit: Str, rows: Int) -> Screen {
  var planned = day()
  planned.press(limiting(limit))
  var shown = Screen(planned.state.board.plan, (80, rows))
  shown.press("{down}\r")
  shown
}

test "a short window's menu warns of the daily limit" {
  shown = alices_menu("5:00", 10)
  expect shown.shows("Bring Alice Hart to Budget EN, giving up no seat")
  expect shown.red_text().contains("Alice Hart would be over the daily limit, with 6:00 hours")
  expect shown.shows("no pair is better or worse off")
}

test "a move that goes over the daily limit says so in red, and so does redoing it" {
  var shown = alices_menu("5:00", each(10, 5))
  warning = "Alice Hart is over the daily limit, with 6:00 hours."
  shown.press("\r")
  expect message(shown) == "red: Done. {warning}"
  shown.press("ur")
  expect message(shown)
    == "red: Redone: Bring Alice Hart to Budget EN, giving up no seat. {warning}"
}

test "a swap gives both its lost pairs and whoever goes over, but exactly the limit isn't over" {
  (limit, warning): (Str, Str) =
    each(("5:00", " Nora Quinn is over the daily limit, with 6:00 hours."), ("6:00", ""))
  var shown = alices_menu(limit, 24)
  shown.choose("Swap Alice Hart (Plenary EN) and Nora Quinn (off duty)")
  shown.press("\r")
  expect message(shown) == "red: Done: 3 pairs lost.{warning}"
}

// Opens the menu of some row or the suggestions, and moves its cursor. Returns the change that's
// chosen, unless there's no menu or it's empty.
fn choose_any(edit shown: Screen, edit rng: random.Rng) -> Change? {
  shown.press("\t".repeat(rng.below(4)))
  shown.press(down.repeat(rng.below(shown.state.rows().size)) + ["\r", "\r", "s"][rng.below(3)])
  some(:menu(menu)) = copy shown.state.dialog else return none
  if menu.effects.is_empty() { return none }
  shown.press(down.repeat(rng.below(menu.effects.size)))
  menu.effects[shown.state.choice].change
}

test "any move, swap or suggestion says what it did, and so does redoing it" (seed: u64) {
  start = each(model.random_plan(seed), model.busy_plan(seed), model.day_plan(seed))
  var rng = random.new(seed +% 1), shown = Screen(start)
  change = choose_any(edit shown, edit rng) else return
  shown.press("\r")
  done = message(shown)
  lost = model.lost_pair_count(start, shown.state.board.plan)
  expect done.starts_with("red: ") == (lost > 0)
  expect done.contains(": {lost.with_noun("pair", "pairs")} lost") == (lost > 0)

  // Each redo has to give its own step's message, and not the latest.
  shown.press("Xuur")
  expect message(shown) == done.replace("Done", "Redone: {choices.describe(start, change)}")
  shown.press("ur")
  expect message(shown) == done.replace("Done", "Redone: {choices.describe(start, change)}")
}
