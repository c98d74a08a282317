// What a move or a swap says before it's made, afterwards, and when it's redone.
import ./copying { message }
import ./screen { Screen, down }

test "redoing a move or a suggestion gives its counts again, in red if they were" {
  var shown = Screen()
  shown.press("{down}\r")
  shown.choose("Take Alice Hart (Plenary EN) off duty")
  shown.press("\r")
  expect message(shown) == "red: Done: 3 pairs lost, 3 riskier."
  shown.press("u")
  expect message(shown) == "Undone: Take Alice Hart (Plenary EN) off duty."
  shown.press("r")
  expect message(shown)
    == "red: Redone: Take Alice Hart (Plenary EN) off duty: 3 pairs lost, 3 riskier."
  shown.press("us\rur")
  expect message(shown).starts_with("Redone: Swap Agnès Nowak")
    and message(shown).ends_with(": 1 pair covered, 3 safer.")
}
