// What an edit or a removal says when it's made, undone and redone.
import ./scenes { limiting }
import ./screen { Screen }

// Presses u and then r, and returns the message after each.
fn undone_and_redone(edit shown: Screen) -> (Text, Text) {
  shown.press("u")
  undone = shown.message()
  shown.press("r")
  (undone, shown.message())
}

test "a form that's submitted unchanged leaves nothing to undo" {
  var shown = Screen()
  shown.press("e\r\r\r\ru")
  expect shown.message() == "There's nothing to undo."
}

test "undo and redo name an edit by its form's title" {
  var shown = Screen()
  shown.press("eZ\r\r\r\r")
  expect shown.shows("PlenaryZ") and shown.message() == ""
  expect undone_and_redone(edit shown) == ("Undone: Edit Plenary.", "Redone: Edit Plenary.")
  shown.press(limiting("6:00"))
  expect undone_and_redone(edit shown)
    == ("Undone: Set the daily limit.", "Redone: Set the daily limit.")
}

test "a removal is always red, but redoing it is red only if it lost something" {
  var shown = Screen()
  shown.choose("Alice Hart")
  shown.press("x")
  expect undone_and_redone(edit shown)
    == (
      "Undone: Remove Alice Hart.",
      "red: Redone: Remove Alice Hart: 3 pairs lost. Press u to undo that.",
    )

  shown.press("u")
  shown.choose("Beatriz Lopes")
  shown.press("x")
  expect shown.message() == "red: Removed Beatriz Lopes from the plan. Press u to undo that."
  expect undone_and_redone(edit shown)
    == ("Undone: Remove Beatriz Lopes.", "Redone: Remove Beatriz Lopes.")
}
