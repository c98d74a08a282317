// Escape, with other keys right behind it.
import ./screen { Screen, down, end, escape, left, right, up }

// The keys that open each kind of menu, the help and some forms, after those that place the cursor.
// Enter would then change the plan in any of the menus, and in the last form.
const openings: List<(Text, Text)> = [
  ("", "\r"),
  (down, "\r"),
  ("", "s"),
  ("", "?"),
  ("", "a"),
  ("", "c"),
  ("", "eZ"),
  ("", "!0"),
]

// Sends Escape and the keys in one write, and then Enter.
fn expect_escape_cancels(opening: (Text, Text), keys: Str) {
  var hurried = Screen(), unopened = Screen()
  hurried.press(opening.0 + opening.1)
  expect hurried.state.dialog is not none
  hurried.press(escape + keys)
  hurried.press("\r")
  unopened.press(opening.0 + keys + "\r")
  expect hurried.state.board.plan == unopened.state.board.plan
  expect hurried.session.has_quit() == unopened.session.has_quit()
  expect hurried.frame.text() == unopened.frame.text()
}

test "whatever key arrives with Escape acts as if nothing had been open" {
  characters = List.filled_by(128, code => "{Char(u8(code))}")
  opening = each(openings)
  for key in characters + [up, down, left, right, end, "\x1b[Z", "\x1bOB", "é"] {
    expect_escape_cancels(opening, key)
  }
}

test "Escape cancels even if it and the next two keys read like a terminal's sequence" {
  expect_escape_cancels(each(openings), each("Ol", "OO", "P0", "[0", "]0", "]L", "_G"))
}

test "a key that the program doesn't know, such as the keypad's 5, leaves a form open" {
  var shown = Screen()
  shown.press("eZ\x1b[E")
  expect shown.shows("PlenaryZ")
}
