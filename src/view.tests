import ./plan
import ./plan_file
import ./screen { Screen, down, escape }

test "a move that would lose pairs says so before and after it's made" {
  var shown = Screen()
  shown.press("{down}\r")
  expect shown.highlighted().contains("Move Alice Hart (Plenary EN) to Budget EN")
  expect shown.shows("Plenary, lost: PL→EN, PL→FR, PL→DE")
  shown.press("\r")
  expect shown.shows("Done: 3 pairs lost") and shown.shows("✗4") and not shown.shows("Alice")
  shown.press("2")
  expect shown.shows("Alice Hart")
}

test "a booth is offered its best newcomer first, and the cursor follows them" {
  var shown = Screen()
  shown.press("3{down.repeat(6)}\r\r")
  expect shown.state.board.plan.people[19].seat == plan.Seat { meeting: "Fisheries", booth: "PT" }
  expect shown.highlighted().contains("Beatriz Lopes")
}

test "Esc closes a menu, and changes nothing" {
  var shown = Screen()
  shown.press("\r{escape}")
  expect shown.state.dialog is none and shown.state.board.plan == plan_file.sample()
}

test "undo and redo go back to the meeting in which the change was made" {
  var shown = Screen()
  shown.press("{down}\r\r")
  moved = copy shown.state.board.plan
  shown.press("3u")
  expect shown.state.board.plan == plan_file.sample() and shown.state.meeting == 0
  expect shown.shows("Undone: Move Alice Hart (Plenary EN) to Budget EN.")
  shown.press("r")
  expect shown.state.board.plan == moved
  shown.press("u\r\rr")
  expect shown.shows("There's nothing to redo.")
}

test "a notice goes away by itself" {
  var shown = Screen()
  shown.press("u")
  expect shown.shows("There's nothing to undo.")
  shown.session.advance(notice_time)
  shown.press("")
  expect not shown.shows("There's nothing to undo.")
}

test "s suggests exchanges for the meeting that's shown" {
  var shown = Screen()
  shown.press("s")
  expect shown.shows("Suggestions for Plenary") and shown.shows("Plenary, covered: PL→ES")
  shown.press("\r")
  expect shown.shows("Done: 1 pair covered")
    and shown.line("Plenary") == "1 Plenary ! 2 Budget 3 Fisheries !"
}
