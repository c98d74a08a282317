import ./board { Board }
import ./effect { Effect }
import ./model

test "the quick price of every change is what a full survey finds" (seed: u64) {
  board = Board(each(model.random_plan(seed), model.day_plan(seed)))
  var tally = Tally(board.plan)
  for change in model.all_changes(board.plan) {
    surveyed = Effect(board, change)
    var total = Cost {}
    for meeting in board.plan.meetings {
      price = tally.price(board.plan, change, meeting.name)
      expect price?.overall == if surveyed.loses_a_pair() { none } else { some(surveyed.cost) }
      if price is some(found) { total.add(found.here, 1) }
    }

    expect surveyed.loses_a_pair() or total == surveyed.cost
  }
}
