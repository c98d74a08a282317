// The state of the interface, and what the coordinator can do to it. This module knows nothing
// about keys or the screen.
import ./board { Board }
import ./plan { Plan }

// A line of the lanes. Booths and members are positions in the meeting that's shown and in its
// team, and someone who is off duty is a position among the plan's people.
pub type Row = booth(Size) | member(booth: Size, at: Size) | off_duty_heading | off_duty(Size)

pub type App {
  // The state is copied for each key, so its large parts are shared.
  pub readonly board: Frozen<Board>,
  // These are 0 if there's nothing to point at.
  pub readonly meeting: Size = 0,
  pub readonly row: Size = 0,
  pub readonly column: Size = 0,
}

pub fn App.new(opened: Plan) -> App { App { board: Frozen.of(Board(opened)) } }

pub fn App.rows(self) -> List<Row> {
  var rows = List<Row>()
  if @board.plan.meetings.get(@meeting) is some(shown) {
    for index, booth in shown.booths {
      rows.push(:booth(index))
      for at, member in @board.surveys[@meeting].team {
        if member.booth == booth.language { rows.push(:member(index, at)) }
      }
    }
  }

  rows.push(:off_duty_heading)
  for id, person in @board.plan.people {
    if person.seat is none { rows.push(:off_duty(id)) }
  }

  rows
}

pub fn App.selected_row(self) -> Row { @rows()[@row] }

// The person that a row is about, as a position among the plan's people.
pub fn App.person_in(self, row: Row) -> Size? {
  match row {
    :member(_, at) => @board.surveys[@meeting].team[at].id
    :off_duty(id) => id
    :booth(_) | :off_duty_heading => none
  }
}

fn App.column_count(self) -> Size {
  if @board.plan.meetings.get(@meeting) is some(shown) { shown.spoken.size } else { 0 }
}

// The cursor stops at the edges.
pub fn App.select_row(edit self, row: Int) { @row = nearest(row, @rows().size) }

pub fn App.select_column(edit self, column: Int) { @column = nearest(column, @column_count()) }

fn nearest(position: Int, count: Size) -> Size { max(min(position, count - 1), 0) }

pub fn App.show_meeting(edit self, index: Size) {
  if index < @board.plan.meetings.size { (@meeting, @row, @column) = (index, 0, 0) }
}

// Goes round from the last meeting to the first.
pub fn App.step_meeting(edit self, step: Int) {
  count = @board.plan.meetings.size
  if count > 0 { @show_meeting((@meeting + step).floor_mod(count)) }
}
