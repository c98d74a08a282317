// The state of the interface, and what the coordinator can do to it. This module knows nothing
// about keys or the screen, and takes its words from menus, forms and messages.
import ./board { Board }
import ./effect { Effect }
import ./forms { Form, Subject }
import ./menus { Menu }
import ./messages { Messages, Notice, does_harm }
import ./plan { Meeting, Plan, Seat }

// A line of the lanes. Booths and members are positions in the meeting that's shown and in its
// team, and someone who is off duty is a position among the plan's people.
pub type Row = booth(Size) | member(booth: Size, at: Size) | off_duty_heading | off_duty(Size)

pub type Dialog = menu(Frozen<Menu>) | form(Form) | help

// The plan on the other side of an edit, for undo or redo, and the meeting that was being shown.
type Step { plan: Frozen<Plan>, meeting_index: Size, says: Frozen<Messages> }

pub type App {
  // The state is copied for each key, so its large parts are shared.
  pub readonly board: Frozen<Board>,
  // These are 0 if there's nothing to point at.
  pub readonly meeting_index: Size = 0,
  pub readonly row: Size = 0,
  pub readonly column: Size = 0,
  pub readonly dialog: Dialog? = none,
  // The cursor in a menu.
  pub choice: Size = 0,
  pub notice: Notice? = none,
  // Goes up each time that the plan changes.
  pub readonly revision: Size = 0,
  past: List<Step> = [],
  future: List<Step> = [],
}
  // Saving goes by the revision, so an edit that didn't raise it would never be saved.
  claim every method {
    @revision > old @revision or @revision == old @revision and @board.plan == old @board.plan
  }

pub fn App.new(opened: Plan) -> App { App { board: Frozen.of(Board(opened)) } }

// The meeting that's shown, unless the plan has none.
pub fn App.meeting(self) -> read Meeting? { @board.plan.meetings.get(@meeting_index) }

pub fn App.rows(self) -> List<Row> {
  var rows = List<Row>()
  if @meeting() is some(meeting) {
    for index, booth in meeting.booths {
      rows.push(:booth(index))
      for at, member in @board.surveys[@meeting_index].team {
        if member.booth == booth.language { rows.push(:member(index, at)) }
      }
    }
  }

  rows.push(:off_duty_heading)
  for id, person in @board.plan.people {
    if @meeting() is some(meeting) and not @board.plan.is_off_duty(person, meeting) { continue }
    rows.push(:off_duty(id))
  }

  rows
}

pub fn App.selected_row(self) -> Row { @rows()[@row] }

// The person that a row is about, as a position among the plan's people.
pub fn App.person_in(self, row: Row) -> Size? {
  match row {
    :member(_, at) => @board.surveys[@meeting_index].team[at].id
    :off_duty(id) => id
    :booth(_) | :off_duty_heading => none
  }
}

// The booth that a row belongs to.
fn App.seat_of(self, row: Row) -> Seat? {
  match row {
    :booth(lane) | :member(lane, _) => {
      meeting = @board.plan.meetings[@meeting_index]
      Seat { meeting: meeting.name, booth: meeting.booths[lane].language }
    }
    :off_duty_heading | :off_duty(_) => none
  }
}

fn App.column_count(self) -> Size {
  if @meeting() is some(meeting) { meeting.spoken.size } else { 0 }
}

// The cursor stops at the edges.
pub fn App.select_row(edit self, row: Int) { @row = nearest(row, @rows().size) }

pub fn App.select_column(edit self, column: Int) { @column = nearest(column, @column_count()) }

fn nearest(position: Int, count: Size) -> Size { max(min(position, count - 1), 0) }

pub fn App.show_meeting(edit self, index: Size) {
  if index < @board.plan.meetings.size { (@meeting_index, @row, @column) = (index, 0, 0) }
}

// Goes round from the last meeting to the first.
pub fn App.step_meeting(edit self, step: Int) {
  count = @board.plan.meetings.size
  if count > 0 { @show_meeting((@meeting_index + step).floor_mod(count)) }
}

pub fn App.close_dialog(edit self) { @dialog = none }

pub fn App.open_help(edit self) { @dialog = :help }

fn App.open_menu(edit self, take menu: Menu) { (@dialog, @choice) = (:menu(Frozen.of(menu)), 0) }

// Offers places for the person under the cursor, or people for the booth under it.
pub fn App.offer_moves(edit self) {
  row = @selected_row()
  if @person_in(row) is some(id) {
    @open_menu(menus.for_person(@board, id, @seat_of(row)))
  } else if @seat_of(row) is some(seat) {
    @open_menu(menus.for_booth(@board, seat))
  }
}

pub fn App.offer_suggestions(edit self) {
  meeting = @meeting() else return
  @open_menu(menus.of_suggestions(@board, meeting))
}

pub fn App.apply(edit self, chosen: Effect) {
  // The message is red exactly if there's harm, and so is the one that's kept for a redo.
  claim @notice?.is_warning == does_harm(old @board.plan, chosen)
  claim @past.last()?.says.redone.is_warning == does_harm(old @board.plan, chosen)

  var next = copy @board.plan

  // allow(slow-guard): it looks through two people's seats, once for a key.
  next.apply(chosen.change) catch _ { panic("a menu offers only changes that the plan allows") }
  @adopt(Board(next), messages.for_move(@board.plan, chosen))
  @follow(chosen.change.people()[0])
}

pub fn App.open_form(edit self, subject: Subject) { @dialog = :form(Form(@board.plan, subject)) }

pub fn App.add_person(edit self) { @open_form(:new_person(@seat_of(@selected_row()))) }

// Edits the person under the cursor, or else the meeting.
pub fn App.edit_selected(edit self) {
  if @person_in(@selected_row()) is some(id) {
    @open_form(:person(id))
  } else if not @board.plan.meetings.is_empty() {
    @open_form(:meeting(@meeting_index))
  }
}

pub fn App.copy_meeting(edit self) {
  if not @board.plan.meetings.is_empty() { @open_form(:copy_of(@meeting_index)) }
}

pub fn App.update_form(edit self, take form: Form) { @dialog = :form(form) }

// A form that has a mistake stays open.
pub fn App.submit(edit self, form: Form) {
  next = form.submit(@board.plan) catch mistake {
    return @update_form(Form { ..form, mistake: mistake.message })
  }

  if next == @board.plan { return @close_dialog() }
  after = Board(next)
  @adopt(after, messages.for_form(form, @board, after))
  match form.subject {
    :new_person(_) => @follow(@board.plan.people.size - 1)
    :new_meeting | :copy_of(_) => @show_meeting(@board.plan.meetings.size - 1)
    :person(_) | :meeting(_) | :many_listeners | :daily_limit => {}
  }
}

pub fn App.remove_person(edit self) {
  id = @person_in(@selected_row()) else return
  var next = copy @board.plan
  next.remove_person(id)
  @adopt_removal(next, @board.plan.people[id].name)
}

pub fn App.remove_meeting(edit self) {
  if @board.plan.meetings.is_empty() { return }
  var next = copy @board.plan
  next.remove_meeting(@meeting_index)
  @adopt_removal(next, @board.plan.meetings[@meeting_index].name)
}

fn App.adopt_removal(edit self, take next: Plan, name: Str) {
  after = Board(next)
  @adopt(after, messages.for_removal(name, @board, after))
}

// Puts the cursor on this person, if they're on the screen.
fn App.follow(edit self, id: Size) {
  if @rows().find_where(row => @person_in(row) == id) is some(index) { @row = index }
}

// Every edit of the plan comes through here, so that it can be undone and redone.
fn App.adopt(edit self, take next: Board, take says: Messages) {
  (@dialog, @notice) = (none, says.made)
  @past.push(Step {
    plan: Frozen.of(@board.plan),
    meeting_index: @meeting_index,
    says: Frozen.of(says),
  })

  @future.clear()
  @show_plan(next, @meeting_index)
}

pub fn App.undo(edit self) {
  step = @past.pop() else {
    @notice = messages.nothing_to_undo
    return
  }

  @future.push(Step { ..step, plan: Frozen.of(@board.plan) })
  @show_plan(Board(step.plan.value), step.meeting_index)
  @notice = step.says.undone
}

pub fn App.redo(edit self) {
  step = @future.pop() else {
    @notice = messages.nothing_to_redo
    return
  }

  @past.push(Step { ..step, plan: Frozen.of(@board.plan) })
  @show_plan(Board(step.plan.value), step.meeting_index)
  @notice = step.says.redone
}

fn App.show_plan(edit self, take next: Board, meeting_index: Size) {
  @meeting_index = nearest(meeting_index, next.plan.meetings.size)
  @board = Frozen.of(next)
  @revision += 1
  @select_row(@row)
  @select_column(@column)
}
