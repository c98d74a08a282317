// Random runs of the real main, in which other programs change or remove its files.
import server/scenarios { HostProcess, read_file, write_file }
import ./machine {
  has_printed_plan, last_message, saved_plan, saved_sheets, screen_text, second_numbers,
  second_path, second_plan, start, with_sample,
}
import ./plan_file
import ./screen { Screen, down }
import ./sheets

type SecondNumber = Int where 1 <= it <= 3

// Something that the coordinator or another program does while the plan is open.
type Mishap =
  | remove_person
  | undo
  | save_sheets
  | replace_plan_file
  | spoil_plan_file
  | remove_plan_file
  | replace_sheets_file
  | remove_sheets_file
  | replace_second_file(SecondNumber)
  | remove_second_file(SecondNumber)
  | look

type Mishaps = List<Mishap> where it.size <= 20

type Ending = quit | interrupt | hang_up | terminate

// The running program, and what should be true of it.
type Run {
  process: HostProcess,
  // This gets the same edits, and so has the plan that ought to be saved.
  mirror: Screen,
  // What another program has left in plan.json, if anything.
  their_plan: Text? = none,
  // The second files that this run didn't write, by their numbers.
  their_seconds: Map<Int, Text>,
  has_current_sheets: Bool = false,
}

// Earlier runs' second files have the very plan that this one starts with, so it can't tell them
// from its own by what's in them.
fn Run.new(earlier_runs: [Bool]) -> Run {
  var their_seconds = Map<Int, Text>()
  for index, has_left_one in earlier_runs {
    if has_left_one {
      their_seconds[index + 1] = plan_file.encode(plan_file.sample())
    }
  }

  for number, text in their_seconds { write_file(second_path(number), text) }
  Run { process: start(), mirror: Screen(), their_seconds }
}

fn Run.undergo(edit self, mishap: Mishap) {
  var kept = second_numbers()
  match mishap {
    :remove_person => @edit_plan("{down}x")
    :undo => @edit_plan("u")
    :save_sheets => {
      @process.type_text("w")
      @has_current_sheets = true
    }
    :replace_plan_file => {
      var other = plan_file.sample()
      other.many_listeners = 7
      @take_plan_file(plan_file.encode(other))
    }
    :spoil_plan_file => @take_plan_file("edited by hand")
    :remove_plan_file => {
      scenarios.remove_file("summit/plan.json")
      @their_plan = none
    }
    :replace_sheets_file => {
      write_file("summit/team-sheets.txt", "yesterday's")
      @has_current_sheets = false
    }
    :remove_sheets_file => {
      scenarios.remove_file("summit/team-sheets.txt")
      @has_current_sheets = false
    }
    :replace_second_file(number) => {
      write_file(second_path(number), "a colleague's")
      @their_seconds[number] = "a colleague's"
    }
    :remove_second_file(number) => {
      scenarios.remove_file(second_path(number))
      _ = @their_seconds.swap_remove(number)
      kept.retain(other => other != number)
    }
    :look => @look()
  }

  scenarios.wait(70ms)
  expect kept.all(number => second_numbers().has(number))
}

fn Run.edit_plan(edit self, keys: Str) {
  revision = @mirror.state.revision
  @mirror.press(keys)
  @process.type_text(keys)
  if @mirror.state.revision != revision { @has_current_sheets = false }
}

fn Run.take_plan_file(edit self, text: Str) {
  write_file("summit/plan.json", text)
  @their_plan = text
}

// Gives the program time to notice everything, and then compares the screen with the files.
fn Run.look(self) {
  scenarios.wait(2s)
  text = screen_text(@process)
  expect text.contains("Not saved") == (@their_plan is not none)
  @expect_kept(text.lines().filter(line => line.starts_with("Not saved")).join(""))
  expect text.contains("sheets saved") == @has_current_sheets
  if @has_current_sheets { expect saved_sheets() == sheets.render(@mirror.state.board) }
}

fn Run.end(self, ending: Ending) {
  match ending {
    :quit => @process.type_text("q")
    :interrupt => @process.type_text("\x03")
    :hang_up => @process.signal(:hup)
    :terminate => @process.signal(:term)
  }

  code = @process.wait_for_exit(if ending is :quit { 1s } else { 5s }) else panic("it's running")
  if @their_plan is none and ending is :quit { expect code == 0 }
  if @their_plan is not none and ending is :quit | :interrupt { expect code == 1 }
  expect not has_printed_plan(@process)
  expect @their_seconds.all((number, text) => read_file(second_path(number)) == text)
  expect @own_seconds().size <= 1
  @expect_kept(last_message(@process))
}

fn Run.own_seconds(self) -> List<Int> {
  second_numbers().filter(number => not @their_seconds.has(number))
}

// The plan is in plan.json, unless another program has taken that. It's then in one second file of
// the run's own, which the message names.
fn Run.expect_kept(self, message: Str) {
  theirs = @their_plan else {
    expect saved_plan() == @mirror.state.board.plan and not message.contains("plan-unsaved")
    return
  }

  own = @own_seconds()
  expect read_file("summit/plan.json") == theirs and own.size == 1
  expect second_plan(own[0]) == @mirror.state.board.plan
  expect message.contains("plan-unsaved-{own[0]}.json")
}

test "whatever happens to the files, the screen and the exit code say what's in them" (
  mishaps: Mishaps,
) with scenarios {
  with_sample(() => {
    // With the second files left to it, the run has no need of any but the first.
    var run = Run([])
    for mishap in mishaps {
      if mishap is not :replace_second_file(_) | :remove_second_file(_) { run.undergo(mishap) }
    }

    run.end(:quit)
    expect second_numbers().all(number => number == 1)
  })
}

test "whatever happens to the files and the window, the work is kept and nobody else's is touched" (
  earlier_runs: [Bool; 3],
  mishaps: Mishaps,
  ending: Ending,
) with scenarios {
  with_sample(() => {
    var run = Run(earlier_runs)
    for mishap in mishaps { run.undergo(mishap) }
    run.end(ending)
  })
}
