// Random runs of the real main, in which other programs change or remove its files.
import server/scenarios { read_file, write_file }
import ./machine {
  has_printed_plan, last_message, saved_plan, saved_sheets, screen_text, second_numbers,
  second_path, second_plan, start, with_sample,
}
import ./plan { Plan }
import ./plan_file
import ./screen { Screen, down }
import ./sheets

// Something that the coordinator or another program does while the plan is open.
type Happening =
  | remove_person
  | undo
  | save_sheets
  | replace_plan_file
  | remove_plan_file
  | replace_sheets_file
  | remove_sheets_file
  | look

type Happenings = List<Happening> where it.size <= 12

test "whatever happens to the files, the screen and the exit code say what's in them" (
  happenings: Happenings,
) with scenarios {
  var other = plan_file.sample()
  other.many_listeners = 7
  with_sample(() => {
    process = start()
    var mirror = Screen(), has_other_plan = false, has_current_sheets = false
    for happening in happenings {
      match happening {
        :remove_person | :undo => {
          keys = if happening is :undo { "u" } else { "{down}x" }
          revision = mirror.state.revision
          mirror.press(keys)
          process.type_text(keys)
          if mirror.state.revision != revision { has_current_sheets = false }
        }
        :save_sheets => {
          process.type_text("w")
          has_current_sheets = true
        }
        :replace_plan_file => {
          write_file("summit/plan.json", plan_file.encode(other))
          has_other_plan = true
        }
        :remove_plan_file => {
          scenarios.remove_file("summit/plan.json")
          has_other_plan = false
        }
        :replace_sheets_file => {
          write_file("summit/team-sheets.txt", "yesterday's")
          has_current_sheets = false
        }
        :remove_sheets_file => {
          scenarios.remove_file("summit/team-sheets.txt")
          has_current_sheets = false
        }
        :look => {
          scenarios.wait(2s)
          expect screen_text(process).contains("Not saved") == has_other_plan
          expect saved_plan() == if has_other_plan { other } else { mirror.state.board.plan }
          expect screen_text(process).contains("sheets saved") == has_current_sheets
          if has_current_sheets { expect saved_sheets() == sheets.render(mirror.state.board) }
        }
      }

      scenarios.wait(70ms)
    }

    process.type_text("q")
    expect process.wait_for_exit(1s) == if has_other_plan { 1 } else { 0 }
    expect saved_plan() == if has_other_plan { other } else { mirror.state.board.plan }
    expect not has_printed_plan(process)
    expect last_message(process).contains("plan-unsaved-1.json") == has_other_plan
    if has_other_plan { expect second_plan(1) == mirror.state.board.plan }
  })
}

type SecondNumber = Int where 1 <= it <= 3

type Mishap =
  | remove_person
  | undo
  | spoil_plan_file
  | remove_plan_file
  | replace_second_file(SecondNumber)
  | remove_second_file(SecondNumber)
  | look

type Mishaps = List<Mishap> where it.size <= 12

type Ending = quit | interrupt | hang_up | terminate

// The run has one second file of its own, which has the plan, and the message names it.
fn expect_rescued(message: Str, wanted: Plan, theirs: Map<Int, Text>) {
  own = second_numbers().filter(number => not theirs.has(number))
  expect own.size == 1
  expect second_plan(own[0]) == wanted and message.contains("plan-unsaved-{own[0]}.json")
}

test "whatever happens to the files and the window, the work is kept and nobody else's is touched" (
  earlier_runs: [Bool; 3],
  mishaps: Mishaps,
  ending: Ending,
) with scenarios {
  with_sample(() => {
    // The second files that this run didn't write. Those of earlier runs have the very plan that it
    // starts with, so it can't tell them from its own by what's in them.
    var theirs = Map<Int, Text>()
    for index, has_left_one in earlier_runs {
      if has_left_one { theirs[index + 1] = plan_file.encode(plan_file.sample()) }
    }

    for number, text in theirs { write_file(second_path(number), text) }
    process = start()
    var mirror = Screen(), is_spoiled = false
    for mishap in mishaps {
      var kept = second_numbers()
      match mishap {
        :remove_person | :undo => {
          keys = if mishap is :undo { "u" } else { "{down}x" }
          mirror.press(keys)
          process.type_text(keys)
        }
        :spoil_plan_file => {
          write_file("summit/plan.json", "edited by hand")
          is_spoiled = true
        }
        :remove_plan_file => {
          scenarios.remove_file("summit/plan.json")
          is_spoiled = false
        }
        :replace_second_file(number) => {
          write_file(second_path(number), "a colleague's")
          theirs[number] = "a colleague's"
        }
        :remove_second_file(number) => {
          scenarios.remove_file(second_path(number))
          _ = theirs.swap_remove(number)
          kept.retain(other => other != number)
        }
        :look => {
          scenarios.wait(2s)
          lines =
            screen_text(process).lines().filter(line => line.starts_with("Not saved")).join("")
          expect lines.is_empty() == not is_spoiled
          if is_spoiled { expect_rescued(lines, mirror.state.board.plan, theirs) }
        }
      }

      scenarios.wait(70ms)
      expect kept.all(number => second_numbers().has(number))
    }

    match ending {
      :quit => process.type_text("q")
      :interrupt => process.type_text("\x03")
      :hang_up => process.signal(:hup)
      :terminate => process.signal(:term)
    }

    code = process.wait_for_exit(5s) else panic("it's still running")
    expect not has_printed_plan(process)
    expect theirs.all((number, text) => read_file(second_path(number)) == text)
    expect second_numbers().count(number => not theirs.has(number)) <= 1
    if is_spoiled {
      expect read_file("summit/plan.json") == "edited by hand"
      expect_rescued(last_message(process), mirror.state.board.plan, theirs)
      if ending is :quit | :interrupt { expect code == 1 }
    } else {
      expect saved_plan() == mirror.state.board.plan
    }
  })
}
