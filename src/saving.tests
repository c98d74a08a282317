// These tests run the real main on a simulated machine.
import unix
import extra/tui
import server/scenarios { HostProcess, becomes_true, read_file, start_command, write_file }
import ./board
import ./main as program
import ./plan { Plan }
import ./plan_file
import ./scenes
import ./screen as offline { down }

fn with_sample(scene: fn()) {
  files = [("summit/plan.json", plan_file.encode(plan_file.sample()).bytes)]
  scenarios.run(program.main, autostart: false, files: files, scene)
}

fn screen(process: HostProcess) -> Text {
  var pane = tui.Pane.new(80, 24, 0)
  _ = pane.push(process.terminal_output().bytes)
  pane.frame(0).text()
}

// Types the keys, and waits for the screen to show the text.
fn press(process: HostProcess, keys: Str, expected: Str) {
  process.type_text(keys)
  expect becomes_true(2s, () => screen(process).contains(expected))
}

fn start() -> HostProcess {
  process = start_command("summit", has_terminal: true)
  press(process, "", "Plenary")
  process
}

fn saved_plan() -> Plan {
  plan_file.decode(read_file("summit/plan.json") else panic("there's no plan"))
}

fn saved_sheets() -> Text {
  read_file("summit/team-sheets.txt") else panic("there are no sheets")
}

// The sample after its first suggestion.
fn improved() -> Plan {
  var made = plan_file.sample()
  offers = [2, 10].map(id => plan.Offer { id, seat: made.people[id].seats[0] })
  made.apply(:swap(offers[0], offers[1]))
  made
}

test "a change is saved before it's shown, and so is its undoing" with scenarios {
  with_sample(() => {
    process = start()
    press(process, "s\r", "Done")
    expect saved_plan() == improved()
    press(process, "u", "Undone")
    expect saved_plan() == plan_file.sample()
  })
}

// The keys for each kind of edit of the sample.
const edits: List<Text> = [
  "{down}\r\r",
  "aOla\r\rpl\r",
  "{down}e\r\r de\r",
  "{down}x",
  "nPress\rpl\ren 8\r\r",
  "e 2\r\r\r\r",
  "e\r\r\r9:00-12:00\r",
  "e\r\r\r9:00-12:00\rc\r14:00-17:00\r",
  "X",
  "!0\r",
  "h\x156:30\r",
  "Xur",
]

test "every kind of edit reaches both files, and outlasts a power cut" with scenarios {
  keys = each(edits)
  var shown = offline.Screen()
  shown.press(keys)
  edited = shown.state.board.plan
  expect edited != plan_file.sample()
  with_sample(() => {
    process = start()
    press(process, "{keys}w", "sheets saved")
    scenarios.wait(1s)
    scenarios.power_loss()
    expect saved_plan() == edited and saved_sheets() == sheets.render(board.Board(edited))
  })
}

// Slow keys can keep the program from ever saving again, and a power cut stands in for those.
test "any change is on the disk by the time that the screen shows it" with scenarios {
  (keys, is_plan_taken) = (each(edits + ["s\r", "XXu"]), each(false, true))
  var shown = offline.Screen()
  shown.press(keys)
  with_sample(() => {
    process = start()
    if is_plan_taken { _ = add_blank_line() }
    process.type_text(keys[..keys.size - 1])
    scenarios.wait(10s)  // From here on, only the last key changes the screen.
    drawn = process.terminal_output()
    scenarios.set_disk_fault(:slow(20ms), optional: true)
    process.type_text(keys[keys.size - 1..])
    while process.terminal_output() == drawn { scenarios.wait(1ms) }
    scenarios.power_loss()
    expect (if is_plan_taken { second_plan(1) } else { saved_plan() }) == shown.state.board.plan
  })
}

test "the last change is saved however the program is ended" with scenarios {
  ending = each("q", "\x03", "hang up")
  with_sample(() => {
    process = start()
    if ending == "hang up" {
      press(process, "s\r", "Done")
      process.signal(:hup)
    } else {
      process.type_text("s\r{ending}")
    }

    expect process.wait_for_exit(5s) is not none and saved_plan() == improved()
  })
}

test "a signal drops the keys that are waiting, and keeps what the others did" with scenarios {
  signal = each(unix.SignalKind.hup, :term)
  with_sample(() => {
    process = start()
    scenarios.set_disk_fault(:slow(20ms))
    process.type_text(down + "x".repeat(10))
    scenarios.wait(10ms)
    process.signal(signal)
    expect process.wait_for_exit(5s) is not none and second_numbers().is_empty()
    expect saved_plan().people == plan_file.sample().people[1..]
  })
}

test "a second coordinator is kept out until the first has left" with scenarios {
  with_sample(() => {
    first = start()
    second = start_command("summit", has_terminal: true)
    press(first, "s\r", "Done")
    expect second.wait_for_exit(1s) == 1
    expect (second.terminal_output() + second.stderr()).contains("already open")
    first.type_text("q")
    expect first.wait_for_exit(1s) == 0
    press(start(), "", "Agnès Nowak")
  })
}

test "an edit by another program isn't overwritten, and the plan goes to a second file"
    with scenarios {
  with_sample(() => {
    process = start()
    write_file("summit/plan.json", "edited by hand")
    press(process, "s\r", "Not saved: another program has changed plan.json")
    process.type_text("q")
    expect process.wait_for_exit(1s) == 1 and read_file("summit/plan.json") == "edited by hand"
    expect second_plan(1) == improved() and not has_printed_plan(process)
  })
}

test "work that another program overwrites after it was saved isn't lost in silence"
    with scenarios {
  with_sample(() => {
    process = start()
    press(process, "s\r", "Done")
    scenarios.wait(1s)
    write_file("summit/plan.json", plan_file.encode(plan_file.sample()))
    process.type_text("q")
    expect process.wait_for_exit(1s) == 1 and saved_plan() == plan_file.sample()
    expect second_plan(1) == improved() and not has_printed_plan(process)
  })
}

test "a plan that's removed after it was saved is put back" with scenarios {
  with_sample(() => {
    process = start()
    press(process, "s\r", "Done")
    scenarios.wait(1s)
    scenarios.remove_file("summit/plan.json")
    process.type_text("q")
    expect process.wait_for_exit(1s) == 0 and saved_plan() == improved()
  })
}

test "sheets that another program replaces stop counting as saved" with scenarios {
  with_sample(() => {
    process = start()
    press(process, "w", "sheets saved")
    write_file("summit/team-sheets.txt", "yesterday's")
    press(process, "", "sheets not saved")
    expect saved_sheets() == "yesterday's"
  })
}

test "a failed save leaves a whole plan, and is tried again" with scenarios {
  // A save syncs the new file and then the folder. If only the second fails, the file is replaced.
  fault = each(scenarios.DiskFault.full, :error, :error_after(0), :error_after(1))
  with_sample(() => {
    process = start()
    scenarios.set_disk_fault(fault)
    press(process, "s\r", "Not saved")
    expect saved_plan() == plan_file.sample() or saved_plan() == improved()
    press(process, "u", "Not saved")
    scenarios.set_disk_fault(:ok)
    expect becomes_true(2s, () => not screen(process).contains("Not saved"))
    expect saved_plan() == plan_file.sample()
  })
}

test "a power cut at any moment leaves the old plan or the new one" (delay: u8) with scenarios {
  with_sample(() => {
    process = start()
    scenarios.set_disk_fault(:slow(20ms), optional: true)
    process.type_text("s\r")
    scenarios.wait(250us * Int(delay))
    scenarios.power_loss()
    expect saved_plan() == plan_file.sample() or saved_plan() == improved()
  })
}

test "w saves the sheets, and the screen says when they're behind the plan" with scenarios {
  with_sample(() => {
    first = start()
    press(first, "", "sheets not saved")
    press(first, "w", "sheets saved")
    press(first, "s\r", "sheets not saved")
    press(first, "w", "sheets saved")
    expect read_file("summit/team-sheets.txt") == sheets.render(board.Board(improved()))
    first.type_text("q")
    expect first.wait_for_exit(1s) == 0
    press(start(), "", "sheets saved")
  })
}

test "the sheets say so if a meeting has no speeches, and if nobody is off duty" with scenarios {
  scenarios.run(program.main, autostart: false, () => {
    process = start_command("summit", has_terminal: true)
    press(process, "", "There are no meetings yet")
    press(
      process,
      "nPress\r\rEN 8\r\raAnn\r\r\rw",
      "Saved the sheets as team-sheets.txt, in the plan's folder.",
    )

    expect saved_sheets().starts_with("Press\n=====\nNo speeches are planned.\n")
    expect saved_sheets().contains("Ann speaks EN.\n\nOff duty\n========\nNobody.\n")
  })
}

// Opens the sample, and gives it three times.
fn start_a_day() -> HostProcess {
  process = start()
  for index, time in scenes.day_times { press(process, scenes.timing(index + 1, time), time) }

  process
}

// Takes the Plenary's first suggestion in that day, saves the sheets and quits.
fn save_a_day() {
  process = start_a_day()
  press(process, "1s\r", "Done")
  press(process, "w", "sheets saved")
  process.type_text("q")
  expect process.wait_for_exit(1s) == 0
}

test "a day reaches the sheets, and the next run" with scenarios {
  with_sample(() => {
    save_a_day()
    seats = "Plenary FR at 09:00-12:00, then Budget FR at 14:00-17:00. 6:00 hours."
    expect saved_sheets().lines().filter(line => line.starts_with("Time: "))
      == ["Time: 09:00-12:00.", "Time: 14:00-17:00.", "Time: 11:00-15:00."]
    expect saved_sheets().contains("\nAgnès Nowak: {seats}\n")
    expect saved_sheets().contains("""
      Off duty
      ========
      Beatriz Lopes speaks PT, ES, and understands FR.
      Hanna Roth speaks DE, and understands EN, IT.

      !
      """)
    next = start()
    press(next, down.repeat(6), seats)
    press(next, "", "sheets saved")
  })
}

// Returns what the saved sheets have between these two texts.
fn sheets_between(first: Str, last: Str) -> Text {
  text = saved_sheets()
  (_, some(rest)) = text.cut_text(first) else panic("no {first} in {text}")
  (between, some(_)) = rest.cut_text(last) else panic("no {last} in {rest}")
  between
}

test "a copy gets its original's sheet, and reaches the next run with its team" with scenarios {
  with_sample(() => {
    first = start_a_day()
    press(first, "w", "sheets saved")
    press(first, "1c\r14:00-17:00\r", "Copied Plenary as Plenary 2")
    press(first, "", "sheets not saved")
    press(first, "w", "sheets saved")
    expect sheets_between("Plenary 2\n=========\nTime: 14:00-17:00.\n", "Seats and hours\n")
      == sheets_between("Plenary\n=======\nTime: 09:00-12:00.\n", "Budget\n")
    first.type_text("q")
    expect first.wait_for_exit(1s) == 0 and saved_plan().team_size("Plenary 2") == 8
    next = start()
    press(next, "4", "4 Plenary 2 14:00-17:00")
    press(next, down, "Plenary EN at 09:00-12:00, then Plenary 2 EN at 14:00-17:00. 6:00 hours.")
    press(next, "", "sheets saved")
  })
}

test "a plan whose seats were made to clash by hand isn't opened, and is left alone"
    with scenarios {
  with_sample(() => {
    save_a_day()
    saved = read_file("summit/plan.json") else panic("there's no plan")
    write_file("summit/plan.json", saved.replace("14:00", "11:59"))
    refused = start_command("summit", has_terminal: true)
    expect refused.wait_for_exit(1s) == 1
    expect last_message(refused).contains("Agnès Nowak can't be in Budget FR and Plenary FR")
    expect read_file("summit/plan.json") == saved.replace("14:00", "11:59")
    write_file("summit/plan.json", saved.replace("14:00", "12:00"))
    opened = start()
    press(opened, down.repeat(6), "8:00 hours")
    press(opened, "", "▲! Agnès Nowak")
  })
}

test "a new number of listeners for !! reaches the saved sheets, and the next run" with scenarios {
  with_sample(() => {
    first = start()
    press(first, "w", "sheets saved")
    expect saved_sheets().contains("!! Alice Hart") and saved_sheets().contains(" ! Jonas Weber")
    press(first, "!\x15371\r", "sheets not saved")
    press(first, "w", "sheets saved")
    expect saved_sheets().contains(" ! Alice Hart") and saved_sheets().contains("371 or more")
    press(first, "!\x1560\r", "sheets not saved")
    press(first, "w", "sheets saved")
    expect saved_sheets().contains("!! Jonas Weber")
    first.type_text("q")
    expect first.wait_for_exit(1s) == 0
    press(start(), "", "!! Jonas Weber")
  })
}

test "sheets that can't be saved leave the earlier ones" with scenarios {
  with_sample(() => {
    write_file("summit/team-sheets.txt", "yesterday's")
    process = start()
    scenarios.set_disk_fault(:full)
    press(process, "w", "The sheets weren't saved")
    expect screen(process).contains("sheets not saved")
    expect read_file("summit/team-sheets.txt") == "yesterday's"
  })
}

test "a power cut at any moment leaves the old sheets or the new ones" (delay: u8) with scenarios {
  with_sample(() => {
    process = start()
    press(process, "w", "sheets saved")
    press(process, "s\r", "Done")
    scenarios.wait(1s)
    scenarios.set_disk_fault(:slow(20ms), optional: true)
    process.type_text("w")
    scenarios.wait(250us * Int(delay))
    scenarios.power_loss()
    versions = [plan_file.sample(), improved()].map(made => sheets.render(board.Board(made)))
    expect versions.has(saved_sheets())
  })
}

// Something that the coordinator or another program does while the plan is open.
type Happening =
  | remove_person
  | undo
  | save_sheets
  | replace_plan_file
  | remove_plan_file
  | replace_sheets_file
  | remove_sheets_file
  | look

type Happenings = List<Happening> where it.size <= 12

test "whatever happens to the files, the screen and the exit code say what's in them" (
  happenings: Happenings,
) with scenarios {
  var other = plan_file.sample()
  other.many_listeners = 7
  with_sample(() => {
    process = start()
    var mirror = offline.Screen(), has_other_plan = false, has_current_sheets = false
    for happening in happenings {
      match happening {
        :remove_person | :undo => {
          keys = if happening is :undo { "u" } else { "{down}x" }
          revision = mirror.state.revision
          mirror.press(keys)
          process.type_text(keys)
          if mirror.state.revision != revision { has_current_sheets = false }
        }
        :save_sheets => {
          process.type_text("w")
          has_current_sheets = true
        }
        :replace_plan_file => {
          write_file("summit/plan.json", plan_file.encode(other))
          has_other_plan = true
        }
        :remove_plan_file => {
          scenarios.remove_file("summit/plan.json")
          has_other_plan = false
        }
        :replace_sheets_file => {
          write_file("summit/team-sheets.txt", "yesterday's")
          has_current_sheets = false
        }
        :remove_sheets_file => {
          scenarios.remove_file("summit/team-sheets.txt")
          has_current_sheets = false
        }
        :look => {
          scenarios.wait(2s)
          expect screen(process).contains("Not saved") == has_other_plan
          expect saved_plan() == if has_other_plan { other } else { mirror.state.board.plan }
          expect screen(process).contains("sheets saved") == has_current_sheets
          if has_current_sheets { expect saved_sheets() == sheets.render(mirror.state.board) }
        }
      }

      scenarios.wait(70ms)
    }

    process.type_text("q")
    expect process.wait_for_exit(1s) == if has_other_plan { 1 } else { 0 }
    expect saved_plan() == if has_other_plan { other } else { mirror.state.board.plan }
    expect not has_printed_plan(process)
    expect last_message(process).contains("plan-unsaved-1.json") == has_other_plan
    if has_other_plan { expect second_plan(1) == mirror.state.board.plan }
  })
}

fn second_path(number: Int) -> Text { "summit/plan-unsaved-{number}.json" }

fn second_plan(number: Int) -> Plan {
  plan_file.decode(read_file(second_path(number)) else panic("there's no second file {number}"))
}

fn second_numbers() -> List<Int> {
  List
    .filled_by(20, index => index + 1)
    .filter(number => read_file(second_path(number)) is not none)
}

// Another program adds a blank line to plan.json. Returns what it left there.
fn add_blank_line() -> Text {
  changed = (read_file("summit/plan.json") else panic("there's no plan")) + "\n"
  write_file("summit/plan.json", changed)
  changed
}

// All that the program has printed or drawn.
fn output(process: HostProcess) -> Text { process.terminal_output() + process.stderr() }

// What the program said as it ended, if anything.
fn last_message(process: HostProcess) -> Text { output(process).cut_text("booths: ").1 else "" }

fn has_printed_plan(process: HostProcess) -> Bool { output(process).contains(`"interpreters"`) }

test "work that plan.json can't take outlasts the window, in a second file" with scenarios {
  with_sample(() => {
    process = start()
    theirs = add_blank_line()
    press(process, "s\r", "plan-unsaved-1.json")
    expect screen(process)
      .lines()
      .any(line => line.starts_with("Not saved") and line.contains("plan-unsaved-1.json"))
    process.signal(:hup)
    expect process.wait_for_exit(5s) is not none
    expect second_plan(1) == improved() and read_file("summit/plan.json") == theirs

    write_file("copy/plan.json", read_file(second_path(1)) else panic("it was just read"))
    press(start_command("copy", has_terminal: true), "", "1 Plenary  !  ")
  })
}

test "the next run warns of a second file, leaves it alone and keeps to one of its own"
    with scenarios {
  with_sample(() => {
    earlier = plan_file.encode(improved())
    write_file(second_path(1), earlier)
    process = start()
    expect screen(process).contains("plan-unsaved-1.json") and screen(process).contains("✗1")
    _ = add_blank_line()
    press(process, "{down}x", "Removed Alice Hart")
    scenarios.wait(2s)
    process.type_text("xq")
    expect process.wait_for_exit(1s) == 1 and not has_printed_plan(process)
    expect last_message(process).contains("plan-unsaved-2.json")
    expect second_plan(2).people == plan_file.sample().people[2..]
    expect read_file(second_path(1)) == earlier and second_numbers() == [1, 2]
  })
}

test "if neither file can be written, the screen says so and the plan is printed" with scenarios {
  with_sample(() => {
    process = start()
    scenarios.set_disk_fault(each(scenarios.DiskFault.full, :error))
    press(process, "s\r", "in neither file")
    expect not screen(process).contains("plan-unsaved")
    process.type_text("q")
    expect process.wait_for_exit(1s) == 1
    expect output(process).replace("\r", "").contains(plan_file.encode(improved()))
  })
}

type SecondNumber = Int where 1 <= it <= 3

type Mishap =
  | remove_person
  | undo
  | spoil_plan_file
  | remove_plan_file
  | replace_second_file(SecondNumber)
  | remove_second_file(SecondNumber)
  | look

type Mishaps = List<Mishap> where it.size <= 12

type Ending = quit | interrupt | hang_up | terminate

test "whatever happens to the files and the window, the work is kept and nobody else's is touched" (
  earlier_runs: [Bool; 3],
  mishaps: Mishaps,
  ending: Ending,
) with scenarios {
  with_sample(() => {
    // The second files that this run didn't write. Those of earlier runs have the very plan that it
    // starts with, so it can't tell them from its own by what's in them.
    var theirs = Map<Int, Text>()
    for index, has_left_one in earlier_runs {
      if has_left_one { theirs[index + 1] = plan_file.encode(plan_file.sample()) }
    }

    for number, text in theirs { write_file(second_path(number), text) }
    process = start()
    var mirror = offline.Screen(), is_spoiled = false
    for mishap in mishaps {
      var kept = second_numbers()
      match mishap {
        :remove_person | :undo => {
          keys = if mishap is :undo { "u" } else { "{down}x" }
          mirror.press(keys)
          process.type_text(keys)
        }
        :spoil_plan_file => {
          write_file("summit/plan.json", "edited by hand")
          is_spoiled = true
        }
        :remove_plan_file => {
          scenarios.remove_file("summit/plan.json")
          is_spoiled = false
        }
        :replace_second_file(number) => {
          write_file(second_path(number), "a colleague's")
          theirs[number] = "a colleague's"
        }
        :remove_second_file(number) => {
          scenarios.remove_file(second_path(number))
          _ = theirs.swap_remove(number)
          kept.retain(other => other != number)
        }
        :look => {
          scenarios.wait(2s)
          lines = screen(process).lines().filter(line => line.starts_with("Not saved")).join("")
          expect lines.is_empty() == not is_spoiled
          if is_spoiled { expect_rescued(lines, mirror.state.board.plan, theirs) }
        }
      }

      scenarios.wait(70ms)
      expect kept.all(number => second_numbers().has(number))
    }

    match ending {
      :quit => process.type_text("q")
      :interrupt => process.type_text("\x03")
      :hang_up => process.signal(:hup)
      :terminate => process.signal(:term)
    }

    code = process.wait_for_exit(5s) else panic("it's still running")
    expect not has_printed_plan(process)
    expect theirs.all((number, text) => read_file(second_path(number)) == text)
    expect second_numbers().count(number => not theirs.has(number)) <= 1
    if is_spoiled {
      expect read_file("summit/plan.json") == "edited by hand"
      expect_rescued(last_message(process), mirror.state.board.plan, theirs)
      if ending is :quit | :interrupt { expect code == 1 }
    } else {
      expect saved_plan() == mirror.state.board.plan
    }
  })
}

// The run has one second file of its own, which has the plan, and the message names it.
fn expect_rescued(message: Str, wanted: Plan, theirs: Map<Int, Text>) {
  own = second_numbers().filter(number => not theirs.has(number))
  expect own.size == 1
  expect second_plan(own[0]) == wanted and message.contains("plan-unsaved-{own[0]}.json")
}

test "a new second file gets the lowest free number, and the warning names the highest"
    with scenarios {
  with_sample(() => {
    for number in ["1", "3", "9", "10", "011", "", "old"] {
      write_file("summit/plan-unsaved-{number}.json", "a colleague's")
    }

    process = start()
    expect screen(process).contains("kept it in plan-unsaved-10.json")
    _ = add_blank_line()
    press(process, "", "Kept in plan-unsaved-2.json")
  })
}

test "a second file is named even if plan.json no longer opens" with scenarios {
  with_sample(() => {
    write_file("summit/plan.json", "edited by hand")
    write_file(second_path(1), plan_file.encode(improved()))
    process = start_command("summit", has_terminal: true)
    expect process.wait_for_exit(1s) == 1 and last_message(process).contains("isn't a valid plan")
    expect last_message(process).contains("plan-unsaved-1.json")
  })
}

test "an edit is in the second file as soon as it's shown, and the file stays named" (delay: u8)
    with scenarios {
  with_sample(() => {
    process = start()
    _ = add_blank_line()
    press(process, "", "Kept in plan-unsaved-1.json")
    scenarios.wait(1ms * Int(delay))
    press(process, "s\r", "Done")
    expect screen(process).contains("Kept in plan-unsaved-1.json")
    scenarios.power_loss()
    expect second_plan(1) == improved()
  })
}

test "a disk that fails for a while doesn't make a run start another second file" with scenarios {
  fault = each(scenarios.DiskFault.full, :error, :error_after(0), :error_after(1))
  has_file_first = each(false, true)
  with_sample(() => {
    process = start()
    _ = add_blank_line()
    if has_file_first { press(process, "", "Kept in plan-unsaved-1.json") }
    scenarios.set_disk_fault(fault)
    press(process, "s\r", "in neither file")
    scenarios.wait(2s)
    expect screen(process).contains("in neither file")
    scenarios.set_disk_fault(:ok)
    press(process, "", "Kept in plan-unsaved-1.json")
    expect second_plan(1) == improved() and second_numbers() == [1]
  })
}

test "a second file that this run may no longer write gives way to a new one" with scenarios {
  with_sample(() => {
    process = start()
    _ = add_blank_line()
    press(process, "", "Kept in plan-unsaved-1.json")
    scenarios.remove_file(second_path(1))
    write_file("{second_path(1)}/notes", "It's a folder now.")
    press(process, "s\r", "Kept in plan-unsaved-2.json")
    expect becomes_true(1s, () => second_plan(2) == improved())
  })
}

test "undoing as far as the plan that another program put in plan.json lets saving go on"
    with scenarios {
  with_sample(() => {
    process = start()
    press(process, "s\rX", "Removed")
    write_file("summit/plan.json", plan_file.encode(improved()))
    press(process, "", "Not saved")
    process.type_text("uuq")
    expect process.wait_for_exit(1s) == 0 and saved_plan() == plan_file.sample()
  })
}

test "a second file that's copied over plan.json is taken up only if it's the plan on the screen"
    with scenarios {
  with_sample(() => {
    process = start()
    _ = add_blank_line()
    press(process, "s\r", "Kept in plan-unsaved-1.json")
    press(process, "X", "Removed")
    write_file("summit/plan.json", plan_file.encode(improved()))
    scenarios.wait(2s)
    expect screen(process).contains("Not saved") and saved_plan() == improved()
    process.type_text("Xuq")
    expect process.wait_for_exit(1s) == 1 and saved_plan() == improved()

    next = start()
    _ = add_blank_line()
    press(next, "X", "Kept in plan-unsaved-2.json")
    write_file("summit/plan.json", plan_file.encode(second_plan(2)))
    expect becomes_true(1s, () => not screen(next).contains("Not saved"))
  })
}
