// Saving plan.json, with the real main on a simulated machine.
import unix
import server/scenarios { becomes_true, start_command }
import ./board { Board }
import ./machine {
  add_blank_line, improved, press, saved_plan, saved_sheets, screen_text, second_numbers,
  second_plan, start, with_sample,
}
import ./plan_file
import ./screen { Screen, down }

// The keys for each kind of edit of the sample.
const edits: List<Text> = [
  "{down}\r\r",
  "aOla\r\rpl\r",
  "{down}e\r\r de\r",
  "{down}x",
  "nPress\rpl\ren 8\r\r",
  "e 2\r\r\r\r",
  "e\r\r\r9:00-12:00\r",
  "e\r\r\r9:00-12:00\rc\r14:00-17:00\r",
  "X",
  "!0\r",
  "h\x156:30\r",
  "Xur",
]

test "a change is saved before it's shown, and so is its undoing" with scenarios {
  with_sample(() => {
    process = start()
    press(process, "s\r", "Done")
    expect saved_plan() == improved()
    press(process, "u", "Undone")
    expect saved_plan() == plan_file.sample()
  })
}

test "every kind of edit reaches both files, and outlasts a power cut" with scenarios {
  keys = each(edits)
  var shown = Screen()
  shown.press(keys)
  edited = shown.state.board.plan
  expect edited != plan_file.sample()
  with_sample(() => {
    process = start()
    press(process, "{keys}w", "sheets saved")
    scenarios.wait(1s)
    scenarios.power_loss()
    expect saved_plan() == edited and saved_sheets() == sheets.render(Board(edited))
  })
}

// Slow keys can keep the program from ever saving again, and a power cut stands in for those.
test "any change is on the disk by the time that the screen shows it" with scenarios {
  (keys, is_plan_taken) = (each(edits + ["s\r", "XXu"]), each(false, true))
  var shown = Screen()
  shown.press(keys)
  with_sample(() => {
    process = start()
    if is_plan_taken { _ = add_blank_line() }
    process.type_text(keys[..keys.size - 1])
    scenarios.wait(10s)  // From here on, only the last key changes the screen.
    drawn = process.terminal_output()
    scenarios.set_disk_fault(:slow(20ms), optional: true)
    process.type_text(keys[keys.size - 1..])
    while process.terminal_output() == drawn { scenarios.wait(1ms) }
    scenarios.power_loss()
    expect (if is_plan_taken { second_plan(1) } else { saved_plan() }) == shown.state.board.plan
  })
}

test "the last change is saved however the program is ended" with scenarios {
  ending = each("q", "\x03", "hang up")
  with_sample(() => {
    process = start()
    if ending == "hang up" {
      press(process, "s\r", "Done")
      process.signal(:hup)
    } else {
      process.type_text("s\r{ending}")
    }

    expect process.wait_for_exit(5s) is not none and saved_plan() == improved()
  })
}

test "a signal drops the keys that are waiting, and keeps what the others did" with scenarios {
  signal = each(unix.SignalKind.hup, :term)
  with_sample(() => {
    process = start()
    scenarios.set_disk_fault(:slow(20ms))
    process.type_text(down + "x".repeat(10))
    scenarios.wait(10ms)
    process.signal(signal)
    expect process.wait_for_exit(5s) is not none and second_numbers().is_empty()
    expect saved_plan().people == plan_file.sample().people[1..]
  })
}

test "a second coordinator is kept out until the first has left" with scenarios {
  with_sample(() => {
    first = start()
    second = start_command("summit", has_terminal: true)
    press(first, "s\r", "Done")
    expect second.wait_for_exit(1s) == 1
    expect (second.terminal_output() + second.stderr()).contains("already open")
    first.type_text("q")
    expect first.wait_for_exit(1s) == 0
    press(start(), "", "Agnès Nowak")
  })
}

test "a plan that's removed after it was saved is put back" with scenarios {
  with_sample(() => {
    process = start()
    press(process, "s\r", "Done")
    scenarios.wait(1s)
    scenarios.remove_file("summit/plan.json")
    process.type_text("q")
    expect process.wait_for_exit(1s) == 0 and saved_plan() == improved()
  })
}

test "a failed save leaves a whole plan, and is tried again" with scenarios {
  // A save syncs the new file and then the folder. If only the second fails, the file is replaced.
  fault = each(scenarios.DiskFault.full, :error, :error_after(0), :error_after(1))
  with_sample(() => {
    process = start()
    scenarios.set_disk_fault(fault)
    press(process, "s\r", "Not saved")
    expect saved_plan() == plan_file.sample() or saved_plan() == improved()
    press(process, "u", "Not saved")
    scenarios.set_disk_fault(:ok)
    expect becomes_true(2s, () => not screen_text(process).contains("Not saved"))
    expect saved_plan() == plan_file.sample()
  })
}

test "a power cut at any moment leaves the old plan or the new one" (delay: u8) with scenarios {
  with_sample(() => {
    process = start()
    scenarios.set_disk_fault(:slow(20ms), optional: true)
    process.type_text("s\r")
    scenarios.wait(250us * Int(delay))
    scenarios.power_loss()
    expect saved_plan() == plan_file.sample() or saved_plan() == improved()
  })
}
