// The team sheets, and the days that they show, with the real main on a simulated machine.
import server/scenarios { HostProcess, read_file, start_command, write_file }
import ./board { Board }
import ./machine {
  improved, last_message, press, saved_plan, saved_sheets, screen_text, start, with_sample,
}
import ./main as program
import ./plan_file
import ./scenes
import ./screen { down }
import ./sheets

// Opens the sample, and gives it three times.
fn start_a_day() -> HostProcess {
  process = start()
  for index, time in scenes.day_times { press(process, scenes.timing(index + 1, time), time) }
  process
}

// Takes the Plenary's first suggestion in that day, saves the sheets and quits.
fn save_a_day() {
  process = start_a_day()
  press(process, "1s\r", "Done")
  press(process, "w", "sheets saved")
  process.type_text("q")
  expect process.wait_for_exit(1s) == 0
}

// Returns what the saved sheets have between these two texts.
fn sheets_between(first: Str, last: Str) -> Text {
  text = saved_sheets()
  (_, some(rest)) = text.cut_text(first) else panic("no {first} in {text}")
  (between, some(_)) = rest.cut_text(last) else panic("no {last} in {rest}")
  between
}

test "w saves the sheets, and the screen says when they're behind the plan" with scenarios {
  with_sample(() => {
    first = start()
    press(first, "", "sheets not saved")
    press(first, "w", "sheets saved")
    press(first, "s\r", "sheets not saved")
    press(first, "w", "sheets saved")
    expect read_file("summit/team-sheets.txt") == sheets.render(Board(improved()))
    first.type_text("q")
    expect first.wait_for_exit(1s) == 0
    press(start(), "", "sheets saved")
  })
}

test "the sheets say so if a meeting has no speeches, and if nobody is off duty" with scenarios {
  scenarios.run(program.main, autostart: false, () => {
    process = start_command("summit", has_terminal: true)
    press(process, "", "There are no meetings yet")
    press(
      process,
      "nPress\r\rEN 8\r\raAnn\r\r\rw",
      "Saved the sheets as team-sheets.txt, in the plan's folder.",
    )

    expect saved_sheets().starts_with("Press\n=====\nNo speeches are planned.\n")
    expect saved_sheets().contains("Ann speaks EN.\n\nOff duty\n========\nNobody.\n")
  })
}

test "sheets that another program replaces stop counting as saved" with scenarios {
  with_sample(() => {
    process = start()
    press(process, "w", "sheets saved")
    write_file("summit/team-sheets.txt", "yesterday's")
    press(process, "", "sheets not saved")
    expect saved_sheets() == "yesterday's"
  })
}

test "sheets that can't be saved leave the earlier ones" with scenarios {
  with_sample(() => {
    write_file("summit/team-sheets.txt", "yesterday's")
    process = start()
    scenarios.set_disk_fault(:full)
    press(process, "w", "The sheets weren't saved")
    expect screen_text(process).contains("sheets not saved")
    expect read_file("summit/team-sheets.txt") == "yesterday's"
  })
}

test "a power cut at any moment leaves the old sheets or the new ones" (delay: u8) with scenarios {
  with_sample(() => {
    process = start()
    press(process, "w", "sheets saved")
    press(process, "s\r", "Done")
    scenarios.wait(1s)
    scenarios.set_disk_fault(:slow(20ms), optional: true)
    process.type_text("w")
    scenarios.wait(250us * Int(delay))
    scenarios.power_loss()
    versions = [plan_file.sample(), improved()].map(made => sheets.render(Board(made)))
    expect versions.has(saved_sheets())
  })
}

test "a new number of listeners for !! reaches the saved sheets, and the next run" with scenarios {
  with_sample(() => {
    first = start()
    press(first, "w", "sheets saved")
    expect saved_sheets().contains("!! Alice Hart") and saved_sheets().contains(" ! Jonas Weber")
    press(first, "!\x15371\r", "sheets not saved")
    press(first, "w", "sheets saved")
    expect saved_sheets().contains(" ! Alice Hart") and saved_sheets().contains("371 or more")
    press(first, "!\x1560\r", "sheets not saved")
    press(first, "w", "sheets saved")
    expect saved_sheets().contains("!! Jonas Weber")
    first.type_text("q")
    expect first.wait_for_exit(1s) == 0
    press(start(), "", "!! Jonas Weber")
  })
}

test "a day reaches the sheets, and the next run" with scenarios {
  with_sample(() => {
    save_a_day()
    seats = "Plenary FR at 09:00-12:00, then Budget FR at 14:00-17:00. 6:00 hours."
    expect saved_sheets().lines().filter(line => line.starts_with("Time: "))
      == ["Time: 09:00-12:00.", "Time: 14:00-17:00.", "Time: 11:00-15:00."]
    expect saved_sheets().contains("\nAgnès Nowak: {seats}\n")
    expect saved_sheets().contains("""
      Off duty
      ========
      Beatriz Lopes speaks PT, ES, and understands FR.
      Hanna Roth speaks DE, and understands EN, IT.

      !
      """)
    next = start()
    press(next, down.repeat(6), seats)
    press(next, "", "sheets saved")
  })
}

test "a copy gets its original's sheet, and reaches the next run with its team" with scenarios {
  with_sample(() => {
    first = start_a_day()
    press(first, "w", "sheets saved")
    press(first, "1c\r14:00-17:00\r", "Copied Plenary as Plenary 2")
    press(first, "", "sheets not saved")
    press(first, "w", "sheets saved")
    expect sheets_between("Plenary 2\n=========\nTime: 14:00-17:00.\n", "Seats and hours\n")
      == sheets_between("Plenary\n=======\nTime: 09:00-12:00.\n", "Budget\n")
    first.type_text("q")
    expect first.wait_for_exit(1s) == 0 and saved_plan().team_size("Plenary 2") == 8
    next = start()
    press(next, "4", "4 Plenary 2 14:00-17:00")
    press(next, down, "Plenary EN at 09:00-12:00, then Plenary 2 EN at 14:00-17:00. 6:00 hours.")
    press(next, "", "sheets saved")
  })
}

test "a plan whose seats were made to clash by hand isn't opened, and is left alone"
    with scenarios {
  with_sample(() => {
    save_a_day()
    saved = read_file("summit/plan.json") else panic("there's no plan")
    write_file("summit/plan.json", saved.replace("14:00", "11:59"))
    refused = start_command("summit", has_terminal: true)
    expect refused.wait_for_exit(1s) == 1
    expect last_message(refused).contains("Agnès Nowak can't be in Budget FR and Plenary FR")
    expect read_file("summit/plan.json") == saved.replace("14:00", "11:59")
    write_file("summit/plan.json", saved.replace("14:00", "12:00"))
    opened = start()
    press(opened, down.repeat(6), "8:00 hours")
    press(opened, "", "▲! Agnès Nowak")
  })
}
