// What happens when plan.json can't be saved, with the real main on a simulated machine.
import server/scenarios { becomes_true, read_file, start_command, write_file }
import ./machine {
  add_blank_line, has_printed_plan, improved, last_message, output, press, saved_plan, screen_text,
  second_numbers, second_path, second_plan, start, with_sample,
}
import ./plan_file
import ./screen { down }

test "an edit by another program isn't overwritten, and the plan goes to a second file"
    with scenarios {
  with_sample(() => {
    process = start()
    write_file("summit/plan.json", "edited by hand")
    press(process, "s\r", "Not saved: another program has changed plan.json")
    process.type_text("q")
    expect process.wait_for_exit(1s) == 1 and read_file("summit/plan.json") == "edited by hand"
    expect second_plan(1) == improved() and not has_printed_plan(process)
  })
}

test "work that another program overwrites after it was saved isn't lost in silence"
    with scenarios {
  with_sample(() => {
    process = start()
    press(process, "s\r", "Done")
    scenarios.wait(1s)
    write_file("summit/plan.json", plan_file.encode(plan_file.sample()))
    process.type_text("q")
    expect process.wait_for_exit(1s) == 1 and saved_plan() == plan_file.sample()
    expect second_plan(1) == improved() and not has_printed_plan(process)
  })
}

test "work that plan.json can't take outlasts the window, in a second file" with scenarios {
  with_sample(() => {
    process = start()
    theirs = add_blank_line()
    press(process, "s\r", "plan-unsaved-1.json")
    expect screen_text(process)
      .lines()
      .any(line => line.starts_with("Not saved") and line.contains("plan-unsaved-1.json"))
    process.signal(:hup)
    expect process.wait_for_exit(5s) is not none
    expect second_plan(1) == improved() and read_file("summit/plan.json") == theirs

    write_file("copy/plan.json", read_file(second_path(1)) else panic("it was just read"))
    press(start_command("copy", has_terminal: true), "", "1 Plenary  !  ")
  })
}

test "the next run warns of a second file, leaves it alone and keeps to one of its own"
    with scenarios {
  with_sample(() => {
    earlier = plan_file.encode(improved())
    write_file(second_path(1), earlier)
    process = start()
    expect screen_text(process).contains("plan-unsaved-1.json")
      and screen_text(process).contains("✗1")
    _ = add_blank_line()
    press(process, "{down}x", "Removed Alice Hart")
    scenarios.wait(2s)
    process.type_text("xq")
    expect process.wait_for_exit(1s) == 1 and not has_printed_plan(process)
    expect last_message(process).contains("plan-unsaved-2.json")
    expect second_plan(2).people == plan_file.sample().people[2..]
    expect read_file(second_path(1)) == earlier and second_numbers() == [1, 2]
  })
}

test "if neither file can be written, the screen says so and the plan is printed" with scenarios {
  with_sample(() => {
    process = start()
    scenarios.set_disk_fault(each(scenarios.DiskFault.full, :error))
    press(process, "s\r", "in neither file")
    expect not screen_text(process).contains("plan-unsaved")
    process.type_text("q")
    expect process.wait_for_exit(1s) == 1
    expect output(process).replace("\r", "").contains(plan_file.encode(improved()))
  })
}

test "a new second file gets the lowest free number, and the warning names the highest"
    with scenarios {
  with_sample(() => {
    for number in ["1", "3", "9", "10", "011", "", "old"] {
      write_file("summit/plan-unsaved-{number}.json", "a colleague's")
    }

    process = start()
    expect screen_text(process).contains("kept it in plan-unsaved-10.json")
    _ = add_blank_line()
    press(process, "", "Kept in plan-unsaved-2.json")
  })
}

test "a second file is named even if plan.json no longer opens" with scenarios {
  with_sample(() => {
    write_file("summit/plan.json", "edited by hand")
    write_file(second_path(1), plan_file.encode(improved()))
    process = start_command("summit", has_terminal: true)
    expect process.wait_for_exit(1s) == 1 and last_message(process).contains("isn't a valid plan")
    expect last_message(process).contains("plan-unsaved-1.json")
  })
}

test "an edit is in the second file as soon as it's shown, and the file stays named" (delay: u8)
    with scenarios {
  with_sample(() => {
    process = start()
    _ = add_blank_line()
    press(process, "", "Kept in plan-unsaved-1.json")
    scenarios.wait(1ms * Int(delay))
    press(process, "s\r", "Done")
    expect screen_text(process).contains("Kept in plan-unsaved-1.json")
    scenarios.power_loss()
    expect second_plan(1) == improved()
  })
}

test "a disk that fails for a while doesn't make a run start another second file" with scenarios {
  fault = each(scenarios.DiskFault.full, :error, :error_after(0), :error_after(1))
  has_file_first = each(false, true)
  with_sample(() => {
    process = start()
    _ = add_blank_line()
    if has_file_first { press(process, "", "Kept in plan-unsaved-1.json") }
    scenarios.set_disk_fault(fault)
    press(process, "s\r", "in neither file")
    scenarios.wait(2s)
    expect screen_text(process).contains("in neither file")
    scenarios.set_disk_fault(:ok)
    press(process, "", "Kept in plan-unsaved-1.json")
    expect second_plan(1) == improved() and second_numbers() == [1]
  })
}

test "a second file that this run may no longer write gives way to a new one" with scenarios {
  with_sample(() => {
    process = start()
    _ = add_blank_line()
    press(process, "", "Kept in plan-unsaved-1.json")
    scenarios.remove_file(second_path(1))
    write_file("{second_path(1)}/notes", "It's a folder now.")
    press(process, "s\r", "Kept in plan-unsaved-2.json")
    expect becomes_true(1s, () => second_plan(2) == improved())
  })
}

test "undoing as far as the plan that another program put in plan.json lets saving go on"
    with scenarios {
  with_sample(() => {
    process = start()
    press(process, "s\rX", "Removed")
    write_file("summit/plan.json", plan_file.encode(improved()))
    press(process, "", "Not saved")
    process.type_text("uuq")
    expect process.wait_for_exit(1s) == 0 and saved_plan() == plan_file.sample()
  })
}

test "a second file that's copied over plan.json is taken up only if it's the plan on the screen"
    with scenarios {
  with_sample(() => {
    process = start()
    _ = add_blank_line()
    press(process, "s\r", "Kept in plan-unsaved-1.json")
    press(process, "X", "Removed")
    write_file("summit/plan.json", plan_file.encode(improved()))
    scenarios.wait(2s)
    expect screen_text(process).contains("Not saved") and saved_plan() == improved()
    process.type_text("Xuq")
    expect process.wait_for_exit(1s) == 1 and saved_plan() == improved()

    next = start()
    _ = add_blank_line()
    press(next, "X", "Kept in plan-unsaved-2.json")
    write_file("summit/plan.json", plan_file.encode(second_plan(2)))
    expect becomes_true(1s, () => not screen_text(next).contains("Not saved"))
  })
}
