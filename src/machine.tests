// Runs the real main on a simulated machine, and reads back its screen and its files, for tests.
import extra/tui
import server/scenarios { HostProcess, becomes_true, read_file, start_command, write_file }
import ./main as program
import ./plan { Plan }
import ./plan_file

// Runs the scene on a machine whose folder summit has the sample.
pub fn with_sample(scene: fn()) {
  files = [("summit/plan.json", plan_file.encode(plan_file.sample()).bytes)]
  scenarios.run(program.main, autostart: false, files: files, scene)
}

// The sample after its first suggestion.
pub fn improved() -> Plan {
  var made = plan_file.sample()
  offers = [2, 10].map(id => plan.Offer { id, seat: made.people[id].seats[0] })
  made.apply(:swap(offers[0], offers[1]))
  made
}

// Opens that folder, and waits for the first screen.
pub fn start() -> HostProcess {
  process = start_command("summit", has_terminal: true)
  press(process, "", "Plenary")
  process
}

pub fn screen_text(process: HostProcess) -> Text {
  var pane = tui.Pane.new(80, 24, 0)
  _ = pane.push(process.terminal_output().bytes)
  pane.frame(0).text()
}

// Types the keys, and waits for the screen to show the text.
pub fn press(process: HostProcess, keys: Str, expected: Str) {
  process.type_text(keys)
  expect becomes_true(2s, () => screen_text(process).contains(expected))
}

// All that the program has printed or drawn.
pub fn output(process: HostProcess) -> Text { process.terminal_output() + process.stderr() }

// What the program said as it ended, if anything.
pub fn last_message(process: HostProcess) -> Text { output(process).cut_text("booths: ").1 else "" }

pub fn has_printed_plan(process: HostProcess) -> Bool { output(process).contains(`"interpreters"`) }

pub fn saved_plan() -> Plan {
  plan_file.decode(read_file("summit/plan.json") else panic("there's no plan"))
}

pub fn saved_sheets() -> Text {
  read_file("summit/team-sheets.txt") else panic("there are no sheets")
}

// Another program adds a blank line to plan.json. Returns what it left there.
pub fn add_blank_line() -> Text {
  changed = (read_file("summit/plan.json") else panic("there's no plan")) + "\n"
  write_file("summit/plan.json", changed)
  changed
}

pub fn second_path(number: Int) -> Text { "summit/plan-unsaved-{number}.json" }

pub fn second_plan(number: Int) -> Plan {
  plan_file.decode(read_file(second_path(number)) else panic("there's no second file {number}"))
}

// Returns the numbers of the second files that are in the folder.
pub fn second_numbers() -> List<Int> {
  List
    .filled_by(20, index => index + 1)
    .filter(number => read_file(second_path(number)) is not none)
}
