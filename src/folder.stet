// The folder that holds one day's files.
import io
import ./plan { Plan }
import ./plan_file

// Something to tell the coordinator.
pub data Problem { message: Text }

// What a file may hold if nobody else has touched it. A save that failed may have gone through
// all the same, so there can be several versions.
pub type KnownFile { versions: List<Frozen<List<u8>>> }

// Where this run keeps the plan while plan.json can't be saved.
pub type SecondFile { pub readonly name: Text, known: KnownFile }

// Another program has put something else in the file.
type Changed {}

const second_prefix = "plan-unsaved-"

fn plan_path(folder: Path) -> Path { "{folder}/plan.json" }

fn sheets_path(folder: Path) -> Path { "{folder}/team-sheets.txt" }

// Makes the folder if it's missing, and keeps other runs out of it until the lock is dropped.
pub fn occupy(folder: Path) -> io.Lock {
  io.make_folders(folder) catch e { fail Problem { message: "can't make the folder: {e}" } }
  io.lock("{folder}/", 0s) catch e {
    if e.reason is :busy {
      fail Problem { message: "that plan is already open in another window" }
    }

    fail Problem { message: "can't lock the folder: {e}" }
  }
}

// Returns the folder's plan. If it has none yet, that's an empty plan or the sample.
pub fn open(folder: Path, wants_sample: Bool) -> (Plan, KnownFile) {
  bytes = io.read(plan_path(folder)) catch e {
    if e.reason is not :missing { fail Problem { message: "can't read the plan: {e}" } }
    return (if wants_sample { plan_file.sample() } else { Plan.new() }, KnownFile { versions: [] })
  }

  if wants_sample {
    fail Problem { message: "that folder already has a plan, so leave out --sample" }
  }

  opened = plan_file.decode(bytes) catch e {
    fail Problem { message: "plan.json isn't a valid plan: {e.reason}" }
  }

  (opened, KnownFile { versions: [Frozen.of(bytes)] })
}

pub fn save_plan(folder: Path, edit known: KnownFile, plan: Plan) {
  claim if succeeds { io.update returned _ }
  claim never uses files except [io.update]

  replace_known(plan_path(folder), edit known, plan) catch e {
    match e {
      Changed(_) => fail Problem { message: "another program has changed plan.json" }
      io.Error(reason) => fail Problem { message: "{reason}" }
    }
  }
}

// Replaces the whole file or none of it, and never replaces someone else's edit.
fn replace_known(path: Path, edit known: KnownFile, plan: Plan) {
  bytes = Frozen.of(plan_file.encode(plan).into_bytes())
  io.update(path, wait: 1s, contents => {
    if contents is some(found) and found != bytes.value and not known.has(found) { fail Changed {} }
    _ = known.versions.push_unique(bytes)
    copy bytes.value
  })

  known.versions = [bytes]
}

fn KnownFile.has(self, found: [u8]) -> Bool { @versions.any(version => version.value == found) }

// Saves the plan in this run's second file. If the run has none yet, or another program has taken
// it over, it starts a new one.
pub fn save_second(folder: Path, edit own: SecondFile?, plan: Plan) {
  claim if succeeds { io.update returned _ or io.save_new returned _ }

  if edit own is some(file) {
    replace_known("{folder}/{file.name}", edit file.known, plan) catch e {
      // A new file would meet the same trouble, and could be left behind at each try.
      if e is io.Error(error) and error.reason is :full | :other | :busy | :canceled { fail error }
      return start_second(folder, edit own, plan)
    }

    return
  }

  start_second(folder, edit own, plan)
}

// Uses the lowest number that's free.
fn start_second(folder: Path, edit own: SecondFile?, plan: Plan) {
  claim never uses files except [files.read, io.save_new]

  bytes = Frozen.of(plan_file.encode(plan).into_bytes())
  var number = 0
  loop {
    number += 1
    name = "{second_prefix}{number}.json"
    path: Path = "{folder}/{name}"
    if io.exists(path) { continue }
    started = SecondFile { name, known: KnownFile { versions: [bytes] } }
    io.save_new(path, bytes.value, wait: 1s) catch e {
      if e.reason is :exists { continue }

      // If the save may have gone through, the next try has to take the file for its own.
      if io.exists(path) catch _ { true } { own = started }
      fail e
    }

    own = started
    return
  }
}

// Returns the name of the second file that has the highest number, whichever run left it.
pub fn last_second_file(folder: Path) -> Text? {
  copy io.list_names(folder).filter(is_second_name).max_by(name => (name.size, name[..]))
}

fn is_second_name(name: Str) -> Bool {
  number = name.strip_prefix(second_prefix)?.strip_suffix(".json") else return false
  number.get(0) is some('1'..='9') and number.bytes.all(byte => byte.is_digit())
}

pub fn is_plan_untouched(folder: Path, known: KnownFile) -> Bool {
  is_untouched(plan_path(folder), known)
}

pub fn is_second_untouched(folder: Path, file: SecondFile) -> Bool {
  is_untouched("{folder}/{file.name}", file.known)
}

// Whether a file is just as it was last read or saved. One that can't be read isn't known to be.
fn is_untouched(path: Path, known: KnownFile) -> Bool {
  found = io.read(path) catch e { return e.reason is :missing and known.versions.is_empty() }
  known.versions is [only] and only.value == found
}

pub fn save_sheets(folder: Path, text: Str) {
  claim if succeeds { last io.save(_, saved) returned _ and saved == text.bytes }
  claim never uses files except [io.save]

  io.save(sheets_path(folder), text) catch e { fail Problem { message: "{e}" } }
}

// Sheets that can't be read aren't known to say this, so they count as needing a save.
pub fn has_sheets(folder: Path, text: Str) -> Bool {
  saved = io.read(sheets_path(folder)) catch _ { return false }
  saved == text.bytes
}
