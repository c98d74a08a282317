// The folder that holds one sitting's files.
import io
import ./plan { Plan }
import ./plan_file

// Something to tell the coordinator.
pub data Problem { message: Text }

// What plan.json may hold if nobody else has touched it. A save that failed may have gone through
// all the same, so there can be several versions.
pub type KnownFile { versions: List<Frozen<List<u8>>> }

fn plan_path(folder: Path) -> Path { "{folder}/plan.json" }

fn sheets_path(folder: Path) -> Path { "{folder}/team-sheets.txt" }

// Makes the folder if it's missing, and keeps other runs out of it until the lock is dropped.
pub fn occupy(folder: Path) -> io.Lock {
  io.make_folders(folder) catch e { fail Problem { message: "can't make the folder: {e}" } }
  io.lock("{folder}/", 0s) catch e {
    if e.reason is :busy {
      fail Problem { message: "that plan is already open in another window" }
    }

    fail Problem { message: "can't lock the folder: {e}" }
  }
}

// Returns the folder's plan. If it has none yet, that's an empty plan or the sample.
pub fn open(folder: Path, wants_sample: Bool) -> (Plan, KnownFile) {
  bytes = io.read(plan_path(folder)) catch e {
    if e.reason is not :missing { fail Problem { message: "can't read the plan: {e}" } }
    return (if wants_sample { plan_file.sample() } else { Plan.new() }, KnownFile { versions: [] })
  }

  if wants_sample {
    fail Problem { message: "that folder already has a plan, so leave out --sample" }
  }

  opened = plan_file.decode(bytes) catch e {
    fail Problem { message: "plan.json isn't a valid plan: {e.reason}" }
  }

  (opened, KnownFile { versions: [Frozen.of(bytes)] })
}

// Replaces the whole file or none of it, and never replaces someone else's edit.
pub fn save_plan(folder: Path, edit known: KnownFile, current: Plan) {
  claim if succeeds { io.update returned _ }
  claim never uses files except [io.update]

  bytes = Frozen.of(plan_file.encode(current).into_bytes())
  _ = known.versions.push_unique(bytes)
  io.update(plan_path(folder), wait: 1s, contents => {
    if contents is some(found) and not known.versions.any(version => version.value == found) {
      fail Problem { message: "another program has changed plan.json" }
    }

    copy bytes.value
  }) catch io.Error(e) {
    fail Problem { message: "{e}" }
  }

  known.versions = [bytes]
}

// Whether plan.json is just as it was last read or saved. One that can't be read isn't known to be.
pub fn is_plan_untouched(folder: Path, known: KnownFile) -> Bool {
  found = io.read(plan_path(folder)) catch e {
    return e.reason is :missing and known.versions.is_empty()
  }

  known.versions is [only] and only.value == found
}

pub fn save_sheets(folder: Path, text: Str) {
  claim if succeeds { last io.save(_, saved) returned _ and saved == text.bytes }
  claim never uses files except [io.save]

  io.save(sheets_path(folder), text) catch e { fail Problem { message: "{e}" } }
}

// Sheets that can't be read aren't known to say this, so they count as needing a save.
pub fn has_sheets(folder: Path, text: Str) -> Bool {
  saved = io.read(sheets_path(folder)) catch _ { return false }
  saved == text.bytes
}
