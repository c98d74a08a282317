// The folder that holds one sitting's files.
import io
import ./plan { Plan }
import ./plan_file

// Something to tell the coordinator, as a whole sentence without its full stop.
pub data Problem { message: Text }

fn plan_path(folder: Path) -> Path { "{folder}/plan.json" }

// Returns the folder's plan. If it has none yet, that's an empty plan or the sample.
pub fn open(folder: Path, wants_sample: Bool) -> Plan {
  bytes = io.read(plan_path(folder)) catch e {
    if e.reason is :missing {
      return if wants_sample { plan_file.sample() } else { Plan.new() }
    }

    fail Problem { message: "can't read the plan: {e}" }
  }

  if wants_sample {
    fail Problem { message: "that folder already has a plan, so leave out --sample" }
  }

  plan_file.decode(bytes) catch e {
    fail Problem { message: "plan.json isn't a valid plan: {e.reason}" }
  }
}
