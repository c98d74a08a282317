// The state of the interface, and what the coordinator can do to it. This module knows nothing
// about keys or the screen.
import ./plan { Plan }

pub type App { pub readonly plan: Plan }

pub fn App.new(plan: Plan) -> App { App { plan } }
