// What each kind of change says when it's made, undone and redone.
import ./board { Board }
import ./choices
import ./effect { Effect, overworks }
import ./forms { Form }
import ./losses { Losses }
import ./plan { Plan }

// A message about what the last key did. A warning is shown in red.
pub data Notice { text: Text, is_warning: Bool = false }

// All that one change says. An edit that costs nothing says nothing when it's made.
pub data Messages { made: Notice?, undone: Notice, redone: Notice }

pub const nothing_to_undo = Notice { text: "There's nothing to undo." }
pub const nothing_to_redo = Notice { text: "There's nothing to redo." }

// Whether the change loses a pair, or raises anyone's hours to more than the limit.
pub spec fn does_harm(plan: Plan, chosen: Effect) -> Bool {
  chosen.loses_a_pair() or any id in 0..plan.people.size { overworks(plan, chosen.change, id) }
}

// For a move, a swap or a suggestion. `plan` is as it was before the change.
pub fn for_move(plan: Plan, chosen: Effect) -> Messages {
  require chosen.change.is_within(plan.people)

  claim result.made?.is_warning == does_harm(plan, chosen)
  claim result.redone.is_warning == does_harm(plan, chosen)

  description = choices.describe(plan, chosen.change)
  Messages {
    made: with_effect("Done", plan, chosen),
    undone: plain("Undone: {description}"),
    redone: with_effect("Redone: {description}", plan, chosen),
  }
}

pub fn for_form(form: Form, before: Board, after: Board) -> Messages {
  costs = phrases(Losses(before, after))
  if form.subject is :copy_of(index) {
    for_copy(after.plan, index, costs)
  } else {
    for_edit(form.title, costs)
  }
}

fn for_edit(title: Str, costs: [Text]) -> Messages {
  Messages {
    made: if costs.is_empty() { none } else { with_costs("Edited", costs) },
    undone: plain("Undone: {title}"),
    redone: with_costs("Redone: {title}", costs),
  }
}

// The plan's last meeting is a new copy of the one at `index`.
fn for_copy(plan: Plan, index: Size, other_costs: [Text]) -> Messages {
  (original, added) = (plan.meetings[index].name, plan.meetings[plan.meetings.size - 1].name)
  seated = plan.team_size(added)
  left_out = plan.team_size(original) - seated
  var costs = List<Text>()
  if left_out > 0 { costs.push("{people(left_out)} left out for a clash") }
  costs.extend(other_costs)
  Messages {
    made: with_costs("Copied {original} as {added}, with {people(seated)}", costs),
    undone: plain("Undone: Copy {original} as {added}"),
    redone: with_costs("Redone: Copy {original} as {added}, with {people(seated)}", costs),
  }
}

// `name` is a person's or a meeting's. One key removes it, so that's a warning even at no cost.
pub fn for_removal(name: Str, before: Board, after: Board) -> Messages {
  costs = phrases(Losses(before, after))
  Messages {
    made: undo_offer("Removed {name} from the plan", costs),
    undone: plain("Undone: Remove {name}"),
    redone: with_costs("Redone: Remove {name}", costs),
  }
}

fn plain(heading: Str) -> Notice { Notice { text: "{heading}." } }

// Adds the move's counts, and names whoever it overworks.
fn with_effect(heading: Str, plan: Plan, chosen: Effect) -> Notice {
  require chosen.change.is_within(plan.people)

  claim result.is_warning == does_harm(plan, chosen)

  warnings = choices.warnings(plan, chosen.change, "is")
  var text = sentence(heading, choices.counts(chosen).map(((_, phrase)) => phrase))
  for warning in warnings { text.add(" {warning}.") }
  Notice { text, is_warning: chosen.loses_a_pair() or not warnings.is_empty() }
}

// The message is a warning if there are any costs.
fn with_costs(heading: Str, costs: [Text]) -> Notice {
  if costs.is_empty() { plain(heading) } else { undo_offer(heading, costs) }
}

fn undo_offer(heading: Str, costs: [Text]) -> Notice {
  Notice { text: "{sentence(heading, costs)} Press u to undo that.", is_warning: true }
}

fn sentence(heading: Str, counts: [Text]) -> Text {
  if counts.is_empty() { "{heading}." } else { "{heading}: {counts.join(", ")}." }
}

// Returns a phrase such as "2 pairs lost" for each count that isn't zero.
fn phrases(lost: Losses) -> List<Text> {
  var costs = List<Text>()
  if lost.pairs > 0 { costs.push("{lost.pairs.with_noun("pair", "pairs")} lost") }
  if lost.sent_off_duty > 0 { costs.push("{people(lost.sent_off_duty)} sent off duty") }
  if lost.newly_over > 0 { costs.push("{people(lost.newly_over)} newly over the limit") }
  costs
}

fn people(count: Int) -> Text { count.with_noun("person", "people") }
