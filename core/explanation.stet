// A loosened plan in words.

import ./loose_plan { Consumer, LoosePlan, Ordering, Reason }
import ./plan { Plan, on_one_line }

pub fn of(plan: Plan, loose: LoosePlan) -> Text {
  var lines: List<Text> = [summary(loose)]
  if not loose.removed.is_empty() { lines.push("\nNot needed: {labels(plan, loose.removed)}") }
  if not loose.stages.is_empty() { lines.push("") }
  for at, stage in loose.stages { lines.push("Stage {at + 1}: {labels(plan, stage)}") }

  if not loose.orderings.is_empty() { lines.push("") }
  for ordering in loose.orderings {
    lines.push("{label(plan, ordering.before)} before {label(plan, ordering.after)}")
    for reason in ordering.reasons { lines.push("  {because(ordering, reason)}") }
  }

  lines.join("\n")
}

fn summary(loose: LoosePlan) -> Text {
  steps = loose.kept.size
  size = "{steps.with_noun("step", "steps")} in {loose.stages.size.with_noun("stage", "stages")}"
  verdict = if loose.is_loosest {
    "the fewest for these steps, with one supplier for each requirement"
  } else {
    "more effort may find fewer"
  }

  "{size}. Ordered pairs: {loose.ordered_pairs} of {steps * (steps - 1) / 2} ({verdict})."
}

fn because(ordering: Ordering, reason: Reason) -> Text {
  (before, after) = (number(ordering.before), number(ordering.after))
  match reason {
    :supplies(link) => "{before} supplies {link.condition}"
    :protects(link) if link.consumer == :step(ordering.before) =>
      "{after} would undo {link.condition}, which {before} needs"
    :protects(link) =>
      "{before} would undo {link.condition}, which {after} supplies to {user(link.consumer)}"
  }
}

fn user(consumer: Consumer) -> Text {
  match consumer {
    :step(index) => number(index)
    :goal => "the goal"
  }
}

fn labels(plan: Plan, steps: [Int]) -> Text { steps.map(index => label(plan, index)).join(", ") }

// Steps may share a name, so each is shown with its number.
fn label(plan: Plan, index: Int) -> Text { "{number(index)} {on_one_line(plan.steps[index].name)}" }

fn number(index: Int) -> Text { "#{index + 1}" }
