// A few steps for the examples of what's removed.

import loosen { Plan, Step, partial_order }

// The steps that go from a plan in which just "in hand" is true at first.
pub fn removed(steps: List<Step>, goal: Str) -> List<Int> {
  partial_order(Plan { start: ["in hand"], steps, goal: [goal] }).removed
}

pub const buy = Step { name: "buy bread", adds: ["bread"] }
pub const knead = Step { name: "knead", adds: ["dough"] }
pub const bake = Step { name: "bake", needs: ["dough"], adds: ["bread"] }
