// Plans of several shapes and any size, for the benchmark and the tests of speed.

import loosen { Plan, Step }
import random

// Nothing needs ordering.
pub fn independent(size: Size) -> Plan {
  steps = List.filled_by(size, n => Step { name: "job {n}", adds: ["done {n}"] })
  Plan { steps, goal: all_done(size) }
}

// Each step needs the one before.
pub fn chain(size: Size) -> Plan {
  steps =
    List.filled_by(size, n => Step { name: "job {n}", needs: ["at {n}"], adds: ["at {n + 1}"] })
  Plan { start: ["at 0"], steps, goal: ["at {size}"] }
}

// Each step of the second half needs all of the first, which takes the most orderings that there
// can be.
pub fn all_to_all(size: Size) -> Plan {
  parts = List.filled_by(size / 2, n => "part {n}")
  makers = parts.map(part => Step { name: "make {part}", adds: [part] })
  jobs = List.filled_by(size / 2, n => Step { name: "job {n}", needs: parts, adds: ["done {n}"] })
  Plan { steps: makers + jobs, goal: all_done(size / 2) }
}

// Jobs take turns with a few tools, so there are very many orders that are equally loose.
pub fn shared_tools(size: Size) -> Plan {
  tools: List<Text> = ["saw", "drill", "lathe"]
  var steps = List<Step>()
  for n in 0..size / 2 {
    tool = tools[n % tools.size]
    steps.push(Step { name: "begin {n}", needs: [tool], adds: ["busy {n}"], removes: [tool] })
    steps.push(Step { name: "finish {n}", needs: ["busy {n}"], adds: [tool, "done {n}"] })
  }

  Plan { start: tools, steps, goal: all_done(size / 2) }
}

// Each step stops one server and starts the one before it again, so that none of them is needed.
pub fn rolling(size: Size) -> Plan {
  running = List.filled_by(size, n => "server {n} up")
  steps = List.filled_by(size, n => Step {
    name: "roll {n}",
    adds: if n > 0 { [running[n - 1]] } else { [] },
    removes: if n < size - 1 { [running[n]] } else { [] },
  })

  Plan { start: running, steps, goal: running }
}

// Each step needs, adds and removes random facts, which it shares with the others in its team.
pub fn tangled(size: Size, team_size: Size) -> Plan {
  var rng = random.new(1), facts = Set<Text>(), steps = List<Step>()
  for n in 0..size {
    drawn = List.filled_by(6, _ => "fact {n / team_size}.{rng.below(team_size / 2 + 1)}")
    needs = drawn[..3].filter(fact => facts.has(fact))
    steps.push(Step {
      name: "job {n}",
      needs,
      adds: drawn[3..5] + ["done {n}"],
      removes: drawn[5..],
    })

    facts.swap_remove(drawn[5])
    facts.extend(drawn[3..5])
  }

  Plan { steps, goal: all_done(size) }
}

// No job is ordered, but each has the whole workshop to itself, so every two clash.
pub fn one_workshop(size: Size) -> Plan {
  tools = List.filled_by(5, n => "tool {n} free")
  steps = List.filled_by(size, n => Step {
    name: "job {n}",
    needs: tools,
    adds: tools + ["done {n}"],
    removes: tools,
  })

  Plan { start: tools, steps, goal: all_done(size) }
}

// Each step needs the twenty of the layer before, and uses up ten parts of its own.
pub fn layered(size: Size) -> Plan {
  done = all_done(size)
  parts = List.filled_by(10 * size, n => "part {n}")
  steps = List.filled_by(size, n => {
    (layer, own) = (n / 20 * 20, parts[10 * n..10 * (n + 1)])
    Step {
      name: "job {n}",
      needs: done[max(layer - 20, 0)..layer] + own,
      adds: [done[n]],
      removes: own,
    }
  })

  Plan { start: parts, steps, goal: done }
}

fn all_done(jobs: Size) -> List<Text> { List.filled_by(jobs, n => "done {n}") }

pub fn all_marked(plan: Plan) -> Plan {
  Plan { ..plan, steps: plan.steps.map(step => Step { ..step, is_just_in_time: true }) }
}
