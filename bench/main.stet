// Times the package on plans of several shapes. The arguments are a number of steps and,
// optionally, an effort.

import loosen { LoosePlan, Plan, Step }
import random

// Nothing needs ordering.
fn independent(size: Size) -> Plan {
  steps = List.filled_by(size, n => Step { name: "job {n}", adds: ["done {n}"] })
  Plan { steps, goal: all_done(size) }
}

// Each step needs the one before.
fn chain(size: Size) -> Plan {
  steps =
    List.filled_by(size, n => Step { name: "job {n}", needs: ["at {n}"], adds: ["at {n + 1}"] })
  Plan { start: ["at 0"], steps, goal: ["at {size}"] }
}

// Each step of the second half needs all of the first, which takes the most orderings that there
// can be.
fn all_to_all(size: Size) -> Plan {
  parts = List.filled_by(size / 2, n => "part {n}")
  makers = parts.map(part => Step { name: "make {part}", adds: [part] })
  jobs = List.filled_by(size / 2, n => Step { name: "job {n}", needs: parts, adds: ["done {n}"] })
  Plan { steps: makers + jobs, goal: all_done(size / 2) }
}

// Jobs take turns with a few tools, so there are very many orders that are equally loose.
fn shared_tools(size: Size) -> Plan {
  tools: List<Text> = ["saw", "drill", "lathe"]
  var steps = List<Step>()
  for n in 0..size / 2 {
    tool = tools[n % tools.size]
    steps.push(Step { name: "begin {n}", needs: [tool], adds: ["busy {n}"], removes: [tool] })
    steps.push(Step { name: "finish {n}", needs: ["busy {n}"], adds: [tool, "done {n}"] })
  }

  Plan { start: tools, steps, goal: all_done(size / 2) }
}

// Each step stops one server and starts the one before it again, so that none of them is needed.
fn rolling(size: Size) -> Plan {
  running = List.filled_by(size, n => "server {n} up")
  steps = List.filled_by(size, n => Step {
    name: "roll {n}",
    adds: if n > 0 { [running[n - 1]] } else { [] },
    removes: if n < size - 1 { [running[n]] } else { [] },
  })

  Plan { start: running, steps, goal: running }
}

// Each step needs, adds and removes random facts, which it shares with the others in its team.
fn tangled(size: Size, team_size: Size) -> Plan {
  var rng = random.new(1), facts = Set<Text>(), steps = List<Step>()
  for n in 0..size {
    drawn = List.filled_by(6, _ => "fact {n / team_size}.{rng.below(team_size / 2 + 1)}")
    needs = drawn[..3].filter(fact => facts.has(fact))
    steps.push(Step {
      name: "job {n}",
      needs,
      adds: drawn[3..5] + ["done {n}"],
      removes: drawn[5..],
    })

    facts.swap_remove(drawn[5])
    facts.extend(drawn[3..5])
  }

  Plan { steps, goal: all_done(size) }
}

// No job is ordered, but each has the whole workshop to itself, so every two clash.
fn one_workshop(size: Size) -> Plan {
  tools = List.filled_by(5, n => "tool {n} free")
  steps = List.filled_by(size, n => Step {
    name: "job {n}",
    needs: tools,
    adds: tools + ["done {n}"],
    removes: tools,
  })

  Plan { start: tools, steps, goal: all_done(size) }
}

// Each step needs the twenty of the layer before, and uses up ten parts of its own.
fn layered(size: Size) -> Plan {
  done = all_done(size)
  parts = List.filled_by(10 * size, n => "part {n}")
  steps = List.filled_by(size, n => {
    (layer, own) = (n / 20 * 20, parts[10 * n..10 * (n + 1)])
    Step {
      name: "job {n}",
      needs: done[max(layer - 20, 0)..layer] + own,
      adds: [done[n]],
      removes: own,
    }
  })

  Plan { start: parts, steps, goal: done }
}

fn all_done(jobs: Size) -> List<Text> { List.filled_by(jobs, n => "done {n}") }

fn all_marked(plan: Plan) -> Plan {
  Plan { ..plan, steps: plan.steps.map(step => Step { ..step, is_just_in_time: true }) }
}

// The durations vary, so that few steps end together.
fn time_timetable(plan: Plan, loose: LoosePlan) -> Duration {
  var rng = random.new(1), timed = copy plan
  for edit step in timed.steps { step.duration = 1 + rng.below(loosen.max_duration) }
  began = Clock.monotonic()
  _ = loosen.timetable(timed, loose, 8).text()
  Clock.monotonic() - began
}

fn measure(shape: Str, plan: Plan, effort: Size) {
  unsearched = loosen.partial_order(plan, effort: 0).ordered_pairs
  began = Clock.monotonic()
  loose = loosen.partial_order(plan, effort)
  took = Clock.monotonic() - began
  verdict = if loose.is_loosest { ", the loosest" } else { "" }
  (plain, marked) = (time_timetable(plan, loose), time_timetable(all_marked(plan), loose))
  Console.print(
    "{shape.pad_end(13)}{in_ms(took)}, timetable{in_ms(plain)}, all marked{in_ms(marked)}  {unsearched} -> {loose.ordered_pairs} pairs{verdict}"
  )
}

fn in_ms(took: Duration) -> Text { "{took.ms()} ms".pad_start(9) }

fn main() -> u8 {
  numbers = Env.args().map(arg => Size.of(try arg.to_int()))
  (size, effort) = match numbers {
    [some(steps)] => (steps, Size(loosen.default_effort))
    [some(steps), some(given)] => (steps, given)
    else => {
      Log.line("usage: bench STEPS [EFFORT]")
      return 2
    }
  }

  measure("independent", independent(size), effort)
  measure("chain", chain(size), effort)
  measure("shared tools", shared_tools(size), effort)
  measure("rolling", rolling(size), effort)
  measure("teams of 20", tangled(size, 20), effort)
  measure("one tangle", tangled(size, size), effort)
  measure("one workshop", one_workshop(size), effort)
  measure("layered", layered(size), effort)

  // This plan's own size is the square of its steps.
  if size <= 1_000 { measure("all to all", all_to_all(size), effort) }
  0
}
