// Plans for the tests to loosen.

import loosen { Plan, Step }
import random { Rng }
import ./model

// The light was first switched on at the end of a chain, but a lamp would do as well.
pub const reading = Plan {
  steps: [
    Step { name: "fetch fuel", adds: ["fuel"] },
    Step { name: "start generator", needs: ["fuel"], adds: ["power", "light"] },
    Step { name: "read", needs: ["light"], adds: ["read"] },
    Step { name: "light lamp", adds: ["warm", "light"] },
  ],
  goal: ["power", "warm", "read"],
}

// A working plan of random steps. With few facts, most have several suppliers and several threats.
pub fn random_plan(seed: u64, step_count: Size, fact_count: Size) -> Plan {
  var rng = random.new(seed)
  all = List.filled_by(fact_count, n => "f{n}")
  start = all.filter(_ => rng.below(3) == 0)
  var facts = start, steps = List<Step>()
  for index in 0..step_count {
    read = a_few(edit rng, all)
    step = Step {
      name: "s{index}",
      needs: read.filter(fact => facts.has(fact)),
      needs_absent: read.filter(fact => not facts.has(fact)),
      adds: a_few(edit rng, all) + if rng.below(2) == 0 { ["done{index}"] } else { [] },
      removes: a_few(edit rng, all),
      must_keep: rng.below(4) == 0,
    }

    facts = model.facts_after(facts, step)
    steps.push(step)
  }

  goal = facts.filter(fact => fact.starts_with("done") or rng.below(2) == 0)
  Plan { start, steps, goal, goal_absent: a_few(edit rng, all).filter(fact => not facts.has(fact)) }
}

// The same fact may be drawn twice.
fn a_few(edit rng: Rng, facts: [Text]) -> List<Text> {
  List.filled_by(rng.below(3), _ => facts[rng.below(facts.size)])
}

pub fn keeping_all(plan: Plan) -> Plan {
  Plan { ..plan, steps: plan.steps.map(step => Step { ..step, must_keep: true }) }
}

// Draws each step's duration, and leaves some unattended. Short durations make many ties.
pub fn timed(plan: Plan, seed: u64, longest: Size) -> Plan {
  var rng = random.new(seed)
  steps = plan.steps.map(step => Step {
    ..step,
    duration: 1 + rng.below(longest),
    is_unattended: rng.below(4) == 0,
  })

  Plan { ..plan, steps }
}

// Marks about this many steps in a hundred as just in time.
pub fn marked(plan: Plan, seed: u64, percent: Size) -> Plan {
  var rng = random.new(~seed)
  steps = plan.steps.map(step => Step { ..step, is_just_in_time: rng.below(100) < percent })
  Plan { ..plan, steps }
}

// The same steps in a random sequence, which may not work.
pub fn shuffled(plan: Plan, seed: u64) -> Plan {
  var rng = random.new(seed), steps = copy plan.steps
  rng.shuffle(edit steps)
  Plan { ..plan, steps }
}

// The same steps, recorded in another sequence that works.
pub fn recorded_again(plan: Plan, seed: u64) -> Plan {
  var rng = random.new(seed), sequence = model.recording(plan)
  for _ in 0..200 {
    var moved = copy sequence
    step = moved.remove(rng.below(sequence.size))
    moved.insert(rng.below(sequence.size), step)
    if model.first_failure(plan, moved) is none { sequence = moved }
  }

  Plan { ..plan, steps: sequence.map(index => plan.steps[index]) }
}

// Changes every list of facts in a plan and its steps.
pub fn map_facts(plan: Plan, change: fn([Text]) -> List<Text>) -> Plan {
  Plan {
    start: change(plan.start),
    steps: plan.steps.map(step => Step {
      ..step,
      needs: change(step.needs),
      needs_absent: change(step.needs_absent),
      adds: change(step.adds),
      removes: change(step.removes),
    }),
    goal: change(plan.goal),
    goal_absent: change(plan.goal_absent),
  }
}

// One plan that runs several in turn, each with facts of its own.
pub fn joined(parts: [Plan]) -> Plan {
  var whole = Plan { steps: [], goal: [] }
  for number, part in parts {
    tagged = map_facts(part, facts => facts.map(fact => "{number}.{fact}"))
    whole.start += tagged.start
    whole.steps += tagged.steps
    whole.goal += tagged.goal
    whole.goal_absent += tagged.goal_absent
  }

  whole
}

// One plan that runs two side by side, each with facts of its own.
pub fn interleaved(one: Plan, other: Plan, seed: u64) -> Plan {
  whole = joined([one, other])
  var rng = random.new(seed), steps = copy whole.steps[..one.steps.size]
  var places = List.filled_by(other.steps.size, _ => rng.below(one.steps.size + 1))
  places.sort()
  for at, place in places { steps.insert(place + at, whole.steps[one.steps.size + at]) }
  Plan { ..whole, steps }
}

// A working plan whose goal is its start, so that all of it is a detour. Each step changes a few
// facts and may need any others, and the last ones put things back.
pub fn random_detour(seed: u64, steps_out: Size, fact_count: Size) -> Plan {
  var rng = random.new(seed)
  all = List.filled_by(fact_count, n => "f{n}")
  start = all.filter(_ => rng.below(2) == 0)
  var facts = start, steps = List<Step>()
  loop {
    astray = all.filter(fact => facts.has(fact) != start.has(fact))
    choices = if steps.size < steps_out { all } else { astray }
    if choices.is_empty() { break }
    changed = a_few(edit rng, choices) + [choices[rng.below(choices.size)]]
    read = all.filter(_ => rng.below(2) == 0)
    step = Step {
      name: "wander",
      needs: read.filter(fact => facts.has(fact)),
      needs_absent: read.filter(fact => not facts.has(fact)),
      adds: changed.filter(fact => not facts.has(fact)),
      removes: changed.filter(fact => facts.has(fact)),
    }

    facts = model.facts_after(facts, step)
    steps.push(step)
  }

  Plan { start, steps, goal: start, goal_absent: all.filter(fact => not start.has(fact)) }
}

// A random detour with a step in the middle that has to be kept, so that part of it is needed.
pub fn partly_needed_detour(seed: u64, steps_out: Size, fact_count: Size) -> Plan {
  var plan = random_detour(seed, steps_out, fact_count)
  plan.steps[plan.steps.size / 2].must_keep = true
  plan
}

// A plan that's all one detour, whose steps make a long chain. Each spoils a fact of its own, and
// puts right the one that was spoiled `lag` steps earlier. Some also need it to have been spoiled.
pub fn long_detour(seed: u64, size: Size, lag: Size, needy_percent: Size) -> Plan {
  var rng = random.new(seed)
  all = List.filled_by(size - lag, n => "f{n}")
  start = Set.of(all.filter(_ => rng.below(2) == 0))
  steps = List.filled_by(size, n => {
    spoiled: List<Text> = if n < all.size { [all[n]] } else { [] }
    mended: List<Text> = if n >= lag { [all[n - lag]] } else { [] }
    read = if rng.below(100) < needy_percent { mended } else { [] }
    Step {
      name: "wander",
      needs: read.filter(fact => not start.has(fact)),
      needs_absent: read.filter(fact => start.has(fact)),
      adds: spoiled.filter(fact => not start.has(fact)) + mended.filter(fact => start.has(fact)),
      removes: spoiled.filter(fact => start.has(fact)) + mended.filter(fact => not start.has(fact)),
    }
  })

  goal = all.filter(fact => start.has(fact))
  Plan { start: goal, steps, goal, goal_absent: all.filter(fact => not start.has(fact)) }
}

const absent_or_present: List<List<Text>> = [[], ["f"]]

// Every list of this many steps that know just one fact.
pub fn all_step_lists(size: Int) -> List<List<Step>> {
  if size == 0 { return [[]] }
  all_step_lists(size - 1).flat_map(steps => all_steps().map(last => steps + [last]))
}

fn all_steps() -> List<Step> {
  plain = Step { name: "step" }
  var steps = List<Step>()
  for step in [plain, Step { ..plain, needs: ["f"] }, Step { ..plain, needs_absent: ["f"] }] {
    for adds in absent_or_present {
      for removes in absent_or_present {
        for must_keep in [false, true] { steps.push(Step { ..step, adds, removes, must_keep }) }
      }
    }
  }

  steps
}

// Gives such a list every start and every goal.
pub fn all_plans_of(steps: [Step]) -> List<Plan> {
  var found = List<Plan>()
  for start in absent_or_present {
    plan = Plan { start, steps, goal: [] }
    found.extend([plan, Plan { ..plan, goal: ["f"] }, Plan { ..plan, goal_absent: ["f"] }])
  }

  found
}

pub data Parcel { from: Text, to: Text, truck: Size = 0 }

// Each parcel is fetched and delivered before the next. `depots` has where each truck starts.
pub fn delivery_round(depots: [Text], parcels: [Parcel]) -> Plan {
  var plan = Plan { steps: [], goal: [] }, places = copy depots
  for truck, depot in depots { plan.start.push(truck_at(truck, depot)) }
  for index, parcel in parcels {
    Parcel { from, to, truck } = parcel
    name = "{index + 1}"
    (waiting, aboard, delivered) = ("{name} at {from}", "{name} aboard", "{name} at {to}")
    plan.start.push(waiting)
    plan.goal.push(delivered)
    if places[truck] != from { plan.steps.push(drive(truck, places[truck], from)) }
    plan.steps.push(handling("load {name}", truck_at(truck, from), waiting, aboard))
    plan.steps.push(drive(truck, from, to))
    plan.steps.push(handling("unload {name}", truck_at(truck, to), aboard, delivered))
    places[truck] = to
  }

  plan
}

pub fn random_round(seed: u64, trucks: Size, places: Size, parcels: Size) -> Plan {
  var rng = random.new(seed)
  depots = List.filled_by(trucks, _ => "{rng.below(places)}")
  drawn = List.filled_by(parcels, _ => {
    from = rng.below(places)
    to = (from + 1 + rng.below(places - 1)) % places
    Parcel { from: "{from}", to: "{to}", truck: rng.below(trucks) }
  })

  delivery_round(depots, drawn)
}

fn truck_at(truck: Size, place: Str) -> Text { "truck {truck} at {place}" }

fn drive(truck: Size, from: Str, to: Str) -> Step {
  (here, there) = (truck_at(truck, from), truck_at(truck, to))
  Step { name: "drive to {to}", needs: [here], removes: [here], adds: [there] }
}

fn handling(name: Str, truck_is_here: Str, before: Str, after: Str) -> Step {
  Step { name, needs: [truck_is_here, before], removes: [before], adds: [after] }
}
