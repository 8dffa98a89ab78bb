// Times the package on plans of several shapes. The arguments are a number of steps and,
// optionally, an effort.

import loosen { LoosePlan, Plan }
import random
import ./shapes {
  all_marked, all_to_all, chain, independent, layered, one_workshop, rolling, shared_tools, tangled,
}

// The durations vary, so that few steps end together.
fn time_timetable(plan: Plan, loose: LoosePlan) -> Duration {
  var rng = random.new(1), timed = copy plan
  for edit step in timed.steps { step.duration = 1 + rng.below(loosen.max_duration) }
  began = Clock.monotonic()
  _ = loosen.timetable(timed, loose, 8).text()
  Clock.monotonic() - began
}

fn measure(shape: Str, plan: Plan, effort: Size) {
  unsearched = loosen.partial_order(plan, effort: 0).ordered_pairs
  began = Clock.monotonic()
  loose = loosen.partial_order(plan, effort)
  took = Clock.monotonic() - began
  verdict = if loose.is_loosest { ", the loosest" } else { "" }
  (plain, marked) = (time_timetable(plan, loose), time_timetable(all_marked(plan), loose))
  Console.print(
    "{shape.pad_end(13)}{in_ms(took)}, timetable{in_ms(plain)}, all marked{in_ms(marked)}  {unsearched} -> {loose.ordered_pairs} pairs{verdict}"
  )
}

fn in_ms(took: Duration) -> Text { "{took.ms()} ms".pad_start(9) }

fn main() -> u8 {
  numbers = Env.args().map(arg => Size.of(try arg.to_int()))
  (size, effort) = match numbers {
    [some(steps)] => (steps, Size(loosen.default_effort))
    [some(steps), some(given)] => (steps, given)
    else => {
      Log.line("usage: bench STEPS [EFFORT]")
      return 2
    }
  }

  measure("independent", independent(size), effort)
  measure("chain", chain(size), effort)
  measure("shared tools", shared_tools(size), effort)
  measure("rolling", rolling(size), effort)
  measure("teams of 20", tangled(size, 20), effort)
  measure("one tangle", tangled(size, size), effort)
  measure("one workshop", one_workshop(size), effort)
  measure("layered", layered(size), effort)

  // This plan's own size is the square of its steps.
  if size <= 1_000 { measure("all to all", all_to_all(size), effort) }
  0
}
