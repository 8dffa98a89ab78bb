# loosen

A recorded procedure does its steps one after another, though many could happen in any order. This Stet package takes such a plan, removes the steps that it doesn't need, and finds the few orderings that matter. It tells you which steps can run side by side, and why the others have to wait. It can then make a timetable for a crew of workers.

## Getting started
Add the package to your project with `stet add PATH-TO-THIS-FOLDER local/loosen`.

You describe a plan with facts. A fact is any text, and it's false at first unless you list it in `start`. Each step says which facts it `needs`, which it `needs_absent`, and which it `adds` and `removes`. The goal says which facts have to be true or false at the end.

This program loosens a plan for making tea, and then makes a timetable for one worker.

```stet
import local/loosen { Plan, Step }

fn main() {
  plan = Plan {
    start: ["water"],
    steps: [
      Step { name: "boil", needs: ["water"], adds: ["hot"], duration: 4, is_unattended: true },
      Step { name: "whistle", adds: ["tune"] },
      Step { name: "fetch cup", adds: ["cup"] },
      Step { name: "pour", needs: ["hot", "cup"], adds: ["tea"], duration: 2 },
      Step { name: "empty kettle", removes: ["hot"] },
    ],
    goal: ["tea"],
    goal_absent: ["hot"],
  }

  loose = loosen.partial_order(plan)  // This fails with a Refusal if the plan doesn't work.
  Console.print(loosen.explain(plan, loose))

  timetable = loosen.timetable(plan, loose, crew: 1)  // This may fail with a TimetableRefusal.
  Console.print("\n{timetable}")
}
```
It prints:
```text
4 steps in 3 stages. Ordered pairs: 5 of 6 (the fewest for these steps, with one supplier for each requirement).

Not needed: #2 whistle

Stage 1: #1 boil, #3 fetch cup
Stage 2: #4 pour
Stage 3: #5 empty kettle

#1 boil before #4 pour
  #1 supplies "hot"
#3 fetch cup before #4 pour
  #3 supplies "cup"
#4 pour before #5 empty kettle
  #5 would undo "hot", which #4 needs

Finish: 7. Lower bound: 7. Workers used: 1 of 1.
0-4 unattended: #1 boil (slack 0)
0-1 worker 1: #3 fetch cup (slack 3)
4-6 worker 1: #4 pour (slack 0, follows #1)
6-7 worker 1: #5 empty kettle (slack 0, follows #4)
```
An ordered pair is two steps whose order is fixed, and an order is looser if it has fewer of them. A step's slack is how far it could overrun without delaying the finish. An unattended step takes no worker. demo/main.stet has a longer example, about opening a café.

The package knows only what you tell it:
- If a step matters even though the goal doesn't need it, set `must_keep: true`.
- If steps share a tool, give it a fact such as "oven free", and have each of them need it, remove it and add it back. They then clash, and a timetable keeps them apart.
- If a step is worse for being done early, mark it with `is_just_in_time: true`. With that mark, the cup above is fetched from 3 to 4.

## What's proved, and what's only tested
These are proved for every plan of up to `max_steps` steps, at any effort and for any crew. The main claims are in loosen.stet, and they're about the returned data, not its text.
- Loosening a plan and making a timetable always end, and never panic.
- A plan is refused exactly when it doesn't work. The refusal names its first failing step, or else the goal, and the first requirement of it that isn't met.
- Every sequence that follows the orderings works and reaches the goal. `kept` is one of them, and `allows` accepts exactly those sequences.
- Running the stages in turn works. Each step is in the earliest stage that the orderings allow, and doesn't wait for another step there or undo what that one needs.
- Each requirement of a kept step or the goal has exactly one supplier, and stays met from then until it's needed.
- A step is in `kept` if it has `must_keep` or is a supplier, and otherwise it's in `removed`. A shorter plan may still exist.
- Each ordering gives a true reason, none follows from the others, and `ordered_pairs` counts the pairs that they fix.
- More effort never gives more steps, nor as many steps with more ordered pairs.
- A timetable is refused exactly when one of the three reasons below applies, and for the first that does.
- Following a timetable works, whenever in its run each step takes effect. Each kept step runs once, for its duration, with one of the crew unless it's unattended. No ordering is broken, no clashing steps overlap, and nobody does two things at once.
- The finish and each slack are exact, and no timetable with these orderings and this crew finishes before the lower bound.
- Marks only make marked steps later, and exactly those that moved say so. They never change the finish, the lower bound or who does what. No marked step could run later without changing its worker, moving another step or delaying the finish.

The proofs don't limit time or memory, and they trust Stet's own libraries. Steps that overlap can still get in each other's way over anything that the facts don't show.

These are only tested, on examples and random plans:
- `is_loosest` is true only of the loosest order, and more effort sometimes gives a better answer.
- No step or run of steps can be left out of `kept`, unless one of them has `must_keep`.
- Detours go, the first copy of a repeated step stays, and recorded suppliers stand, as NOTES.md describes.
- Durations, unattended steps and marks don't affect loosening.
- A timetable has just the start times, holdups, `workers_used` and `lower_bound` that the rules below give.
- The text is right, and each stage, ordering, reason, slot and refusal takes one line.
- Large plans are handled quickly.

The tests also try the proved rules against a separate model, in case a claim is worded wrongly.

## Limits
- **The default effort can gain nothing on a repetitive plan of 300 steps.** Fifty rounds of "edit, build, test" become 101 steps in 3 stages, but a hundred rounds stay as 300 stages.
- **Effort doesn't limit the whole call.** It limits each search, and a new one starts whenever a looser order shows that more steps are needless.
- **A needless step can stay** if it's only needless once others are moved. "Bake, toast, earn, buy bread (`must_keep`)" keeps the baking, though the bought bread could be toasted.
- **Steps that clash may share a stage.** Only a timetable keeps them apart.
- **A timetable can miss the earliest finish.** Two workers could do steps of 3, 3, 2, 2 and 2 by time 6, and it gives 7. The lower bound ignores clashes, and may be out of reach even without them.
- **A larger crew can finish later,** since no worker is held back from a step that could start.
- **A marked step can stay early while another worker is idle,** since it never changes its worker. It can also pass a step that it clashes with, and so change how a fact outside the goal ends.
- **`explain` can give false reasons, or panic,** if the plan's steps were edited after loosening, or it's given another plan's result.
- **Control characters other than line breaks are printed as they are,** so a name can hide or forge text on a terminal.
- **A plan of more than `max_steps` steps panics.** That's 100 million, far more than would fit in memory.

## Speed
These times are in seconds, at the default effort and for a crew of 8. bench/main.stet measures the first three rows on your own machine.

| Plan | Steps | Loosening | Timetable |
|-|-|-|-|
| The slowest in bench/ | 20 | 0.4 | under 0.001 |
| The slowest in bench/ | 1,000 | 3 | 0.3 |
| The slowest in bench/ | 10,000 | 10 | 4 |
| A delivery round with 2,200 needless steps | 10,000 | 180 | 2 |
| Half of the steps need a fact that the rest remove | 4,000 | 5 | 1 |
| Each step lists 200,000 facts | 3 | 14 | 1 |

Time grows about in proportion to the facts listed. Time and memory grow at least with the square of the number of steps, and the fifth plan takes over 5 GB at 10,000. Loosening grows with the cube if each step only becomes needless once another has gone and the rest have been loosened again.

## The exact rules
In the data, a step is its index in `plan.steps`, and steps and workers count from 0. In text they count from 1, a line feed is shown as `\n`, and a carriage return as `\r`. NOTES.md has the finer points.

### Loosening
| In a `LoosePlan` | What it is |
|-|-|
| `kept`, `removed` | The steps to run, in one allowed sequence, and the needless ones |
| `orderings` | Each has `before`, `after` and `reasons`, which are `:supplies(link)` or `:protects(link)` |
| `stages` | Groups to run in turn, whose steps can run at once unless they clash |
| `links` | The `supplier`, `consumer` and `condition` for each requirement |
| `ordered_pairs` | How many pairs of steps have a fixed order, directly or through other steps |
| `is_loosest` | Whether the search ruled out every looser choice of suppliers and protections for the kept steps |
| `allows(sequence)` | Whether a sequence runs each kept step once and follows the orderings |

A `Refusal` is `:step_failed(step)`, with that step's `index`, `name` and `unmet` condition, or `:goal_missed(condition)`. `plan.check()` gives the same verdict without loosening anything.

A detour is a run of steps that leaves the facts as it found them, and steps on other facts may come in between. Detours are taken out first, and other needless steps are then removed greedily.

Finding the loosest order is NP-hard, so `partial_order(plan, effort: n)` limits the search and returns the best order found. Effort counts work and not time, so a call always gives the same answer. It's `default_effort` unless you give it, and 0 returns an order that has had no search.

### Timetables
A timetable takes no new search, so you can try other crews, durations and marks on one result. A `duration` is 1 by default.

Two steps clash if a fact in one's `removes` is in the other's `adds` or `needs`. They never overlap, but one may start just as the other ends.

A step's tail is its duration plus the longest tail of any step ordered after it. At time 0, and whenever steps end, the waiting steps whose orderings are met take their turns, longest tail first and then lowest number. Each starts if it clashes with no running step, and is unattended or finds a free worker. It takes the lowest-numbered one, and runs unbroken.

The marked steps are then put off one at a time, from the last slot of that timetable to the first. Each ends as near as it can to the start of the earliest step that's ordered after it, where that now stands, or else to the finish. It keeps its worker, and takes the latest gap that holds all of it, clear of that worker's other steps and of those that it clashes with. Nothing else moves. The listing, slacks and holdups go by the new times.

| In a `Timetable` | What it is |
|-|-|
| `slots` | One for each kept step, by start and then by step |
| `finish` | When the last step ends, or 0 if there are none |
| `lower_bound` | The longest tail or, if larger, the attended steps' total duration divided by the crew, rounded up |
| `workers_used`, `crew` | How many workers got a step, and how many there were |

A `Slot` has its `step`, `name`, `start` and `end`, and a `worker` unless it's unattended. Its `slack` is the most that it alone could overrun without delaying the finish. Other steps would wait as needed, keeping the orderings, each worker's sequence of steps, and the sequence of every two that clash.

A slot's `held_up_by` is `:just_in_time` if it was put off. Otherwise it names a step that ended just as this one starts. That's the lowest-numbered step of the first kind below that fits, or none if no step does.
1. `:follows(step)` is one that it's ordered after.
2. `:clashes(Clash { step, fact })` is one that it clashes with, and the first such fact in byte order.
3. `:worker_busy(step)` is one that had its worker.

A `TimetableRefusal` is the first of these that applies:
1. `:no_crew` means that the crew is below 1.
2. `:wrong_result` means that the result doesn't keep its promises for this plan, as when it's another plan's.
3. `:bad_duration(step)` means that a kept step's duration isn't from 1 to `max_duration`, which is 1,000,000,000. It has the lowest-numbered such step's `index`, `name` and `duration`.
