# loosen

A recorded procedure does its steps one after another, though many could happen in any order. This Stet package takes such a plan, removes the needless steps, and searches for the few orderings that matter. It returns a partial order, parallel stages, and the reason for each ordering. It can then make a timetable for a crew.

## Using it
Add it to your project with `stet add PATH-TO-THIS-FOLDER local/loosen`.

```stet
import local/loosen { Plan, Step }

fn main() {
  plan = Plan {
    start: ["water"],
    steps: [
      Step { name: "boil", needs: ["water"], adds: ["hot water"] },
      Step { name: "whistle", adds: ["tune"] },
      Step { name: "fetch cup", adds: ["cup"] },
      Step { name: "pour", needs: ["hot water", "cup"], adds: ["tea"] },
      Step { name: "empty kettle", removes: ["hot water"] },
    ],
    goal: ["tea"],
    goal_absent: ["hot water"],
  }

  loose = loosen.partial_order(plan)  // This fails with a Refusal if the plan doesn't work.
  Console.print(loosen.explain(plan, loose))
}
```
```text
4 steps in 3 stages. Ordered pairs: 5 of 6 (the fewest for these steps, with one supplier for each requirement).

Not needed: #2 whistle

Stage 1: #1 boil, #3 fetch cup
Stage 2: #4 pour
Stage 3: #5 empty kettle

#1 boil before #4 pour
  #1 supplies "hot water"
#3 fetch cup before #4 pour
  #3 supplies "cup"
#4 pour before #5 empty kettle
  #5 would undo "hot water", which #4 needs
```
demo/main.stet does the same for the twenty steps of opening a café.

A fact is any text, and is false at first unless it's in `start`. A step has `needs`, `needs_absent`, `adds` and `removes`. The package knows only what those say, so give a shared tool a fact of its own, and set `must_keep: true` on a step that matters even though the goal doesn't need it.

In the result, a step is its index in `plan.steps`, from 0. Text for people counts from 1. It shows a line feed in a name or a fact as `\n`, a carriage return as `\r`, and every other character as it is. The returned data has them exactly as given.

| In a `LoosePlan` | What it is |
|-|-|
| `kept`, `removed` | The steps to run, in one allowed sequence, and the needless ones |
| `orderings` | The partial order, as `before`, `after` and `reasons`. None follows from the others. A reason is `:supplies(link)` or `:protects(link)` |
| `stages` | Groups to run in turn, whose steps can run at once unless they clash (see below) |
| `links` | The `supplier`, `consumer` and `condition` for each requirement |
| `ordered_pairs` | How many pairs of steps have a fixed order, which is what the search minimizes |
| `is_loosest` | Whether the search ruled out every looser choice of suppliers and protections for the kept steps |
| `allows(sequence)` | Whether a sequence of your own follows the order |

A `Refusal` is `:step_failed(step)`, with that step's `index`, `name` and `unmet` condition, or `:goal_missed(condition)`. `plan.check()` gives the same verdict without loosening anything.

## A timetable for a crew
A step may have a `duration`, from 1 to `max_duration` (1,000,000,000), which is 1 by default. With `is_unattended: true` it takes no worker. Neither affects loosening, and a timetable takes no new search, so you can try other crews and durations on one result.

```stet
var timed = copy plan
timed.steps[0].duration = 4
timed.steps[0].is_unattended = true
timed.steps[3].duration = 2

crew = 1
timetable = loosen.timetable(timed, loose, crew)  // This may fail with a TimetableRefusal.
Console.print(timetable.text())
```
```text
Finish: 7. Lower bound: 7. Workers used: 1 of 1.
0-4 unattended: #1 boil (slack 0)
0-1 worker 1: #3 fetch cup (slack 3)
4-6 worker 1: #4 pour (slack 0, follows #1)
6-7 worker 1: #5 empty kettle (slack 0, follows #4)
```

**Clashes.** Two steps clash if a fact in one's `removes` is in the other's `adds` or `needs`. They never overlap, even if they're in one stage, but one may start just as the other ends. So a step that needs, removes and adds back "oven free" has the oven to itself.

**Starting.** A step's tail is its duration plus the longest tail of any step ordered after it. At time 0, and whenever steps end, the unstarted steps whose orderings are met take their turns, longest tail first and then lowest number. Each starts if it clashes with no running step, and is unattended or finds a free worker. It takes the lowest-numbered one, and runs unbroken.

**This rule can miss the earliest finish.** Two workers could do steps of 3, 3, 2, 2 and 2 by time 6, and it gives 7. If the finish equals the lower bound, nothing that keeps these orderings does better. The bound ignores clashes, and may be out of reach even without them.

**Just in time.** Set `is_just_in_time: true` on a step that's worse for being done early. Once the timetable is made, the marked steps are put off one at a time, from the last slot to the first. Each ends as near as it can to the start of the earliest step that's ordered after it, where that now stands, or else to the finish. It keeps its duration and its worker, and takes the latest gap that's clear of that worker's other steps and of those that it clashes with. Nothing else moves, and the finish stays the same. The listing, slacks and holdups go by the new times, so other steps may lose slack. With "fetch cup" marked, its line above becomes:
```text
3-4 worker 1: #3 fetch cup (slack 0, just in time)
```

| In a `Timetable` | What it is |
|-|-|
| `slots` | One for each kept step, by start and then by step |
| `finish` | When the last step ends, or 0 if there are none |
| `lower_bound` | The longest tail or, if larger, the attended steps' total duration divided by the crew, rounded up |
| `workers_used`, `crew` | How many workers got a step, and how many there were |

| In a `Slot` | What it is |
|-|-|
| `step`, `name`, `start`, `end` | The step's index and name, and when it runs |
| `worker` | Counted from 0, or none if it's unattended |
| `slack` | The most that it alone could overrun without delaying the finish. Other steps would wait as needed, keeping the orderings, each worker's sequence of steps, and the sequence of every two that clash |
| `held_up_by` | `:just_in_time` if it was put off. Otherwise a step that ended just as it starts: `:follows(step)` for one that it's ordered after, or else `:clashes(Clash { step, fact })`, or else `:worker_busy(step)`. It's the lowest-numbered such step, and the first such fact in byte order. It's none if no step fits: this one starts at 0, or what held it up was put off |

A `TimetableRefusal` is the first of these that applies:
1. `:no_crew`: the crew is below 1.
2. `:wrong_result`: the result doesn't keep its promises for this plan, as when it's another plan's.
3. `:bad_duration(step)`: a kept step's duration is out of range. It has the lowest-numbered such step's `index`, `name` and `duration`.

A timetable's time and memory grow with the square of the plan's size. The plans in bench/ took up to 2 s at 10,000 steps, and up to 20 or 40 s at 30,000, depending on the machine. With every step marked, they took up to 3 s and 65 s.

## Effort and size
Finding the loosest order is NP-hard, so `partial_order(plan, effort: n)` limits the search, and returns the best order found. Effort counts work and not time, so results repeat. `default_effort` is a second or two for each search, and 0 returns an order that has had no search. A looser order can show that more steps are needless, and then the search starts again with the full effort. That has taken about 2 s in all at 200 steps, 10 s at 2,000, and 150 s for 10,000 of which 2,000 were needless.

More effort never gives a worse answer, which is one with more steps, or as many and more ordered pairs. A plan's search always takes the same path, and effort only says how far to go. It stops at the last checkpoint that the effort covers, and those are `default_effort` halved or doubled any number of times. A larger plan's first checkpoint comes later: about 30,000 at 100 steps, 31 million at 1,000, and `default_effort` from about 3,200. Any less effort is the same as 0.

A detour is a run of steps that leaves the facts as it found them. Those are taken out first, and one only stays if it has a `must_keep` step or is a shorter way to do a job. That choice is the same at every effort, and may take a short search of its own. Other steps are removed greedily, so a shorter plan may exist. A step that's only needless once others are moved may stay: "bake, toast, earn, buy bread (`must_keep`)" keeps the baking, though the bought bread could be toasted.

Plans of twenty steps took from under a millisecond to 2 s. About half of the dense random ones ran out of effort, and so had `is_loosest: false`. The slowest plan in bench/ takes 1 to 3 s at 1,000 steps, depending on the machine, and 6 to 9 s at 10,000. There the benchmark takes about 75 MB, or 210 MB with its plan of 300,000 links. At that size, the default effort gains little over 0 on those plans, but it left two fifths fewer pairs on the one with 2,000 needless steps.

The work outside the search grows at least with the square of the plan's size, and effort doesn't limit it. It grows with the cube if each step only becomes needless once another has gone and the rest have been loosened again.

Time grows about in proportion to the facts listed. With 200,000 in one step, loosening at effort 0 and a timetable each took about a second. If half of the steps need a fact that the other half remove, the result itself grows with the square. At 4,000 steps that took 1.5 s, the default search added 1 s, and a timetable took 0.4 s. At 10,000 it has 25 million orderings, and took 14 s and several GB, with 3 s for a timetable.

## What's proved
These hold at any effort, for every plan of up to `max_steps` steps. That's 100 million, far more than would fit in memory, and a longer plan panics. The first claims are on `partial_order`, in terms that core/plan.stet and core/promises.stet define.
- **An answer.** Every call ends, and none panics. A plan is refused exactly when it doesn't work. The refusal names its first failing step, or else the goal, and the first requirement of it that isn't met.
- **Sequences.** Every sequence that follows the returned order is valid and reaches the goal, and `kept` is one such sequence. `allows` is true of exactly those that run each kept step once and follow every ordering.
- **Stages.** They hold each kept step once, as early as the orderings let it run. Running the stages in turn works, with each one's steps in any order. No step waits for another in its stage, or undoes what that one needs. Removing a fact and adding it back doesn't count as undoing it, so two steps that each need the oven to themselves may share a stage.
- **Steps.** Each is listed once, in `kept` or in `removed`. A step is kept exactly when it has `must_keep` or supplies a link. That doesn't mean that the goal can't be reached without it.
- **Links.** Each requirement of a kept step or the goal has exactly one link, and there are no other links. In every sequence that follows the order, a link's condition is true from its supplier to its consumer.
- **Orderings.** Each has a reason, and each reason cites one of those links, which the ordering really supplies or protects. No ordering follows from the others, and `ordered_pairs` is the number of pairs that they fix.
- **Effort.** For one plan, more effort never gives more steps, nor as many steps with more ordered pairs (`more_effort_is_never_worse`). That it ever gives a better answer is only tested.

The search itself is proved to keep these promises. On every call, a separate check also tests the result's steps, stages, links and orderings. It's proved to pass exactly the results that keep the promises about those.

These claims are on `timetable`, for any result and crew, in terms that core/crew/rules.stet defines. They're about its data, and not its text.
- **A timetable or a refusal.** Every call ends, and none panics. It's refused exactly when one of the three reasons applies, and for the first that does.
- **Following it.** Each kept step runs once, for its duration, with one of the crew unless it's unattended. No ordering is broken, no clashing steps overlap, and nobody does two things at once. No step undoes a need of another that's running. Each step has what it needs and the goal is reached, whether a step takes effect at its start, at its end or in between. The slots are listed in order, and `finish` is the last end.
- **Slack.** If one step overruns by its slack, the others can wait as needed and still finish on time. If it overruns by more, they can't, as long as each worker's steps, and any two that clash, keep their sequence.
- **The lower bound.** No timetable that keeps these orderings with this crew finishes before it.
- **Marks.** Marking steps as just in time never changes the finish, the lower bound, who does which step, or when an unmarked step runs, and never makes a step start earlier. A slot has `:just_in_time` exactly when its step was put off (`marks_only_put_steps_off`). No marked step could run later without changing its worker, moving another step or delaying the finish. So it may stay early if its own worker is busy, even though another is free.

**Where the proofs stop.** They don't limit time or memory, and they take Stet's own libraries to work as those say. They treat a step's effects as happening at one instant, and steps that overlap can still get in each other's way over anything that the facts don't show.

**Only tested,** on examples or random plans:
- `is_loosest` is only true of the loosest order. That's compared with brute force up to 6 steps, and with searches from other recordings of the same steps up to 12.
- No step or run of steps can be left out of `kept`, unless one of them has `must_keep`.
- A detour is removed, even with unrelated steps among it, unless it has a `must_keep` step or saves steps. The first copy of a repeated step is kept. NOTES.md says how those are judged.
- A search that's stopped and carried on ends as loose as one that isn't.
- If the steps that last changed each needed fact in the recording are all kept, they're still the suppliers, unless the order has strictly fewer pairs than they'd give. Searching brings back no removed step.
- Long chains of needless steps, steps with very many facts, and plans with millions of orderings are handled quickly.
- Durations, unattended steps and marks don't affect loosening, its refusals or `explain`.
- A timetable follows the starting rule, puts off marked steps from the last slot to the first, and has the holdups, `workers_used` and exact `lower_bound` described above. Those are compared with a slow model that follows the rules word for word.
- The text of `explain`, a timetable, a refusal and a condition, and that each stage, ordering, reason, slot and refusal takes one line. Given one plan and another's result, `explain` may panic or name the wrong steps.

The tests also check the proved rules against a separate model, in case a claim is worded wrongly. They try every plan of up to 3 steps on one fact, and random ones of up to 200 steps, with searches that are cut short.
