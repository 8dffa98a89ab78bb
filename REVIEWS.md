# Reviews
The bugs in the first two reviews have been fixed. The owner settled their questions: that behavior stays as it is.

## 2027-01-08, of d2ebb86
Four bugs. None gives an unsafe order or a wrong timetable.

**Tried,** through a built caller:
- 60,000 random plans of up to 14 steps, with many ties and marks, against a separate model of the timetable's rules. Every line of text agreed. On 13,218 of them, `is_loosest` agreed with brute force.
- 260,000 more small plans, for kept detours or later copies.
- Rollouts, deliveries, locks and a dozen other shapes, at up to 10,000 steps.
- Empty plans, control characters in names and facts, the extreme crews and durations, and the largest effort.

Below, nothing is true at first unless a case says so.

### Bugs, worst first
**1. A detour is kept, and the step that did the work is removed.** The goal is "db up" and "web up".

| Step | Needs | Adds | Removes |
|-|-|-|-|
| launch | | "db up", "web up" | |
| stop db | | "db stopped" | "db up" |
| stop web | | "web stopped" | "web up" |
| resume | "db stopped", "web stopped" | "db up", "web up" | "db stopped", "web stopped" |

- Right: `kept` is `[0]`. The last three steps leave the facts as they found them, and none has `must_keep`, so NOTES.md says that they're removed.
- Got: `kept` is `[1, 2, 3]`, with `Not needed: #1 launch`, at effort 0, the default and 100 times that. With 50 services it keeps 51 steps where 1 will do.

**2. A long chain of needless steps takes minutes to remove.** There are 3,000 servers, and so 9,000 steps. Each "server N up" is true at first. The goal is all of those and each "done N". For each N from 0 in turn:
- "roll N" adds "logged in" and "server N-1 up" (unless N is 0), and removes "server N up" (unless N is the last).
- "prepare N" adds "logged in" and "ready N".
- "job N" needs those two, adds "done N" and removes "logged in".

Call `partial_order` with `effort: 0`.
- Right: the rolls go in seconds, as README.md says of long chains. If they don't add "logged in", they go in 2 s. This isn't the cubic case that README.md allows, since they can all be left out of the recorded sequence with no loosening.
- Got: 6,000 steps kept, after 11 minutes on a busy machine. It took 3 s at 1,500 steps, and 21 s at 3,000.

**3. A step that adds very many facts makes loosening and each timetable take minutes.** "unpack" adds 200,000 facts, "file 000000" and so on. "compile" needs them all, and adds "bin". "clean" removes them all. The goal is "bin", with every file absent.
- Right: seconds, as for bench/'s plan of 300,000 links. A timetable is meant to be cheap enough to try other crews and durations.
- Got: 157 s to loosen these three steps at effort 0, and 149 s for one timetable.
- Likewise, take 10,000 jobs that each need 20 parts of their own and add a goal fact. Their timetable takes 1.4 s if the parts are in `start`, and 44 s if one "deliver" step adds them.

**4. A later copy of a step is kept if it lists its facts in another order.** This one is small. "buy" adds "bread" and "milk", "eat" removes "bread", and a second "buy" adds "milk" and "bread". The goal is "bread".
- Right: `kept` is `[0]`, since NOTES.md says that the first copy that will do is kept. That's the answer if both list "bread" first.
- Got: `[2]`.

### For the owner to decide
These follow the written rules, but could hurt a user.
- **A marked step can stay early, with no word of it, while a worker is idle.** "serving" is true at first. "build" takes 30, is unattended and adds "staged". "drain", "install" and "restore" are as in the just-in-time ticket's case 3: the marked "drain" takes 2, and "install" waits for it and for "build". Add "fetch logs" (2, unattended), and "write report" (28), which needs the logs and adds a goal fact. With a crew of 2, worker 1 gets the report from 2 to 30, so the line is `0-2 worker 1: #2 drain (slack 0)`. The host is out for 28 minutes for nothing, and worker 2 is never used. Should a marked step be able to change its worker, or say that it's stuck?
- **A mark can change how things are left.** "on" (3) adds "light", "off" (2) removes it, and "wait" (10) is unattended. Each adds a goal fact of its own, and the crew is 1. The light ends off, as recorded. With "on" marked, that step moves to 7-10, past "off", and the light ends on. Should a marked step pass one that it clashes with?
- **Steps that each need the oven to themselves share a stage.** Two bakes that need, remove and add back "oven free" are both in stage 1, and `explain` gives no warning. Only a timetable keeps them apart. Should stages show clashes?
- **The default effort can gain nothing at 1,000 steps.** "up" is true at first. Repeat "stop" (needs and removes "up"), "patch N" (needs "up" absent, adds "patched N"), "start" (needs "up" absent, adds it) and "check N" (needs "up" and "patched N", adds "ok N"). The goal is "up" and each "ok N". 200 steps become 102 in 4 stages, but 1,000 stay as 1,000 stages, though 502 steps would do. README.md only warns of this at 10,000.
- **Effort doesn't limit the whole call.** A 10,000-step delivery round with 250 trucks and 5 places took 327 s at the default on a busy machine, and 2 s at effort 0. It did lose 2,254 more steps. README.md's worst figure is 150 s.

## 2027-01-08, a second review, of c3c8c7a
Two more bugs. Neither gives an unsafe order or a wrong timetable. The code hasn't changed since the review above, so its four bugs still stand.

**Tried,** from another project that took the package by `stet add`:
- `is_loosest` against a separate exact search, on 5,950 plans of 7 to 13 steps, and against other recordings of 562 plans of 14 to 30. It was never wrong.
- 108,000 random plans of up to 30 steps, with repeated steps and absent facts. No step or run could be left out of `kept`. Listing facts twice changed no text, on the quarter of them that tried it.
- Many steps that need one fact and many that remove it, nested detours, retries, a procedure recorded 100 times, and the towers of Hanoi, at up to 10,000 steps.
- A JavaScript build, whose text matched the native one's on 1,500 plans and timetables. `stet prove deps` also passes in the importing project.

Below, nothing is true at first unless a case says so.

### Bugs, worst first
**1. When many steps need a fact that many others remove, each timetable takes minutes.** "old schema" is true at first. For each N below 5,000, "back up N" needs it and adds "saved N". Then, for each N, "migrate N" removes it and adds "new N". The goal is every "saved N" and "new N". Loosen that, and ask for a timetable for a crew of 8.
- Right: seconds. README.md says that a timetable's time grows with the square of the plan's size, and gives 2 s at 10,000 steps. The result is large, with 25 million orderings, but that's only the square. No step is needless, so this isn't the cubic case that README.md allows for loosening, and no step lists more than two facts, unlike in the first review's bug 3.
- Got: time that grows with the cube, as below. The last two rows were timed on a busy machine, and the last took 5.5 GB.

| Steps | Loosening at effort 0 | One timetable | One call of `allows` |
|-|-|-|-|
| 2,000 | 1.5 s | 1.3 s | 0.2 s |
| 4,000 | 13 s | 11 s | 2 s |
| 6,000 | 38 s | 32 s | 5 s |
| 10,000 | 195 s | 176 s | 30 s |

The search overruns on this plan too. `default_effort` should be "a second or two for each search". At 4,000 steps its one search adds 46 s, and finds nothing.

**2. Removing a step that supplies nothing changes a recorded supplier.** This one is small. The goal is "cake", "milk" and "toast".

| Step | Needs | Adds | Removes |
|-|-|-|-|
| bake | | "bread", "cake" | |
| eat | | | "bread" |
| shop | | "bread", "milk" | |
| toast | "bread" | "toast" | |

- Right: `#3 shop before #4 toast`. As recorded, only the shop's bread can have been toasted. NOTES.md says that recorded suppliers stand unless the search finds a strictly looser order or a supplier is removed, and neither happens.
- Got: `#1 bake before #4 toast`, with `#1 supplies "bread"`, at effort 0 and the default. There's one ordered pair either way.
- It can also tighten the order. Put "order flour" first, adding "flour", which "bake" needs. Effort 0 then gives 3 pairs in 3 stages, where the recorded suppliers give 2 in 2. The default effort gets back to those.

### For the owner to decide
These follow the written rules, but could hurt a user.
- **A second worker can make the finish half as late again.** "oven" is true at first. "mix" (1) adds "dough". "bake" (30) needs that and adds "bread". "cool" (30, unattended) needs the bread and adds a goal fact, and "roast" (30) adds another. "bake" and "roast" both need, remove and add back "oven". A crew of 1 finishes at 61, and a crew of 2 at 90, since the spare worker takes the oven for the roast at time 0. README.md invites trying other crews, and only warns that the earliest finish can be missed. Should it say that a larger crew can be slower, or should a timetable leave workers idle when that's sooner?
- **`explain` gives false reasons for a plan that's been edited.** Loosen "boil" (adds "hot") and "pour" (needs it, and adds the goal). Insert "whistle" at the front of the plan, and explain the old result. It prints `#1 whistle before #2 boil` and `#1 supplies "hot"`, with no warning. If "pour" is deleted instead, it panics. README.md mentions this in its last lines, but also shows editing a plan and reusing its result. `timetable` refuses the first case as `:wrong_result`. Should `explain` refuse too?
- **A name can hide or forge text on a terminal.** Only line feeds and carriage returns are escaped. The name "wipe", ESC `[2K`, ESC `[G`, "check" is printed as it is, and those codes erase the line so far, leaving "check". U+2028, which some viewers show as a new line, also passes through. This matters if people review plans that others recorded. Should all control characters be escaped?
- **The default effort can gain nothing at just 300 steps.** The review above saw this at 1,000. Repeat "edit N" (adds "edited N", removes "built"), "build" (adds "built") and "test N" (needs both, adds a goal fact). 150 steps become 101 in 3 stages, but 300 stay as 300 stages. 16 times the effort gets 201 steps in 3 stages, after 83 s on a busy machine.
