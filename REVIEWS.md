# Reviews

## 2027-01-08, of d2ebb86
Four bugs. None gives an unsafe order or a wrong timetable.

**Tried,** through a built caller:
- 60,000 random plans of up to 14 steps, with many ties and marks, against a separate model of the timetable's rules. Every line of text agreed. On 13,218 of them, `is_loosest` agreed with brute force.
- 260,000 more small plans, for kept detours or later copies.
- Rollouts, deliveries, locks and a dozen other shapes, at up to 10,000 steps.
- Empty plans, control characters in names and facts, the extreme crews and durations, and the largest effort.

Below, nothing is true at first unless a case says so.

### Bugs, worst first
**1. A detour is kept, and the step that did the work is removed.** The goal is "db up" and "web up".

| Step | Needs | Adds | Removes |
|-|-|-|-|
| launch | | "db up", "web up" | |
| stop db | | "db stopped" | "db up" |
| stop web | | "web stopped" | "web up" |
| resume | "db stopped", "web stopped" | "db up", "web up" | "db stopped", "web stopped" |

- Right: `kept` is `[0]`. The last three steps leave the facts as they found them, and none has `must_keep`, so NOTES.md says that they're removed.
- Got: `kept` is `[1, 2, 3]`, with `Not needed: #1 launch`, at effort 0, the default and 100 times that. With 50 services it keeps 51 steps where 1 will do.

**2. A long chain of needless steps takes minutes to remove.** There are 3,000 servers, and so 9,000 steps. Each "server N up" is true at first. The goal is all of those and each "done N". For each N from 0 in turn:
- "roll N" adds "logged in" and "server N-1 up" (unless N is 0), and removes "server N up" (unless N is the last).
- "prepare N" adds "logged in" and "ready N".
- "job N" needs those two, adds "done N" and removes "logged in".

Call `partial_order` with `effort: 0`.
- Right: the rolls go in seconds, as README.md says of long chains. If they don't add "logged in", they go in 2 s. This isn't the cubic case that README.md allows, since they can all be left out of the recorded sequence with no loosening.
- Got: 6,000 steps kept, after 11 minutes on a busy machine. It took 3 s at 1,500 steps, and 21 s at 3,000.

**3. A step that adds very many facts makes loosening and each timetable take minutes.** "unpack" adds 200,000 facts, "file 000000" and so on. "compile" needs them all, and adds "bin". "clean" removes them all. The goal is "bin", with every file absent.
- Right: seconds, as for bench/'s plan of 300,000 links. A timetable is meant to be cheap enough to try other crews and durations.
- Got: 157 s to loosen these three steps at effort 0, and 149 s for one timetable.
- Likewise, take 10,000 jobs that each need 20 parts of their own and add a goal fact. Their timetable takes 1.4 s if the parts are in `start`, and 44 s if one "deliver" step adds them.

**4. A later copy of a step is kept if it lists its facts in another order.** This one is small. "buy" adds "bread" and "milk", "eat" removes "bread", and a second "buy" adds "milk" and "bread". The goal is "bread".
- Right: `kept` is `[0]`, since NOTES.md says that the first copy that will do is kept. That's the answer if both list "bread" first.
- Got: `[2]`.

### For the owner to decide
These follow the written rules, but could hurt a user.
- **A marked step can stay early, with no word of it, while a worker is idle.** "serving" is true at first. "build" takes 30, is unattended and adds "staged". "drain", "install" and "restore" are as in the just-in-time ticket's case 3: the marked "drain" takes 2, and "install" waits for it and for "build". Add "fetch logs" (2, unattended), and "write report" (28), which needs the logs and adds a goal fact. With a crew of 2, worker 1 gets the report from 2 to 30, so the line is `0-2 worker 1: #2 drain (slack 0)`. The host is out for 28 minutes for nothing, and worker 2 is never used. Should a marked step be able to change its worker, or say that it's stuck?
- **A mark can change how things are left.** "on" (3) adds "light", "off" (2) removes it, and "wait" (10) is unattended. Each adds a goal fact of its own, and the crew is 1. The light ends off, as recorded. With "on" marked, that step moves to 7-10, past "off", and the light ends on. Should a marked step pass one that it clashes with?
- **Steps that each need the oven to themselves share a stage.** Two bakes that need, remove and add back "oven free" are both in stage 1, and `explain` gives no warning. Only a timetable keeps them apart. Should stages show clashes?
- **The default effort can gain nothing at 1,000 steps.** "up" is true at first. Repeat "stop" (needs and removes "up"), "patch N" (needs "up" absent, adds "patched N"), "start" (needs "up" absent, adds it) and "check N" (needs "up" and "patched N", adds "ok N"). The goal is "up" and each "ok N". 200 steps become 102 in 4 stages, but 1,000 stay as 1,000 stages, though 502 steps would do. README.md only warns of this at 10,000.
- **Effort doesn't limit the whole call.** A 10,000-step delivery round with 250 trucks and 5 places took 327 s at the default on a busy machine, and 2 s at effort 0. It did lose 2,254 more steps. README.md's worst figure is 150 s.
