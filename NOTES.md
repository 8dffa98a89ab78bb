# Notes

## Open questions about the spec
- **At what effort does a detour have to save steps?** Dropping it partway through a search could give as many steps with more ordered pairs, against rule 7. So it's decided once for all efforts. It has to save steps with no search, and also after a short search of a fixed size, if that's enough to finish the search without it. In a larger plan, a long search without the detour might do as well.
- **Does the rule on first copies outrank rule 15?** A step that changed nothing is a detour, and may also be the first copy of a later step that did the work. It's taken to, so that first copy is the one that's kept.

## Rules that must always hold
1. Whichever way I run the kept steps, if I follow the orderings, every step has what it needs and I reach the goal. There is always at least one such way.
2. Every ordering tells me a fact that it supplies or protects, and what it tells me is true.
3. If my plan doesn't work, it's refused at the first step that fails. If it works, it's never refused.
4. Steps in one stage can run together: none waits for another, or undoes what another needs.
5. I'm not left with a step that serves nothing, and I never lose one that I said to keep.
6. If I'm told that the order is the loosest, no other choice of suppliers and protections for those steps is looser.
7. If I give the same plan more effort, I never get more steps, nor as many steps with more ordered pairs.
8. Whatever my names and facts hold, each stage, ordering, reason, refusal and step of a timetable takes one line.
9. If we follow a timetable, each kept step runs once and starts with what it needs, no other step undoes that while it runs, and we reach the goal. No ordering is broken, no clashing steps overlap, and nobody does two things at once or is outside the crew.
10. If one step overruns by its slack, we still finish on time. If it overruns by more, we don't.
11. No timetable that keeps these orderings with this crew finishes before the lower bound.
12. Durations, and which steps are unattended or marked as just in time, never change how my plan is loosened, refused or explained.
13. Marks never change the finish, the lower bound, who does which step, or when an unmarked step runs. They never make a step start earlier.
14. If the steps that supplied things in my recording are all kept, they still supply them, unless I get a strictly looser order.
15. A detour that I recorded never stays, unless I said to keep one of its steps, or keeping it saves steps.

## Other rules
- The result may turn recorded steps round. A requirement can be supplied by a step that was recorded later, so the recorded sequence need not be one that the result allows.
- Looser means fewer pairs of steps whose order is fixed, directly or through other steps, even if that takes more stages.
- Fewer steps wins over a looser order. A step that's found to be needless goes even if keeping it would free others.
- A step that's only needless once others are moved may stay.
- `effort` limits each search, and not the whole call.
- A step that both adds and removes a fact leaves it true.
- Facts are compared byte for byte. Listing one twice is the same as listing it once.
- A refusal names one unmet requirement: the first in `needs`, or else the first in `needs_absent`. The goal is treated in the same way.
- A detour is a run of steps that leaves the facts as it found them. Steps on other facts may come in between. Of two that overlap, either may go.
- A detour saves steps if keeping it leaves strictly fewer than taking the detours out first. Parts of the plan that don't depend on each other are weighed separately.
- If a step is recorded several times and one copy will do, the first that will do in its own place is kept. Copies may list their facts in any order. Once the steps have been loosened, a copy that's already gone isn't brought back.
- A requirement's recorded supplier is the step that last changed its fact to what's needed, in the whole recording, or else the start. For rule 14, the order that those give has each threat on the side where it was recorded, and whole orders are compared. So a looser order may change other suppliers than those that it has to.
- Each requirement has one supplier for all sequences. An order that's only safe because different steps would restore a fact in different sequences is never returned, and "loosest" doesn't count it.
- Searching never keeps a step that `effort: 0` removes.
- Two steps in one stage may set a fact to opposite values, if nothing relies on which of them wins. They clash, so a timetable doesn't overlap them.
- `needs_absent` makes no clash. A step that adds such a fact is already ordered against the step that needs it absent, and one that only removes it does no harm.
- A larger crew can finish later than a smaller one, since no worker is held back from a step that could start.
- A timetable accepts any result that keeps its promises for the plan, wherever it came from, and even if the plan doesn't work as it's recorded. `is_loosest` isn't checked, since that would take a search.
- Marked steps are put off from the last to the first as the timetable without marks lists them, and not as the plan does. So if two want the same time, the one that would have started later gets it.
- Rule 9 limits how far a marked step is put off. It takes the latest gap that holds all of it, and may pass its worker's other steps, and those that it clashes with, to get there. No step moves to make room.
