# Notes

## Rules that must always hold
1. Whichever way I run the kept steps, if I follow the orderings, every step has what it needs and I reach the goal. There is always at least one such way.
2. Every ordering tells me a fact that it supplies or protects, and what it tells me is true.
3. If my plan doesn't work, it's refused at the first step that fails. If it works, it's never refused.
4. No step waits for another in its stage, or undoes what that one needs.
5. I'm not left with a step that serves nothing, and I never lose one that I said to keep.
6. If I'm told that the order is the loosest, no other choice of suppliers and protections for those steps is looser.
7. If I give the same plan more effort, I never get more steps, nor as many steps with more ordered pairs.
8. Whatever my names and facts hold, each stage, ordering, reason, refusal and step of a timetable takes one line.
9. If we follow a timetable, each kept step runs once and starts with what it needs, no other step undoes that while it runs, and we reach the goal. No ordering is broken, no clashing steps overlap, and nobody does two things at once or is outside the crew.
10. If one step overruns by its slack, we still finish on time. If it overruns by more, we don't.
11. No timetable that keeps these orderings with this crew finishes before the lower bound.
12. Durations, and which steps are unattended or marked as just in time, never change how my plan is loosened, refused or explained. In a timetable, marks never make a step start earlier, or change the finish, the lower bound, who does which step, or when an unmarked step runs.
13. If the steps that supplied things in my recording are all kept, they still supply them, unless I get a strictly looser order. A recorded supplier is the step that last changed the fact to what's needed, in the whole recording, or else the start. The order that those give has each threat on the side where it was recorded. Whole orders are compared, so a looser one may change more suppliers than it has to.
14. A detour that I recorded never stays, unless I said to keep one of its steps, the rule on first copies keeps it, or it saves steps. It saves steps if keeping it leaves strictly fewer than taking the detours out first, and parts of the plan that don't depend on each other are weighed separately. That's decided once for all efforts: it has to save steps with no search, and also after a short search of a fixed size, if that's enough to finish the search without it. Of two detours that overlap, either may go.

## Other rules
- If a step is recorded several times and one copy will do, the first copy that will do in its own place is kept. This outranks rule 14, so it holds even if that copy changed nothing as recorded. Copies may list their facts in any order. Once the steps have been loosened, a copy that's already gone isn't brought back.
- The result may turn recorded steps round. A requirement can be supplied by a step that was recorded later, so the recorded sequence need not be one that the result allows.
- Fewer steps wins over a looser order, so a step that's found to be needless goes even if keeping it would free others. A looser order wins over fewer stages.
- A search stops at the last checkpoint that the effort covers, and those are `default_effort` halved or doubled any number of times. The first comes at about 30,000 for 100 steps, 31 million for 1,000, and `default_effort` from about 3,200. Any less effort is the same as 0.
- Searching never keeps a step that `effort: 0` removes.
- Each requirement has one supplier for all sequences. An order that's only safe because different steps would restore a fact in different sequences is never returned, and "loosest" doesn't count it.
- A step that both adds and removes a fact leaves it true.
- Facts are compared byte for byte. Listing one twice is the same as listing it once.
- A refusal names one unmet requirement: the first in `needs`, or else the first in `needs_absent`. The goal is treated in the same way.
- `needs_absent` makes no clash. A step that adds such a fact is already ordered against the step that needs it absent, and one that only removes it does no harm.
- A timetable accepts any result that keeps its promises for the plan, wherever it came from, and even if the plan doesn't work as it's recorded. `is_loosest` isn't checked, since that would take a search.
