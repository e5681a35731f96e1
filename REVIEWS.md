# Reviews

## 2027-01-08, at 6c24659
I found no wrong answer, lost job or panic. There's one bug, and it's only of speed.

### What I tried
- 300,000 random calls, against a model that I wrote apart from the project's, with the pool, the priority
  job and every status compared after each. They had many ties, revisits, reused ids, empty and odd names,
  bad arguments, far-off dates, and amounts from a microsecond to the longest Duration. All agreed.
- The ticket's six cases, the demo and `slow/import.sh`. All were right.
- Times for pools of up to a million jobs, while pausing, resuming, redating and canceling every job, and
  closing and opening stages. I also timed a route of a million steps, and 100,000 jobs that are due together.

### Bug: with a cutoff, raising a limit is slow while a stage that most jobs visit is closed
**Input.** Add the stages s0 to s49 and pack, each with a limit of 40h. Add a million jobs, due at random
hours from 0 to 9,999. Each has five steps of 1h: four at random stages among s0 to s49, and then pack.
Set a cutoff, which may be before every due date. Close pack, with a limit of 0 and a mark of none. Then
raise the limit of each of s0 to s49 once.

**The right answer** is a few seconds. README.md gives about 70 ms for raising a limit with a million jobs,
and under 1 ms with 10,000. It recommends both the cutoff and this way of closing a stage.

**What it did.** The 50 calls took 85 s, or 1.7 s each.

| Jobs | 50 calls, with pack open | With pack closed |
|-|-|-|
| 10,000 | 17 ms | 187 ms |
| 100,000 | 0.2 s | 6.2 s |
| 1,000,000 | 5.5 s | 85 s |

In a similar shop, closing all 50 stages and opening them again took 99 s if the shared stage was opened last,
and 11 s if it was opened first. Closing pack took 1.7 s by itself, though README.md doesn't list lowering
a limit among the calls that search the pool.

### For the owner to decide
README.md or NOTES.md allows each of these, so they aren't bugs. I ran each, and each could hurt a user.
Limits are 10h and marks are 0, unless others are given.

1. **Should a report with no number be refused on a route that revisits the stage?** A's route is saw 1h,
   saw 4h. If `finish_step("A", "saw")` arrives twice, A is forgotten with 4h undone. And if A finishes and
   a new A is released, a repeat of the old report finishes the new job's step, even with `step: 1`.
2. **Should early releases have a ceiling?** Add 100 jobs of saw 8h. Review, report 0 left of the job that
   went but don't finish it, and repeat. All 100 are released, and saw's load is 800h. A mark above the
   limit is accepted too: with 100h, one review takes the load to 104h.
3. **Should one early job be able to swamp a later stage, and take reserved room?** Weld's load is 6h, and
   the priority job P needs 6h there. A more urgent job, saw 1h and then weld 200h, goes early. Weld's load
   becomes 106h, and P's shortfall goes from 2h to 102h.
4. **Should the user be told of a job that can never fit?** An overdue job of saw 11h was still waiting
   after 1,000 less urgent jobs of a minute had gone, one at a time. With a mark of none, it isn't released
   even from an empty shop. Its status is `blocked`, as for any passing shortage.
5. **Should a second overdue job reserve room at other stages?** While the priority job waited at weld for
   a step that was never reported, 1,000 less urgent jobs of saw 3h overtook an overdue one of saw 8h.
   In the same position, a job of saw 1h and then weld 2m gives way, and leaves an empty saw idle.
6. **Should a paused job that's overdue reserve room?** This is NOTES.md's open question. Saw's mark is
   none, and P (8h) is overdue and paused. A review releases B (9h), which isn't due. Once resumed, P is 7h
   short until B finishes.
7. **Should a closed stage be named as the bottleneck?** Weld is closed, and saw's load is 9h. A job of
   saw 5h and then weld 2h names saw, though emptying saw doesn't release it.
8. **Should a limit of 0 close a stage by itself?** With the default mark, a job of 8h is released to it.
