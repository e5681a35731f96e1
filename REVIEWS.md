# Reviews

## 2027-01-08, at 6c24659
I found no wrong answer, lost job or panic. There's one bug, and it's only of speed.

### What I tried
- 300,000 random calls, against a model that I wrote apart from the project's, with the pool, the priority
  job and every status compared after each. They had many ties, revisits, reused ids, empty and odd names,
  bad arguments, far-off dates, and amounts from a microsecond to the longest Duration. All agreed.
- The ticket's six cases, the demo and `slow/import.sh`. All were right.
- Times for pools of up to a million jobs, while pausing, resuming, redating and canceling every job, and
  closing and opening stages. I also timed a route of a million steps, and 100,000 jobs that are due together.

### Bug: with a cutoff, raising a limit is slow while a stage that most jobs visit is closed
**Input.** Add the stages s0 to s49 and pack, each with a limit of 40h. Add a million jobs, due at random
hours from 0 to 9,999. Each has five steps of 1h: four at random stages among s0 to s49, and then pack.
Set a cutoff, which may be before every due date. Close pack, with a limit of 0 and a mark of none. Then
raise the limit of each of s0 to s49 once.

**The right answer** is a few seconds. README.md gives about 70 ms for raising a limit with a million jobs,
and under 1 ms with 10,000. It recommends both the cutoff and this way of closing a stage.

**What it did.** The 50 calls took 85 s, or 1.7 s each.

| Jobs | 50 calls, with pack open | With pack closed |
|-|-|-|
| 10,000 | 17 ms | 187 ms |
| 100,000 | 0.2 s | 6.2 s |
| 1,000,000 | 5.5 s | 85 s |

In a similar shop, closing all 50 stages and opening them again took 99 s if the shared stage was opened last,
and 11 s if it was opened first. Closing pack took 1.7 s by itself, though README.md doesn't list lowering
a limit among the calls that search the pool.

### For the owner to decide
README.md or NOTES.md allows each of these, so they aren't bugs. I ran each, and each could hurt a user.
Limits are 10h and marks are 0, unless others are given.

1. **Should a report with no number be refused on a route that revisits the stage?** A's route is saw 1h,
   saw 4h. If `finish_step("A", "saw")` arrives twice, A is forgotten with 4h undone. And if A finishes and
   a new A is released, a repeat of the old report finishes the new job's step, even with `step: 1`.
2. **Should early releases have a ceiling?** Add 100 jobs of saw 8h. Review, report 0 left of the job that
   went but don't finish it, and repeat. All 100 are released, and saw's load is 800h. A mark above the
   limit is accepted too: with 100h, one review takes the load to 104h.
3. **Should one early job be able to swamp a later stage, and take reserved room?** Weld's load is 6h, and
   the priority job P needs 6h there. A more urgent job, saw 1h and then weld 200h, goes early. Weld's load
   becomes 106h, and P's shortfall goes from 2h to 102h.
4. **Should the user be told of a job that can never fit?** An overdue job of saw 11h was still waiting
   after 1,000 less urgent jobs of a minute had gone, one at a time. With a mark of none, it isn't released
   even from an empty shop. Its status is `blocked`, as for any passing shortage.
5. **Should a second overdue job reserve room at other stages?** While the priority job waited at weld for
   a step that was never reported, 1,000 less urgent jobs of saw 3h overtook an overdue one of saw 8h.
   In the same position, a job of saw 1h and then weld 2m gives way, and leaves an empty saw idle.
6. **Should a paused job that's overdue reserve room?** This is NOTES.md's open question. Saw's mark is
   none, and P (8h) is overdue and paused. A review releases B (9h), which isn't due. Once resumed, P is 7h
   short until B finishes.
7. **Should a closed stage be named as the bottleneck?** Weld is closed, and saw's load is 9h. A job of
   saw 5h and then weld 2h names saw, though emptying saw doesn't release it.
8. **Should a limit of 0 close a stage by itself?** With the default mark, a job of 8h is released to it.

## 2027-01-08, a second review, at 7c01d27
This looked at how a shop behaves over months, and at what happens around it: restarts, breakdowns and
several callers. I found one bug, and no broken release rule, lost job or panic.

### Bug: with a cutoff, a shop that falls behind once can fall further behind for ever
**Input.** Add saw and weld, with limits of 10h and the default marks. Every 24 hours from hour 0, add these
jobs in this order, each due 48h later: (weld 5h, saw 9h), (weld 6h) and (saw 10h, weld 9h). That's 19h a day
at saw and 20h at weld, and no job is larger than a limit. Each stage works around the clock on one step at
a time, in the order that they reach it, except that no work is done in the first 72 hours. Each hour, report
the finished steps, add any new jobs, set the cutoff to the present as README.md advises, and review. Stop
adding jobs after 365 days, and let the rest finish.

**The right answer** is that the shop catches up, as it does with no cutoff. README.md gives the cutoff's
price as "the longest waits shrink, but more jobs may be a little late".

**What it did.** It settled at 33 hours for each day's jobs, so the pool kept growing.

| | No cutoff | With the cutoff |
|-|-|-|
| Longest wait in the pool | 77h | 3,349h |
| Late jobs, of 1,095 | 30, all in the first 16 days | all of them |
| The latest job | 44h late | 3,320h late |
| Jobs in the pool after a year | 0 | 303 |
| The same, in a run of two years | 0 | 602 |

Reporting the work left each hour changed nothing. This shop did catch up after a stop of 48h, or with limits
of 11h. But a search of 40,000 random mixes of three or four daily jobs found 191 that had caught up within 50
days with no cutoff, and with one still had ten or more jobs waiting after 60. The releases follow the rules
for reserved room, so the owner has to choose between changing those and changing README.md's promise.

### What else I tried
- A simulated shop of six stages, with about 25,000 random jobs over two years, 90% to 97% busy. There the
  cutoff always cut the longest wait, but made up to three times as many jobs late.
- 1.2 million random calls, each made on two shops that should agree. One had its amounts multiplied by 7 and
  its dates shifted across 1970. It was also copied and rolled back, and either had its cutoff cleared and set
  again, or held a second, unrelated shop. All agreed.
- Equal bottlenecks at up to 300 stages, and eight tasks that share a shop and send each report twice. Both
  were right. `stet release --scripts` passes.
- Times and memory for eight million jobs passing through a pool of 1,000, a shop emptied of a million jobs,
  long and similar ids, patterned due dates, and 1,000 stages. None took more than a few seconds, memory didn't
  build up, and a job takes about 1 KB, as README.md says.

### For the owner to decide
These follow the eight above. I ran each. Limits are 10h and marks are 0, unless others are given.

9. **Should a shop be able to survive a restart?** It has no saved form, and no call enters a job as already
   released. A and B (saw 1h, weld 10h) are both at weld, and the more urgent C (weld 10h) waits. Add all three
   to a new shop, and a review releases C as ordinary, though weld is really full. A's report from weld is
   refused. Adding only the remaining steps of A and B leaves B in the pool, and renumbers A's step.
10. **Should README.md close a stage by its mark first?** It sets the limit first, and also says to review after
    each change. Saw is full, P (saw 1h, weld 10h) has priority, and B (weld 8h) gives way. A review between the
    two calls that close weld releases B to the broken machine. In the other order, nothing is released.
11. **Should a job that's stuck at a closed stage keep its room elsewhere?** Release A (weld 1h, paint 20h), and
    close weld. The overdue B (saw 1h, paint 1h) isn't released, though no work stands at either of its stages.
    A can't be paused, and no call lists the released jobs, to show which one takes the room.
12. **Should reports be safe out of order?** Numbers don't make them so. If A (saw 1h, weld 20h) reports step 2
    and then step 1, the first is refused, and weld stays full until it's sent again. And with a mark of 30m, a
    late report of 6h left is accepted after one of 10m, so the stage isn't fed.
13. **Should README.md warn that a queue can be many times its limit?** Ten jobs each have nine steps of saw 1m,
    and then weld 10h. All go as ordinary releases, and 100h of work then stands at weld.
