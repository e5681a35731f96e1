# workgate

A Stet package that keeps jobs in a pool until every stage on their route has room, and releases one
early only to feed a stage that's about to go idle.

Pushing every job into a process at once makes all of them slow. With workgate, you set a load limit
for each stage, and ask it which jobs to start. It reads no clock and does no input or output. A
`Shop` is a value in memory, and has no saved form.

## Using it
Add it to your project with `stet add PATH/TO/workgate local/workgate`.

```stet
import local/workgate { Shop, Step }

fn main() {
  var shop = Shop.new()
  shop.add_stage("saw", limit: 8h)
  shop.add_stage("weld", limit: 4h)

  now = Clock.now()
  route: List<Step> = [Step { stage: "saw", work: 2h }, Step { stage: "weld", work: 6h }]
  shop.add_job("gate", now + 24h, route)
  shop.add_job("rail", now + 48h, route)

  shop.set_cutoff(now)
  for release in shop.review() { Console.print("start {release.job} ({release.kind})") }
  if shop.job("rail") is some(:blocked(bottleneck)) {
    Console.print("rail waits for {bottleneck.stage}")
  }

  // The saw now has nothing to do, so it's fed although weld has too little room for the rail.
  shop.finish_step("gate", "saw", step: 1)
  shop.set_cutoff(Clock.now())
  for release in shop.review() { Console.print("start {release.job} ({release.kind})") }
}
```

This prints:

    start gate (ordinary)
    rail waits for weld
    start rail (early)

[demo/main.stet](demo/main.stet) runs a small shop hour by hour, and is a good program to start from.

| Call | What it does |
|-|-|
| `add_stage(name, limit, feed_at = 0s)` | Adds a stage. |
| `add_job(id, due, steps)` | Puts a job in the pool. Each step needs some work, and a route may revisit a stage. |
| `review()` | Releases jobs, and returns them in order, each marked `ordinary` or `early`. |
| `finish_step(id, stage, step = none)` | Frees the step's room, and returns the next stage. After its last step, a job is forgotten. |
| `report_work_left(id, stage, left, step = none)` | Says how much of the current step is left. That changes the queue, and not the load. |
| `job(id)` | Says that a job `fits`, is `blocked` by a bottleneck, `gives_way` to the priority job, is `paused`, or is `at` a stage. |
| `stage(name)` | Returns a stage's limit, feed mark (`feed_at`), load, queue and `reserved` room. |
| `pool()` | Lists the waiting jobs, paused or not, most urgent first. |
| `pause(id)`, `resume(id)` | Keep a waiting job from being released, and make it like any other again. Neither releases a job or changes a load. |
| `set_cutoff(cutoff)`, `cutoff()` | Set the cutoff to a moment or none, and read it back. It starts as none. A change releases no job, and calls none back. |
| `priority_job()` | Returns the id of the job that reserves room, or none. |
| `set_limit(name, limit)`, `set_feed_at(name, feed_at)`, `set_due(id, due)`, `cancel(id)` | Change the plan. A new limit or mark calls no job back. |

Only `review` releases jobs, so call it after each change, or on a timer. A bad call fails with a
`Refusal`.

**Set the cutoff to the present time before each review,** as above. The most urgent overdue job then
reserves the room that it needs, and less urgent jobs leave that free. With no cutoff, smaller jobs take
each bit of room as it comes free, and can overtake a large one for ever. A cutoff usually shortens the
longest waits, but it has a price, and limits:
- More jobs may be late, since room stands unused while it's reserved.
- Other overdue jobs can overtake the priority job, to feed an idle stage.
- A cutoff can still keep a shop from catching up, above all where marks are none. If overdue jobs keep
  piling up, clear it with `set_cutoff(none)` until they're gone.
- A job that's larger than a limit reserves nothing, so it can still wait for ever.

**Give the step's number in each report.** `step` counts from 1 along the route. If the job is at that
stage but on another step, the report is refused with `job_is_on_step`, which holds the number of the
step that it's on. Without a number, a report that's repeated or late is taken to be about the job's
current visit to the stage, and can finish work that hasn't been done. A number can't protect a new job
that reuses an old one's id, so don't reuse an id while reports about it may still arrive.

**Send each job's reports in order.** Numbers don't make them safe out of order. If step 2's finish arrives
before step 1's, it's refused, and its room stays taken until you send it again. And the last report of a
step's work left is the one that counts, so a late one of 6h replaces a newer one of 10m.

**Pause a job that can't be started yet,** as when its material hasn't come, and resume it when it can.

    shop.pause("rail")
    shop.resume("rail")

Reviews pass over a paused job, and its status is `paused` whether or not it has room. It keeps its
place in the pool, and can be canceled, or given a new due date, which leaves it paused. It reserves no
room, even if it's overdue, so once it's resumed it may have to wait for room that others have taken.
Pauses aren't counted, so one resume is always enough, and resuming a waiting job that isn't paused
changes nothing. Both calls refuse a job that has left the pool: with `already_released` while it's in
the shop, and with `unknown_job` after that.

**To close a stage,** as when its machine breaks down, give it a mark of none, and then a limit of 0. No
job that visits it is then released, though those that are out already carry on.

    shop.set_feed_at("weld", none)
    shop.set_limit("weld", 0s)

**The order matters: close a stage by its mark first, and open it by its limit first.** While it has a
limit of 0 and a mark, a review can still feed it with jobs that start there. A mark of none isn't enough
either, since it doesn't stop a job that fits, so don't put off the second call.

To open it again, put both back. `stage(name)` tells you what they are before you close it.

    shop.set_limit("weld", 4h)
    shop.set_feed_at("weld", 0s)

## How it decides
- **Load.** The nth step of a route contributes 1/n of its work to its stage's load, from the job's
  release until that step is finished. Above, each job counts for 2 hours at saw and 3 at weld. Each
  contribution is rounded up to a microsecond, so seven sevenths of an hour don't quite fit in one.
- **A limit bounds the discounted load, and not the queue.** A step keeps its discount when the job
  reaches it, so the work that stands at a stage can be many times its limit. Ten jobs whose tenth step
  is 10h at weld all fit in a limit of 10h, and can leave 100h standing there.
- **Ordinary releases.** A review goes through the pool by due date, and then by arrival. It releases
  each job that keeps all of its stages within their limits, isn't paused and doesn't give way, and
  passes over the others.
- **Early releases.** A stage's *queue* is the work that's standing at it now, with no discount. If
  that's still `feed_at` or less after the ordinary releases, the stage is *idle*, and gets the most
  urgent jobs that start there, aren't paused or held back and don't give way, until it isn't idle or
  there are none. Use `feed_at: 30m` to feed it half an hour before it runs dry, or `feed_at: none` for
  a stage that may stand idle.
- **Held back.** A stage is *full* when its load is at or over its limit, so a limit of 0 is always
  full. A job is *held back* while any step after its first is at a full stage, even a later visit to
  its own first stage. The first step never holds it back. That's judged just before each release, so
  one early release may still take a stage from under its limit to over it.
- **Bottleneck.** A blocked job names the stage that it would take furthest over its limit. That
  needn't be the full stage that holds it back.
- **Overdue.** A job is *overdue* if it's due at or before the cutoff. With no cutoff, none is.
- **The priority job** is the most urgent waiting job that's overdue, leaving out any that's paused, or
  whose contribution at some stage is more than that stage's whole limit. It *reserves* its contribution
  at each stage on its route. That isn't load, so it changes no bottleneck and makes no stage full. The
  job leaves by the rules above, and the next one takes over at once, even within a review.
- **Giving way.** A less urgent job *gives way* if, at a stage that both jobs visit, the load, the
  reserved room and its own contribution add up to more than the limit. It isn't released, ordinary or
  early, even if that leaves a stage idle. If it has room, its status is `gives_way`, with a
  `Reservation` that names the priority `job` and the first such `stage` on its own route. If it lacks
  room, it's `blocked`. A paused job is reported as neither.
- **Overtaking.** The one exception is that an overdue job doesn't give way while its first stage is
  idle, which a stage whose mark is none never is. That's judged just before each release. Such a job
  leaves as if no room were reserved: ordinary if it fits, and otherwise early unless it's held back. If
  it has room, its status is `fits`.

The jobs in a shop can add up to as much work as a Duration holds, which is about 36,000 years. A
review looks at every job. In [bench/main.stet](bench/main.stet), with five steps a job, reviewing a
full shop took about 2 ms for 10,000 jobs, and 0.5 s for a million. When there's room, a review also
sorts the jobs that could have it, and took about 8 ms and 1.5 s. So with a review after every step,
the total time grows with the square of the pool: clearing 10,000 one-step jobs that way took 8 s, and
20,000 took 46 s. Review a large pool on a timer. A job takes about 1 KB.

A cutoff adds little to that. Moving it, or asking about a job or a stage, doesn't search the pool.
Setting one where there was none does. And while there is one, the search for the priority job sets aside
each job that it finds to be larger than a limit, until that limit rises far enough. So closing a stage
that most jobs visit is slow, but other limits are then as quick to raise as ever. These times are for a
shop like the one in [test/closed_stage.stet](test/closed_stage.stet).

| With a cutoff | 10,000 jobs | A million |
|-|-|-|
| Setting it where there was none | 1 ms | 90 ms |
| Raising a limit that no job is larger than, with or without a closed stage | under 0.01 ms | under 0.01 ms |
| Closing a stage that every job visits, or setting the cutoff while it's closed | 8 ms | 1 to 2 s |
| Opening that stage again | under 1 ms | 20 ms |
| Closing all 51 stages, and then opening that one last, in all | 20 ms | 4 s |

The search stops at the first job that's within every limit. So the cost of closing a stage can fall on a
later call, such as the one that releases or cancels that job, or opens another closed stage. Part of it
comes again now and then if many jobs are canceled, resumed or given new dates while the stage is closed.

## What's proved
These hold for every shop, after any series of calls. Here a job *fits* if releasing it would keep every
stage on its route within its limit. A job that's left *unchanged* keeps its due date, route and progress,
and isn't paused, resumed or released. Its status may still change, since that depends on the loads, the
limits and the priority job.

- **Limits.** An ordinary release never pushes a stage over its limit, or further over it. Only
  `set_limit` changes a stage's limit, and only `set_feed_at` its mark. Both leave every other setting,
  load and job unchanged.
- **Early releases.** A job that doesn't fit is released only while its first stage is idle, and only
  when no ordinary release can be made. It's marked `early`, and a job that fits never is. When the
  review ends, each early job has a stage on its route that's over its limit.
- **Full stages.** No job is released while any step after its first is at a full stage. So a review
  overfills a stage by less than one job's contribution, unless it releases a job that starts there.
- **Closed stages.** While a stage's limit is 0 and its mark is none, no job that visits it is released.
- **Pauses.** No job is released while it's paused, and a paused job is never the priority job. A job is
  reported as `paused` from `pause` until `resume` or `cancel`, and at no other time. Apart from that
  one job's pause, `pause` and `resume` leave every job and load unchanged, and `pool()` returns the
  same list as before. They can change which job has priority.
- **The priority job.** `priority_job()` names just the job that's described above. Only `set_cutoff`
  changes the cutoff, and it leaves every job, load, queue, limit and mark unchanged.
- **Reserved room.** No release of a less urgent job, ordinary or early, leaves the priority job of that
  moment short of room at a stage that both visit, unless that job was overdue and its first stage idle.
- **Idle stages.** A review leaves no stage idle while an overdue job that starts there is waiting,
  unless that job is paused or held back.
- **Reserving in an empty shop.** If there's a priority job and no released job is still in the shop, a
  review releases the priority job first, as an ordinary release.
- **Urgency.** Each ordinary release takes the most urgent job that fits. Each early one takes the most
  urgent that starts at an idle stage and isn't held back. Both pass over jobs that are paused or give
  way. Of two jobs that are due together, the one that was added first is always the more urgent.
  `pool()` lists just the waiting jobs, most urgent first.
- **Reviews.** A review leaves no job in the pool that fits, or that starts at an idle stage and isn't
  held back, unless that job is paused or gives way. It returns exactly the jobs that left the pool,
  once each, in the order that they left.
- **Loads.** Each stage's load is the sum of the contributions of the released jobs that haven't
  finished there, so it never includes reserved room. Its queue is the work that's left of the steps
  that jobs are on there now. `stage(name)` reports the true load, queue, limit, mark and reserved room.
- **Jobs.** Only a review releases a job, and none goes back to the pool. A job leaves the shop only by
  its last step or by `cancel`. Calls about one job leave all the other jobs unchanged.
- **Reports.** A report that gives a step's number is accepted only while the job is on that step, and
  changes that step or nothing. Once it has finished the step, a repeat of it is refused.
- **Refusals.** Each call succeeds exactly when its arguments are valid and, for `add_job`, the shop
  can hold the job. For instance, `report_work_left` takes any amount from 0 to the step's work, for a
  job that's at that stage, and on that step if a number is given. A refused call changes nothing. Its
  `Refusal` gives a reason that's true, with the right stage, job, step or amount.
- **Capacity.** The most work that a shop can hold is exactly the longest Duration.
- **Bottlenecks.** A waiting job that isn't paused is reported as blocked exactly when it doesn't fit.
  Its bottleneck lacks just the room that's reported, and no stage on its route lacks more.
- **Giving way.** A waiting job that has room and isn't paused is reported as giving way exactly when it
  does, with the priority job and the first such stage on its route.
- **No panics.** No call panics, overflows or runs for ever.

The claims are in [workgate.stet](workgate.stet), [route.stet](route.stet), [ranking.stet](ranking.stet)
and [proved.stet](proved.stet), and are written in the terms of [terms.stet](terms.stet).

### Where the proofs stop
- They assume that Stet's standard library keeps its own claims, as for maps, heaps, sorting and
  Durations.
- They say nothing about speed, or about running out of memory.
- They know only what you report. If a finished step is never reported, its room stays taken, and a
  priority job that needs that room keeps others waiting too. If it's reported twice with no number, and
  the job is at that stage again, the second report finishes that visit too. Even with a number, a
  report is about whichever job has that id now.
- They set no limit on the load from jobs that start at a stage, which is fed for as long as it's idle.
  And one early job can take any stage on its route over its limit by as much as it needs there.
- They don't say that every job is released in the end, that the shop never stands idle, or that it
  catches up once it has fallen behind.
  - A job that's larger than a limit can only go early. If its first stage's mark is none, it isn't
    released even when the shop is empty.
  - Smaller jobs can keep overtaking one that isn't the priority job, even if it's overdue, or keep a
    later stage on its route full.
  - A more urgent job that's larger than a limit can go early, and take the priority job's reserved room.
  - Overdue jobs that feed idle stages can keep taking that room too.
  - A job that's never resumed waits for ever.
- The demo and the benchmark aren't proved.

### What's only tested
- Which `Refusal` a call gets when it has several faults, and the text of each.
- Which of two equal bottlenecks is named.
- That one shop, which is about 80% busy, catches up after a stop of three days, with or without a cutoff.
- That a shop that has been reviewed releases no job that visits a stage while you close it in the order
  above, even with a review after each call.
- That `feed_at` is 0 if you leave it out of `add_stage`, and `step` is none if you leave it out.
- That a pool of 100,001 overdue jobs is added, reviewed and shown job by job in under 10 seconds. It
  takes about 0.2 s. Pausing and resuming each of the 50,001 that are left has the same time limit.
- That with a cutoff and 100,000 jobs, closing a stage that they all visit, raising other limits 200 times
  and opening it again takes under 10 seconds. It takes about 0.4 s, counting adding the jobs.

[tests/model.tests](tests/model.tests) compares every call with a plain model, on amounts from a
microsecond to the most that a shop can hold. No rule is left to a check at run time.

`stet prove --thorough` and `stet test --thorough --scripts` check all of this. `slow/import.sh` adds
the package to a new project, runs the example above, and proves the claims again there.
