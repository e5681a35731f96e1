# workgate

Pushing every job into a process of several stages at once makes all of them slow. This Stet package
keeps jobs in a pool until every stage on their route has room, and releases one early only to feed a
stage that's about to go idle.

You give each stage a load limit, and each job a due date and a route. Then you ask which jobs to start,
and report their progress. The package reads no clock, and does no input or output.

## Getting started
Add it to your project with `stet add PATH/TO/workgate local/workgate`. Then put this in src/main.stet,
and run it with `stet run`.

```stet
import local/workgate { Shop, Step }

fn main() {
  var shop = Shop.new()
  shop.add_stage("saw", limit: 8h)
  shop.add_stage("weld", limit: 4h)

  now = Clock.now()
  route: List<Step> = [Step { stage: "saw", work: 2h }, Step { stage: "weld", work: 6h }]
  shop.add_job("gate", now + 24h, route)
  shop.add_job("rail", now + 48h, route)

  shop.set_cutoff(now)
  for release in shop.review() { Console.print("start {release.job} ({release.kind})") }
  if shop.job("rail") is some(:blocked(bottleneck)) {
    Console.print("rail waits for {bottleneck.stage}")
  }

  // The saw now has nothing to do, so it's fed although weld has too little room for the rail.
  shop.finish_step("gate", "saw", step: 1)
  shop.set_cutoff(Clock.now())
  for release in shop.review() { Console.print("start {release.job} ({release.kind})") }
}
```

This prints:

    start gate (ordinary)
    rail waits for weld
    start rail (early)

A second step counts for half of its work, so each job takes 3 of weld's 4 hours, and only one fits.

Your own program repeats the example's last three calls, after each change or on a timer.
1. Report each finished step with `finish_step`, which frees the room that the step took.
2. Set the cutoff to the present time, so that the most urgent overdue job can reserve room.
3. Call `review`, and start the jobs that it returns.

To see that in a small shop, hour by hour, run `stet run demo/main.stet` in this package's folder.
[The demo](demo/main.stet) is a good program to start from.

**A shop doesn't survive a restart.** It's a value in memory, and has no saved form. Adding the jobs again
doesn't restore the loads, because every job goes into the pool, and no call enters one as already
released. The new shop refuses reports about those jobs, and can release work to a stage that's really full.

## What's proved
The promises in [SPEC.md](SPEC.md) are proved for every shop, after any series of calls.
1. An ordinary release never pushes a stage over its limit, or further over it.
2. A job that doesn't fit is released only while its first stage is idle, and is then marked `early`.
3. Each stage's load is the sum of the contributions of the released jobs that haven't finished there.

These are proved as well.
- **Reviews and statuses follow the rules** under [How it decides](#how-it-decides). A review leaves no job
  waiting that those rules would release. It returns exactly the jobs that left the pool, once each, in
  the order that they left. `job`, `stage`, `pool` and `priority_job` give true answers.
- **Early releases are marked truly, and held in check.** When a review ends, each early job has a stage
  on its route that's over its limit. A review overfills a stage by less than one job's contribution,
  unless it releases a job that starts there. No job is released that visits a closed stage.
- **Reserved room is kept, and doesn't stall an empty shop.** No release of a less urgent job leaves the
  priority job short of room at a stage that both visit, unless that job was overtaking. If no released
  job is still in the shop, a review releases the priority job first, as an ordinary release.
- **No job is lost.** Only a review releases a job, and nothing calls one back to the pool. A job leaves
  the shop only by its last step or by `cancel`.
- **A call changes only what it's about.** A call about one job leaves every other job's due date, route,
  progress and pause as they were, though its status may change. A limit, a mark and the cutoff are each
  changed only by their own call, which changes no job, load, queue or other setting. `pause` and `resume`
  change no load, and leave `pool()` the same. A report that gives a step's number changes that step or
  nothing, so once it has finished the step, a repeat of it is refused.
- **A call fails only for a true reason.** It succeeds exactly when its arguments are valid and, for
  `add_job`, the shop can hold the job. Otherwise it changes nothing, and fails with a `Refusal` that
  names the right stage, job, step or amount. No call panics, overflows or runs for ever.

No rule is left to a check at run time. But the proofs assume that Stet's standard library keeps its own
claims, and they know only what you report. They don't cover speed, running out of memory, the demo or the
benchmark. Nor do they say that the shop never stands idle, that it catches up once it has fallen behind,
or that [every job is released in the end](#jobs-that-can-wait-for-ever).

## What's only tested
- Tests check which `Refusal` a call gets when it has several faults, the text of each, which of two equal
  bottlenecks is named, and the defaults of `feed_at` and `step`.
- One shop, which is about 80% busy, catches up after a stop of three days, with or without a cutoff.
- A shop that has been reviewed releases no job that visits a stage while you
  [close it in the right order](#closing-a-stage), even with a review after each call.
- With about 100,000 overdue jobs, each of these takes under 10 seconds: adding, reviewing and showing
  them all; pausing and resuming half of them; and closing a stage that they all visit, raising other
  limits 200 times and opening it again.

## The calls
| Call | What it does |
|-|-|
| `add_stage(name, limit, feed_at = 0s)` | Adds a stage, with its load limit and its feed mark. |
| `add_job(id, due, steps)` | Puts a job in the pool. Each step needs some work, and a route may revisit a stage. |
| `review()` | Releases jobs, and returns them, each marked `ordinary` or `early`. |
| `finish_step(id, stage, step = none)` | Finishes a step, and returns the next stage. After its last step, a job is forgotten. |
| `report_work_left(id, stage, left, step = none)` | Says how much of the current step is left. That changes the queue, and not the load. |
| `job(id)` | Says that a job `fits`, is `blocked` by a bottleneck, `gives_way` to the priority job, is `paused`, or is `at` a stage. |
| `stage(name)` | Returns a stage's limit, feed mark (`feed_at`), load, queue and `reserved` room. |
| `pool()` | Lists the waiting jobs, paused or not, most urgent first. No call lists the released ones. |
| `pause(id)`, `resume(id)` | Keep a waiting job from being released, and make it like any other again. |
| `set_cutoff(cutoff)`, `cutoff()` | Set the cutoff to a moment or none, and read it back. It starts as none. |
| `priority_job()` | Returns the id of the job that reserves room, or none. |
| `set_limit(name, limit)`, `set_feed_at(name, feed_at)` | Change a stage's limit, or its feed mark. |
| `set_due(id, due)`, `cancel(id)` | Change a job's due date, or take the job out of the shop. |

## How it decides
### Loads and queues
The nth step of a route *contributes* 1/n of its work to its stage's *load*, from the job's release until
that step is finished. Each contribution is rounded up to a microsecond, so seven sevenths of an hour don't
quite fit in one. A job *fits* if releasing it would keep every stage on its route within its limit.

A stage's *queue* is the work that's left of the steps that jobs are on there now, with no discount.
**A limit bounds the load, and not the queue.** A step keeps its discount when the job reaches it, or else
progress could push a stage over its limit. So ten jobs whose tenth step is 10h at weld all fit in a limit
of 10h, and can leave 100h standing there.

### Ordinary releases
The more *urgent* of two jobs is the one that's due first, or if they're due together, the one that was
added first. The amount of work plays no part. A review goes through the pool in that order, and releases
each job that fits, isn't paused and doesn't give way. It passes over the others.

A waiting job that doesn't fit is `blocked`, unless it's paused. Its *bottleneck* is the stage that it would
take furthest over its limit, and says just how much room is lacking there.

### Early releases
A stage is *idle* while its queue is at or under its feed mark. The default mark of 0 waits until the stage
has run dry, `feed_at: 30m` feeds it half an hour sooner, and with `feed_at: none` it never counts as idle.

If a stage is still idle after the ordinary releases, it gets the most urgent jobs that start there, aren't
paused or held back and don't give way, until it isn't idle or there are none. So a job that fits is never
marked `early`, and it feeds the stage before a more urgent one that doesn't fit.

A stage is *full* when its load is at or over its limit, so a limit of 0 is always full. A job is *held back*
while any step after its first is at a full stage, even a later visit to its own first stage. That's judged
just before each release, and the full stage needn't be the job's bottleneck.

**Early releases have no ceiling.** A stage is fed for as long as it's idle, whatever its load. And one early
job can take any stage on its route from under its limit to over it, by as much as it needs there.

### Reserved room
A job is *overdue* if it's due at or before the cutoff. With no cutoff, none is. The *priority job* is the
most urgent waiting job that's overdue, leaving out any that's paused, or whose contribution at some stage
is more than that stage's whole limit. It alone *reserves* its contribution at each stage on its route.
That isn't load, so it changes no bottleneck and makes no stage full. The job leaves by the rules above,
and the next one takes over at once, even within a review.

A less urgent job *gives way* if, at a stage that both jobs visit, the load, the reserved room and its own
contribution add up to more than the limit. It isn't released, even if that leaves a stage idle. If it
fits and isn't paused, its status is `gives_way`, with a `Reservation` that names the priority `job` and
the first such `stage` on its own route.

The one exception is *overtaking*: an overdue job doesn't give way while its first stage is idle. That's
judged just before each release. Such a job leaves, and has its status, as if no room were reserved.

## Running a shop
### The price of a cutoff
A cutoff usually shortens the longest waits. But more jobs may be late, since room stands unused while it's
reserved. A cutoff can even keep a shop from catching up, above all where marks are none. If overdue jobs
keep piling up, clear it with `set_cutoff(none)` until they're gone.

### Reporting progress
**Report every finished step.** Until you do, its room stays taken, and a priority job that needs that room
keeps others waiting too.

**Give the step's number in each report.** `step` counts from 1 along the route. If the job is at that
stage but on another step, the report is refused with `job_is_on_step`, which holds the number of the
step that it's on. Without a number, a report that's repeated or late is taken to be about the job's
current visit to the stage, and can finish work that hasn't been done. A number can't protect a new job
that reuses an old one's id, so don't reuse an id while reports about it may still arrive.

**Send each job's reports in order,** even with numbers. If step 2's finish arrives before step 1's, it's
refused, and you have to send it again. And the last report of a step's work left is the one that counts,
so a late one of 6h replaces a newer one of 10m.

### Pausing a job
Pause a job that can't be started yet, as when its material hasn't come. Its status is `paused` until you
resume or cancel it, even if you give it a new due date. It keeps its place in the pool, but once it's
resumed it may have to wait for room that others have taken.

Pauses aren't counted, so one resume is always enough, and resuming a waiting job that isn't paused
changes nothing. Both calls refuse a job that has left the pool: with `already_released` while it's in
the shop, and with `unknown_job` after that.

### Closing a stage
To close a stage, as when its machine breaks down, give it a mark of none, and then a limit of 0.

    shop.set_feed_at("weld", none)
    shop.set_limit("weld", 0s)

To open it again, put back its limit, and then its mark. Read both with `stage(name)` before you close it.

    shop.set_limit("weld", 4h)
    shop.set_feed_at("weld", 0s)

**The order matters.** While the stage has a limit of 0 and a mark, a review can still feed it with jobs
that start there. A mark of none isn't enough either, since it doesn't stop a job that fits, so don't put
off the second call.

Jobs that are out already carry on. One that's stuck at the closed stage keeps its room at its later
stages, so other jobs may wait there though no work stands at them.

### Jobs that can wait for ever
- Smaller jobs can keep passing any job but the priority job, even one that's overdue, or keep a later
  stage on its route full. With no cutoff, that can happen to any large job.
- A job that's larger than a limit can only go early. If its first stage's mark is none, it isn't released
  even when the shop is empty.
- The priority job can keep losing its reserved room, to overdue jobs that overtake it, and to more urgent
  jobs that are larger than a limit and go early.
- A paused job waits for ever if it's never resumed.

### Size and speed
The jobs in a shop can add up to exactly as much work as a Duration holds, which is about 36,000 years.
A job takes about 1 KB of memory.

**Review a large pool on a timer.** A review looks at every job, so with one after every step, the total time
grows with the square of the pool. Clearing 10,000 one-step jobs that way took 8 s, and 20,000 took 46 s.

Moving the cutoff, or asking about a job or a stage, doesn't search the pool. But with a cutoff, closing a
stage that most jobs visit is slow, because the search for the priority job sets aside each job that's
larger than a limit. That search stops at the first job that's within every limit, so the cost can fall on
a later call, such as the one that releases or cancels that job, or opens another closed stage. Part of it
comes again now and then if many jobs are canceled, resumed or given new dates while the stage is closed.

These times are for jobs of five steps. The reviews are from [bench/main.stet](bench/main.stet), and the rest
are for a shop with a cutoff, like the one in [test/closed_stage.stet](test/closed_stage.stet).

| | 10,000 jobs | A million |
|-|-|-|
| Reviewing a full shop | 2 ms | 0.5 s |
| Reviewing one that has room, which sorts the jobs that could have it | 8 ms | 1.5 s |
| Setting a cutoff where there was none | 1 ms | 90 ms |
| Raising a limit that no job is larger than, with or without a closed stage | under 0.01 ms | under 0.01 ms |
| Closing a stage that every job visits, or setting the cutoff while it's closed | 8 ms | 1 to 2 s |
| Opening that stage again | under 1 ms | 20 ms |
| Closing all 51 stages, and then opening that one last, in all | 20 ms | 4 s |

## Working on the package
Run `stet prove --thorough` and `stet test --thorough --scripts` to check a change. Then run
`slow/import.sh`, which adds the package to a new project, runs this page's example there, and proves the
claims again. [NOTES.md](NOTES.md) lists the rules that a change has to keep.

- [workgate.stet](workgate.stet) has the public types, and [shop/](shop) has the calls, each with its claims.
  They build on [route.stet](route.stet), [ranking.stet](ranking.stet) and [refusal.stet](refusal.stet).
- [terms/](terms) defines the words that the claims use, and [terms/rules.stet](terms/rules.stet) is the place to
  start. [proved.stet](proved.stet) has the claims that are made from a caller's side, and [proofs/](proofs)
  has what only the prover needs.
- [tests/](tests) checks the package's answers, with a file for each subject.
  [tests/model.tests](tests/model.tests) compares every call with a plain model, on amounts from a microsecond
  to the most that a shop can hold. [tests/closing.tests](tests/closing.tests) reads the calls that close and
  open a stage from this page.
- [test/](test) checks its speed. The tests in tests/ can't, since their clock is simulated, so these are
  whole programs, which run only with `--scripts`.
