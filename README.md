# workgate

A Stet package that keeps jobs in a pool until every stage on their route has room, and releases one
early only to feed a stage that's about to go idle.

Pushing every job into a process at once makes all of them slow. With workgate, you set a load limit
for each stage, and ask it which jobs to start. It reads no clock and does no input or output. A
`Shop` is a value in memory, and has no saved form.

## Using it
Add it to your project with `stet add PATH/TO/workgate local/workgate`.

```stet
import local/workgate { Shop, Step }

fn main() {
  var shop = Shop.new()
  shop.add_stage("saw", limit: 8h)
  shop.add_stage("weld", limit: 4h)

  now = Clock.now()
  route: List<Step> = [Step { stage: "saw", work: 2h }, Step { stage: "weld", work: 6h }]
  shop.add_job("gate", now + 24h, route)
  shop.add_job("rail", now + 48h, route)

  for release in shop.review() { Console.print("start {release.job} ({release.kind})") }
  if shop.job("rail") is some(:blocked(bottleneck)) {
    Console.print("rail waits for {bottleneck.stage}")
  }

  // The saw now has nothing to do, so it's fed although there's still no room at weld.
  shop.finish_step("gate", "saw")
  for release in shop.review() { Console.print("start {release.job} ({release.kind})") }
}
```

This prints:

    start gate (ordinary)
    rail waits for weld
    start rail (early)

[demo/main.stet](demo/main.stet) runs a small shop hour by hour, and is a good program to start from.

| Call | What it does |
|-|-|
| `add_stage(name, limit, feed_at = 0s)` | Adds a stage. |
| `add_job(id, due, steps)` | Puts a job in the pool. Each step needs some work, and a route may revisit a stage. |
| `review()` | Releases jobs, and returns them in order, each marked `ordinary` or `early`. |
| `finish_step(id, stage)` | Frees the step's room, and returns the next stage. After its last step, a job is forgotten. |
| `report_work_left(id, stage, left)` | Says how much of the current step is left. That changes the queue, and not the load. |
| `job(id)` | Says that a job `fits`, is `blocked` by a bottleneck, or is `at` a stage. |
| `stage(name)` | Returns a stage's limit, load and queue. |
| `pool()` | Lists the waiting jobs, most urgent first. |
| `set_limit(name, limit)`, `set_due(id, due)`, `cancel(id)` | Change the plan. A lower limit calls no job back. |

Only `review` releases jobs, so call it after each change, or on a timer. A bad call fails with a
`Refusal`.

## How it decides
- **Load.** The nth step of a route contributes 1/n of its work to its stage's load, from the job's
  release until that step is finished. Above, each job counts for 2 hours at saw and 3 at weld.
- **Ordinary releases.** A review goes through the pool by due date, and then by arrival. It releases
  each job that keeps all of its stages within their limits, and passes over the others.
- **Early releases.** A stage's *queue* is the work that's standing at it now, with no discount. If
  that's still `feed_at` or less after the ordinary releases, the stage is *idle*, and gets the most
  urgent jobs that start there until it isn't, whatever the limits. Use `feed_at: 30m` to feed it
  half an hour before it runs dry. Use `feed_at: none` for a stage that may stand idle, such as a
  fast one that would flood a slow one after it.
- **Bottleneck.** A blocked job names the stage that it would take furthest over its limit.

The jobs in a shop can add up to as much work as a Duration holds, which is about 36,000 years. A
review looks at every job. In [bench/main.stet](bench/main.stet), with five steps a job, reviewing a
full shop took about 1 ms for 10,000 jobs, and 0.4 s for a million. A job takes about 1 KB.

## What's proved
- An ordinary release never pushes a stage over its limit, or further over it.
- Every other release is marked `early`, and is made while the job's first stage is idle.
- After every call, each stage's load is the sum of the contributions of the released jobs that
  haven't finished there, and its queue is the work left of the steps that they're on there.
- A review leaves no job in the pool that fits, or whose first stage is idle.
- A review returns exactly the jobs that left the pool, once each. Calls about one job leave all the
  other jobs as they were, and a refused call changes nothing.
- A waiting job is reported as blocked exactly when it doesn't fit. Its bottleneck lacks just the room
  that's reported, and no stage on its route lacks more.

These are only tested, by examples and against a plain model: that jobs are taken in order of urgency,
that jobs which fit go first and are never marked early, and which of two equal bottlenecks is named.
Lookups and arithmetic aren't all proved to be free of panics, so the rest are checked at run time.
