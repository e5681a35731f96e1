# Notes

## Rules that must always hold
README.md defines the words that these use, under "How it decides".

1. An ordinary release never pushes any stage over its limit.
2. A job that doesn't fit is released only when its first stage is idle, and is then marked as early.
   A job that fits is never marked as early.
3. Each stage's load is the sum of the contributions of released jobs that haven't finished there.
   Reserved room is never counted in it.
4. No release, ordinary or early, is of a job that's paused, is held back or visits a closed stage.
   That's judged just before each release, counting those that the review has made.
5. A review leaves no job waiting that fits, or that starts at an idle stage and isn't held back, unless
   that job is paused or gives way. Giving way never keeps an overdue job from an idle first stage.
6. When jobs compete for room, or for an idle stage, the more urgent one gets it. The jobs that
   compete for room are those that fit, and those that compete for an idle stage are the rest,
   unless they're held back. A job that's paused or gives way competes for neither.
7. No release of a less urgent job, ordinary or early, leaves the priority job short of room at a
   stage that both visit, unless that job was overdue and its first stage idle. That's judged just
   before each release, with the priority job of that moment.
8. Reserving never stalls the shop: if there's a priority job and no released job is unfinished, a
   review releases it.
9. A blocked job names a stage that really has no room for it.
10. No job is lost or released twice. Only a review releases a job, and no call puts one back in the pool.
11. The cutoff, and each stage's limit and feed mark, stay as the caller last set them.
12. A job is paused from `pause` until `resume`, and a new job isn't paused. Neither call changes a load,
    the job's due date or its place in the pool's order.
13. A report that gives a step's number changes that step or nothing.
14. A call is refused only if it's invalid or the shop can hold no more. It then changes nothing, and
    what the refusal says is true. No call panics.

## Other rules
- Stage names and job ids are any text, compared exactly.
- A shop takes 2^63 - 1 jobs in its life. After that, `add_job` is refused with `too_many_jobs`.
- A stage that's over its limit blocks only the jobs that visit it.
- A stage's feed mark may be above its limit.
- A job that can never fit is reported as `blocked`, just as one with a passing shortage is.
- The bottleneck is the stage that lacks the most room now, even if another stage on the route is closed,
  or the job is larger than another stage's whole limit.
- `report_work_left` takes from 0 to the step's whole work, and may go back up. A report of 0 doesn't
  finish the step.
- A report is refused for the first of these that applies: an unknown job, a job in the pool, a wrong
  stage, a wrong step number (0 and negative ones too), and the work left.
- `add_job` refuses a duplicate id, then an empty route, and then the first step that has a fault. Within
  a step, an unknown stage comes before its work.
- `set_feed_at` refuses an unknown stage, and then a negative mark.
