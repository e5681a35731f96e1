# Notes

## Open questions about the spec
None. The owner's answers to the earlier questions are among the rules below, and those in REVIEWS.md
keep the answers that the package gives today.

## Rules that must always hold
A stage is *full* when its load is at or over its limit. A job is *held back* while any step after its
first is at a full stage, even a later visit to its own first stage.

A job is *overdue* if it's due at or before the cutoff. The *priority job* is the most urgent waiting job
that's overdue, leaving out any that's paused, or whose contribution at some stage is more than that
stage's whole limit. It *reserves* its contribution at each stage. A less urgent job *gives way* if, at a
stage that both visit, the load, the reserved room and its own contribution add up to more than the
limit. But an overdue job doesn't give way while its first stage is idle. With no cutoff, no job is
overdue, and there's no priority job.

1. An ordinary release never pushes any stage over its limit.
2. A job that doesn't fit is released only when its first stage is idle, and is then marked as early.
   A job that fits is never marked as early.
3. Each stage's load is the sum of the contributions of released jobs that haven't finished there.
   Reserved room is never counted in it.
4. A review leaves no job waiting that fits, or that starts at an idle stage and isn't held back,
   unless that job is paused or gives way.
5. When jobs compete for room, or for an idle stage, the more urgent one gets it. The jobs that
   compete for room are those that fit, and those that compete for an idle stage are the rest,
   unless they're held back. A job that's paused or gives way competes for neither.
6. No job is lost or released twice, and a call that's refused changes nothing.
7. A blocked job names a stage that really has no room for it.
8. The cutoff, and each stage's limit and feed mark, stay as the caller last set them.
9. A call is refused only if it's invalid or the shop can hold no more, and no call panics.
   What a refusal says is true.
10. No release, ordinary or early, is of a job that has a step after its first at a stage that's
    already full. That's judged just before each release, counting those that the review has made.
11. A report that gives a step's number changes that step or nothing.
12. While a stage's limit is 0 and its mark is none, no job that visits it is released.
13. No release of a less urgent job, ordinary or early, leaves the priority job short of room at a
    stage that both visit, unless that job was overdue and its first stage idle. That's judged just
    before each release, with the priority job of that moment.
14. Reserving never stalls the shop: if there's a priority job and no released job is unfinished, a
    review releases it.
15. Changing the cutoff releases no job and calls none back.
16. No job is released while it's paused. A job is paused from `pause` until `resume`, and a new job
    isn't paused.
17. Pausing and resuming never change a job's due date, or its place in the pool's order. Neither
    releases a job or changes a load.
18. A review leaves no stage idle while an overdue job that starts there is waiting, unless that job is
    paused or held back.

## Other rules
- Stage names and job ids are any text, compared exactly.
- A shop takes 2^63 - 1 jobs in its life. After that, `add_job` is refused with `too_many_jobs`.
- A stage that's over its limit blocks only the jobs that visit it.
- `report_work_left` takes from 0 to the step's whole work, and may go back up. A report of 0 doesn't
  finish the step.
- A report is refused for the first of these that applies: an unknown job, a job in the pool, a wrong
  stage, a wrong step number (0 and negative ones too), and the work left.
- `set_feed_at` refuses an unknown stage, and then a negative mark.
- A job that lacks room is reported as blocked even if it also gives way, and so can't go early.

### Decided by the owner
- **Idleness.** A stage is idle when the work standing at it is down to its mark, `feed_at`. The
  default is 0, so nothing is released early until the stage is empty, unless the user asks for it.
- **Urgency** is the earliest due date, and then the job that was added first. The amount of work
  plays no part.
- **The discount.** The nth step of a route counts for 1/n of its work. That stays fixed as the job
  moves, or progress could push a stage over its limit.
- **Partial progress frees no room.** `report_work_left` never changes a load.
- **A blocked job doesn't hold back less urgent ones, unless it's the priority job.** So smaller jobs
  can keep overtaking any other. A job that's larger than a limit is never the priority job, and only
  ever leaves by an early release.
- **An idle stage takes a job that fits first.** A more urgent one that doesn't fit goes early only if
  the stage is still idle after that, so a trickle of small jobs can keep it waiting for ever, unless
  they give way to it.
- **A paused job is never the priority job,** and reserves nothing, even if it's overdue.
- **The bottleneck is the stage that lacks the most room** now, even if the job is larger than another
  stage's whole limit.
