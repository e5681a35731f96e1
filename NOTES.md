# Notes

## Open questions about the spec
- **Is a stage fed when it's "idle", or "about to go idle"?** The spec says both. Each stage has a
  mark, `feed_at`, and counts as idle when the work standing at it is down to that mark. The default
  is 0, so nothing is released early until the stage is empty, unless the user asks for it.
- **May an early release overload a later stage without bound?** The spec sets no bound, so there is
  none. A fast first stage that keeps running dry can empty the whole pool into a slow stage after
  it. The user can turn early releases off for such a stage, but only when adding it. The alternative
  is to hold back an early job while a later stage on its route is already over its limit.
- **Should a stage's feed mark be changeable?** It isn't, and a limit of 0 doesn't stop early releases,
  so a stage can't be closed once it's added. The alternative is a call like `set_limit` for the mark.
- **Should a repeated report always be refused?** A report names a job and a stage, and is about the
  step that the job is on. So a repeat is refused only if the job is elsewhere or gone. If it's at that
  stage again, a repeated `finish_step` finishes that step too, and frees its room. The alternative is
  for a report to give the step's number.
- **Does partial progress free room?** We say no: only `finish_step` lowers a load. The alternative is
  to count just the work left, and then a report that goes back up could push a stage over its limit.
- **What is urgency?** We take the earliest due date, and then the job that was added first. The
  amount of work plays no part.
- **What is the discount?** We take the usual one in workload control: the nth step of a route counts
  for 1/n of its work. It stays fixed as the job moves, or progress could push a stage over its limit.
- **Does a blocked job hold back less urgent ones?** We say no. So smaller jobs can keep overtaking a
  large one, and a job that's larger than a limit only ever leaves by an early release.
- **Which job feeds an idle stage: an urgent one that doesn't fit, or a less urgent one that does?** We
  take the one that fits, since that breaks no limit. The urgent one goes early only if the stage is
  still idle after that, so a trickle of small jobs can hold it back for ever. The alternative is to
  feed an idle stage by urgency alone, which breaks limits more often.
- **Which stage is a job's bottleneck?** We name the one that lacks the most room now, even if the job
  is larger than another stage's whole limit. The alternative is to name that other stage first.

## Rules that must always hold
1. An ordinary release never pushes any stage over its limit.
2. A job that doesn't fit is released only when its first stage is idle, and is then marked as early.
   A job that fits is never marked as early.
3. Each stage's load is the sum of the contributions of released jobs that haven't finished there.
4. A review leaves no job waiting that fits, or that could feed an idle stage.
5. When jobs compete for room, or for an idle stage, the more urgent one gets it. The jobs that
   compete for room are those that fit, and those that compete for an idle stage are the rest.
6. No job is lost or released twice, and a call that's refused changes nothing.
7. A blocked job names a stage that really has no room for it.
8. A stage's limit and feed mark stay as the caller set them.
9. A call is refused only if it's invalid or the shop can hold no more, and no call panics.
   What a refusal says is true.

## Other rules
- Stage names and job ids are any text, compared exactly.
- A shop takes 2^63 - 1 jobs in its life. After that, `add_job` is refused with `too_many_jobs`.
- A stage that's over its limit blocks only the jobs that visit it.
- `report_work_left` takes from 0 to the step's whole work, and may go back up. A report of 0 doesn't
  finish the step.
