test "a refusal says what was wrong, and names the stage or job" {
  cases: List<(Refusal, Text)> = [
    (:duplicate_stage("saw"), "there is already a stage called saw"),
    (:unknown_stage("saw"), "there is no stage called saw"),
    (:negative_limit("saw"), "the limit of saw can't be negative"),
    (:negative_feed_mark("saw"), "the feed_at of saw can't be negative"),
    (:duplicate_job("gate"), "there is already a job called gate"),
    (:unknown_job("gate"), "there is no job called gate"),
    (:empty_route, "a route needs at least one step"),
    (:no_work_at("saw"), "the work at saw has to be more than 0"),
    (:too_much_work, "the shop's jobs would add up to more work than a Duration can hold"),
    (:too_many_jobs, "the shop has taken as many jobs as it can number"),
    (:not_released("gate"), "gate is still in the pool"),
    (:already_released("gate"), "gate has already been released"),
    (:job_is_at("weld"), "the job is at weld, and not at the stage that was reported"),
    (:job_is_on_step(2), "the job is on step 2, and not on the step that was reported"),
    (:work_left_out_of_range(2h), "the work left has to be from 0 to the step's 7200s"),
  ]

  for (refusal, message) in cases { expect "{refusal}" == message }
}
