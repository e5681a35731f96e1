// The reasons that a shop refuses a call.

pub type Refusal =
  | duplicate_stage(Text)
  | unknown_stage(Text)
  | negative_limit(Text)
  | negative_feed_mark(Text)
  | duplicate_job(Text)
  | unknown_job(Text)
  | empty_route
  | no_work_at(Text)
  | too_much_work
  // The shop has taken 2^63 - 1 jobs in its life. Finishing some doesn't help.
  | too_many_jobs
  | not_released(Text)
  // Only a job that's in the pool can be paused or resumed.
  | already_released(Text)
  // The report named another stage. This holds the one that the job is at.
  | job_is_at(Text)
  // The report had the right stage but another step's number. This holds the number of the step
  // that the job is on, counting from 1.
  | job_is_on_step(Int)
  // This holds the work that the step was given.
  | work_left_out_of_range(Duration)

pub Refusal is Shown {
  fn text(self) -> Text {
    match self {
      :duplicate_stage(stage) => "there is already a stage called {stage}"
      :unknown_stage(stage) => "there is no stage called {stage}"
      :negative_limit(stage) => "the limit of {stage} can't be negative"
      :negative_feed_mark(stage) => "the feed_at of {stage} can't be negative"
      :duplicate_job(job) => "there is already a job called {job}"
      :unknown_job(job) => "there is no job called {job}"
      :empty_route => "a route needs at least one step"
      :no_work_at(stage) => "the work at {stage} has to be more than 0"
      :too_much_work => "the shop's jobs would add up to more work than a Duration can hold"
      :too_many_jobs => "the shop has taken as many jobs as it can number"
      :not_released(job) => "{job} is still in the pool"
      :already_released(job) => "{job} has already been released"
      :job_is_at(stage) => "the job is at {stage}, and not at the stage that was reported"
      :job_is_on_step(step) => "the job is on step {step}, and not on the step that was reported"
      :work_left_out_of_range(work) => "the work left has to be from 0 to the step's {work}"
    }
  }
}
