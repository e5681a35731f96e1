// The reasons that a shop refuses a call.

pub type Refusal =
  | duplicate_stage(Text)
  | unknown_stage(Text)
  | negative_limit(Text)
  | duplicate_job(Text)
  | empty_route
  | no_work_at(Text)
  | too_much_work

pub Refusal is Shown {
  fn text(self) -> Text {
    match self {
      :duplicate_stage(stage) => "there is already a stage called {stage}"
      :unknown_stage(stage) => "there is no stage called {stage}"
      :negative_limit(stage) => "the limit of {stage} can't be negative"
      :duplicate_job(job) => "there is already a job called {job}"
      :empty_route => "a route needs at least one step"
      :no_work_at(stage) => "the work at {stage} has to be more than 0"
      :too_much_work => "the shop's jobs would add up to more work than a Duration can hold"
    }
  }
}
