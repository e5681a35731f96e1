// A job's way through the stages, and how much it counts toward each stage's load.
//
// Amounts are kept as whole microseconds, since a sum of Durations is silently clamped.

// The longest Duration, in microseconds, which is about 36,000 years.
pub const max_work = 1 << 60

// The other claims take this limit from the code, so this one says that it's the right one.
claim Duration.checked_from_micros(max_work) is some(longest)
  and every other: Duration { other <= longest }

// One visit to a stage, and the work that's needed there.
pub data Step { stage: Text, work: Duration }

pub type Route {
  pub readonly steps: List<Step>,
  // The work of all the steps, with no discount.
  pub readonly work: Int,
  // How many steps are finished.
  pub readonly done: Size,
  // The work that remains of the current step, with no discount.
  pub readonly work_left: Int,
  // What the unfinished steps count for at each stage. Until a step is finished, the stages are in
  // the order of their first visits.
  pub readonly shares: Map<Text, Int>,
}
  claim @done < @steps.size and 0 <= @work_left <= @steps[@done].work.micros()
  claim @work == @steps.sum(step => step.work.micros()) and 0 < @work <= max_work
  claim every step in @steps { step.work > 0s }
  claim every _, share in @shares { 0 < share <= @work }
  claim @shares.has(@steps[@done].stage)
  claim every stage: Text {
    (@shares.get(stage) else 0) == contribution(@steps, @done, stage)
  }

pub fn Route.new(take steps: List<Step>) -> Route {
  proved require steps.size > 0 and every step in steps { step.work > 0s }
  proved require steps.sum(step => step.work.micros()) <= max_work
  claim result.steps == old steps and result.done == 0
  claim result.work_left == result.steps[0].work.micros()
  claim every stage, _ in result.shares {
    any step in result.steps { step.stage == stage }
  }

  var shares = Map<Text, Int>()
  for index, step in steps {
    invariant every stage: Text {
      (shares.get(stage) else 0) == range_list(0, index).sum(at => counted_at(steps, at, stage))
    }

    invariant every _, share in shares {
      share <= steps[..index].sum(earlier => earlier.work.micros())
    }

    prove steps[..index + 1].sum(earlier => earlier.work.micros()) <= max_work
    shares.get_or_insert(step.stage, 0) += discounted(step.work, index)
  }

  work = steps.sum(step => step.work.micros())
  work_left = steps[0].work.micros()
  Route { steps, work, done: 0, work_left, shares }
}

// The stage of the first step that isn't finished.
pub fn Route.stage(self) -> Str { @steps[@done].stage }

pub fn Route.is_on_last_step(self) -> Bool { @done == @steps.size - 1 }

pub fn Route.set_work_left(edit self, left: Duration) {
  require 0s <= left <= @steps[@done].work

  @work_left = left.micros()
}

// Finishes the current step, and returns what it counted for.
pub fn Route.advance(edit self) -> Int {
  require not @is_on_last_step()
  claim @steps == old @steps and @done == old @done + 1
  claim @work_left == @steps[@done].work.micros()
  claim every stage: Text {
    contribution(@steps, old @done, stage) - contribution(@steps, @done, stage)
      == if stage == (old self).stage() { result } else { 0 }
  }

  claim every stage, _ in @shares { (old @shares).has(stage) }

  step = @steps[@done]
  freed = discounted(step.work, @done)
  @shares[step.stage] -= freed
  if @shares[step.stage] == 0 { @shares.swap_remove(step.stage) }
  @done += 1
  @work_left = @steps[@done].work.micros()
  freed
}

// The nth step counts for 1/n of its work. That's rounded up, so that no step is free and rounding
// never lets a job past a limit.
fn discounted(work: Duration, index: Size) -> Int {
  claim (result - 1) * (index + 1) < work.micros() <= result * (index + 1)

  work.micros().ceil_div(index + 1)
}

// What a job contributes to a stage's load once it has finished `done` of its steps.
pub spec fn contribution(steps: [Step], done: Int, stage: Str) -> Int {
  claim result >= 0
  claim result >= counted_at(steps, done, stage)

  range_list(done, steps.size).sum(at => counted_at(steps, at, stage))
}

spec fn counted_at(steps: [Step], index: Int, stage: Str) -> Int {
  claim result >= 0

  if steps.get(index) is some(step) and step.stage == stage and step.work > 0s {
    (step.work.micros() + index) / (index + 1)
  } else {
    0
  }
}

// No step is free, so each one that isn't finished has a share at its stage.
pub proof fn every_step_counts(route: Route) {
  claim every at in route.done..route.steps.size { route.shares.has(route.steps[at].stage) } by {
    step_counts(route.steps, route.done, at)
  }
}

// The same for one step, by induction on the steps before it.
proof fn step_counts(steps: [Step], done: Int, at: Int) {
  require 0 <= done <= at < steps.size and steps[at].work > 0s
  claim contribution(steps, done, steps[at].stage) > 0
  decreases at - done

  if done < at { step_counts(steps, done + 1, at) }
}

// A job contributes only at the stages that its steps are at.
pub proof fn only_steps_count(steps: [Step], done: Int, stage: Str) {
  claim contribution(steps, done, stage) == 0 or any step in steps { step.stage == stage }
}
