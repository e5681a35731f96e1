// What the other calls accept, refuse, report and leave alone. None of this is compiled.

part of workgate

spec fn Shop.accepts(self, steps: [Step]) -> Bool {
  steps.size > 0
    and @booked + steps.sum(step => step.work.micros()) <= max_work
    and every step in steps { @stages.has(step.stage) and step.work > 0s }
}

spec fn Job.is_at(self, stage: Str) -> Bool {
  @state == :released and @route.steps.get(@route.done) is some(step) and step.stage == stage
}

// The job has finished just the steps before the one with this number, if a number is given.
spec fn Job.is_on(self, step: Int?) -> Bool {
  if step is some(number) { @route.done == number - 1 } else { true }
}

// What the refusal says is true of a new job's steps.
spec fn Shop.is_fault_of_steps(self, reason: Refusal, steps: [Step]) -> Bool {
  match reason {
    :empty_route => steps.is_empty()
    :unknown_stage(named) => not @stages.has(named) and any step in steps { step.stage == named }
    :no_work_at(named) => any step in steps { step.stage == named and step.work <= 0s }
    :too_much_work => @booked + steps.sum(step => max(step.work.micros(), 0)) > max_work
    else => false
  }
}

// What the refusal says is true of a report that this job is at this stage, on this step.
spec fn Shop.is_fault_of_report(self, reason: Refusal, id: Str, stage: Str, step: Int?) -> Bool {
  job = @jobs.get(id) else return reason is :unknown_job(named) and named == id
  match reason {
    :not_released(named) => named == id and job.state != :released
    :job_is_at(actual) => actual != stage and job.is_at(actual)
    :job_is_on_step(actual) => job.is_at(stage) and job.is_on(actual) and not job.is_on(step)
    else => false
  }
}

// What the refusal says is true of a job that was to be paused or resumed.
spec fn Shop.is_fault_of_pause(self, reason: Refusal, id: Str) -> Bool {
  job = @jobs.get(id) else return reason is :unknown_job(named) and named == id
  reason is :already_released(named) and named == id and job.state == :released
}

// The job would take this stage over its limit, and no other stage further.
spec fn Shop.is_bottleneck(self, bottleneck: Bottleneck, job: Job) -> Bool {
  needed = job.contribution(bottleneck.stage)
  shortfall = bottleneck.shortfall.micros()
  needed > 0
    and shortfall > 0
    and bottleneck.needed.micros() == needed
    and @stages.get(bottleneck.stage) is some(stage)
    and stage.load + needed == stage.limit + shortfall
    and every name, other in @stages {
      job.contribution(name) == 0 or other.load + job.contribution(name) <= other.limit + shortfall
    }
}

// This names the priority job, and the first stage on the job's route where it gives way to that.
spec fn Shop.first_gives_way_at(self, reservation: Reservation, job: Job) -> Bool {
  priority = @jobs.get(reservation.job) else return false
  if @may_overtake(job, earlier: []) { return false }
  @is_priority(reservation.job, earlier: [])
    and priority.outranks(job)
    and any at, step in job.route.steps {
      step.stage == reservation.stage
        and @clash_at(job, priority, step.stage, earlier: [])
        and every passed in job.route.steps[..at] {
          not @clash_at(job, priority, passed.stage, earlier: [])
        }
    }
}

// Each of these jobs is more urgent than all that come after it, so none is listed twice.
spec fn Shop.is_in_order(self, ids: [Text]) -> Bool {
  every first in 0..ids.size {
    every second in first + 1..ids.size {
      @jobs.get(ids[first]) is some(job)
        and @jobs.get(ids[second]) is some(rival)
        and job.outranks(rival)
    }
  }
}

spec fn Stage.has_mark(self, feed_at: Duration?) -> Bool {
  if feed_at is some(mark) {
    @feed_at is some(kept) and kept == mark.micros()
  } else {
    @feed_at is none
  }
}

spec fn Shop.keeps_other_jobs(self, before: Shop, id: Str) -> Bool {
  every other: Text {
    other == id or identical(@jobs.get(other), before.jobs.get(other))
  }
}

spec fn Shop.keeps_other_stages(self, before: Shop, name: Str) -> Bool {
  every other: Text {
    other == name or @stages.get(other) == before.stages.get(other)
  }
}

spec fn Shop.keeps_stage_settings(self, before: Shop) -> Bool {
  same_settings(@stages, before.stages)
}

// No stage has come or gone, and each has the limit and the feed mark that it had.
spec fn same_settings(after: Stages, before: Stages) -> Bool {
  every name: Text { after.get(name)?.settings() == before.get(name)?.settings() }
}

spec fn Stage.settings(self) -> (Amount, Amount?) { (@limit, @feed_at) }

// The job is now in this state. Nothing else about it has changed, nor any other job or any stage.
spec fn Shop.differs_only_by_state(self, before: Shop, id: Str, state: JobState) -> Bool {
  before.jobs.get(id) is some(job)
    and identical(@jobs.get(id), some(Job { ..job, state }))
    and @keeps_other_jobs(before, id)
    and identical(@stages, before.stages)
}

// This is the same job on the same route, and differs only in how far along it is.
spec fn Job.is_progress_of(self, before: Job) -> Bool {
  identical(self, Job { ..before, route: @route }) and @route.steps == before.route.steps
}
