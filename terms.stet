// The terms that the claims in workgate.stet are written in. None of this is compiled.

part of workgate

spec fn Shop.keeps_other_jobs(self, before: Shop, id: Str) -> Bool {
  every other: Text {
    other == id or identical(@jobs.get(other), before.jobs.get(other))
  }
}

spec fn Shop.keeps_stage_settings(self, before: Shop) -> Bool {
  every name: Text {
    @stages.get(name)?.settings() == before.stages.get(name)?.settings()
  }
}

spec fn Stage.settings(self) -> (Amount, Amount?) { (@limit, @feed_at) }

// The rule for each kind of release, in terms of the job's steps.
spec fn Shop.allows(self, kind: ReleaseKind, job: Job) -> Bool {
  not job.is_released and match kind {
    :ordinary => every name, stage in @stages {
      job.contribution(name) == 0 or stage.load + job.contribution(name) <= stage.limit
    }
    :early => @stages.get(job.route.steps[0].stage) is some(first)
      and first.feed_at is some(mark)
      and first.queue <= mark
  }
}

// The job would take this stage over its limit, and no other stage further.
spec fn Shop.is_bottleneck(self, bottleneck: Bottleneck, job: Job) -> Bool {
  needed = job.contribution(bottleneck.stage)
  shortfall = bottleneck.shortfall.micros()
  needed > 0
    and shortfall > 0
    and bottleneck.needed.micros() == needed
    and @stages.get(bottleneck.stage) is some(stage)
    and stage.load + needed == stage.limit + shortfall
    and every name, other in @stages {
      job.contribution(name) == 0 or other.load + job.contribution(name) <= other.limit + shortfall
    }
}

spec fn Job.contribution(self, stage: Str) -> Int {
  route.contribution(@route.steps, @route.done, stage)
}

spec fn Job.load_on(self, stage: Str) -> Int {
  if @is_released { @contribution(stage) } else { 0 }
}

spec fn Job.is_at(self, stage: Str) -> Bool {
  @is_released and @route.steps.get(@route.done) is some(step) and step.stage == stage
}

spec fn Job.queued_at(self, stage: Str) -> Int {
  if @is_at(stage) { @route.work_left } else { 0 }
}
