// The rules of release, as terms for the claims. None of this is compiled, and it calls none of the
// code that it checks.
//
// A review judges each release by the shop as it is at that turn. So a term that takes `earlier` is
// about the shop once those releases have been made. With `[]`, it's about the shop as it stands.

part of workgate

spec fn Job.contribution(self, stage: Str) -> Int {
  route.contribution(@route.steps, @route.done, stage)
}

spec fn Job.load_on(self, stage: Str) -> Int {
  if @state == :released { @contribution(stage) } else { 0 }
}

spec fn Job.queued_at(self, stage: Str) -> Int {
  if @is_at(stage) { @route.work_left } else { 0 }
}

// What the job adds to a stage's queue when it's released.
spec fn Job.first_work_at(self, stage: Str) -> Int {
  claim result >= 0

  first = @route.steps[0]
  if first.stage == stage { first.work.micros() } else { 0 }
}

// What these releases would add to a stage's load.
spec fn Shop.load_from(self, releases: [Release], stage: Str) -> Int {
  claim result >= 0

  releases.sum(release => if @jobs.get(release.job) is some(job) {
    job.contribution(stage)
  } else {
    0
  })
}

// What these releases would add to a stage's queue.
spec fn Shop.queue_from(self, releases: [Release], stage: Str) -> Int {
  claim result >= 0

  releases.sum(release => if @jobs.get(release.job) is some(job) {
    job.first_work_at(stage)
  } else {
    0
  })
}

// How far the stage's load is under its limit. This is negative if it's over.
spec fn Shop.room_at(self, name: Str, earlier: [Release]) -> Int {
  require @stages.has(name)

  @stages[name].limit - @stages[name].load - @load_from(earlier, name)
}

// Whether this job is the more urgent of the two.
spec fn Job.outranks(self, rival: Job) -> Bool {
  @due < rival.due or (@due == rival.due and @arrival < rival.arrival)
}

// Releasing the job would keep every stage on its route within its limit.
spec fn Shop.fits(self, job: Job, earlier: [Release]) -> Bool {
  every name, _ in @stages {
    job.contribution(name) == 0 or job.contribution(name) <= @room_at(name, earlier)
  }
}

// A stage is idle when its queue is down to its mark.
spec fn Shop.starts_at_idle_stage(self, job: Job, earlier: [Release]) -> Bool {
  @stages.get(job.route.steps[0].stage) is some(first)
    and first.feed_at is some(mark)
    and first.queue + @queue_from(earlier, job.route.steps[0].stage) <= mark
}

// A step after the job's first is at a full stage.
spec fn Shop.is_held_back(self, job: Job, earlier: [Release]) -> Bool {
  any name, _ in @stages { job.visits_later(name) and @room_at(name, earlier) <= 0 }
}

// Whether any step after the job's first is at this stage.
spec fn Job.visits_later(self, stage: Str) -> Bool {
  any at in 1..@route.steps.size { @route.steps[at].stage == stage }
}

// The job meets the rule for this kind of release. It may still have to give way.
spec fn Shop.qualifies(self, kind: ReleaseKind, job: Job, earlier: [Release]) -> Bool {
  job.state == :ready and match kind {
    :ordinary => @fits(job, earlier)
    :early => @starts_at_idle_stage(job, earlier) and not @is_held_back(job, earlier)
  }
}

spec fn Shop.is_overdue(self, job: Job) -> Bool {
  @priority.cutoff is some(cutoff) and job.due <= cutoff
}

// The job is waiting, isn't paused, and would fit if every stage were empty.
spec fn Job.contends(self, stages: Stages) -> Bool {
  opaque
  @state == :ready and every name, stage in stages { @contribution(name) <= stage.limit }
}

spec fn Shop.may_reserve(self, job: Job) -> Bool { @is_overdue(job) and job.contends(@stages) }

// The job may reserve room, and no more urgent one that's still waiting may.
spec fn Shop.is_priority(self, id: Str, earlier: [Release]) -> Bool {
  @jobs.get(id) is some(job)
    and @may_reserve(job)
    and not is_among(id, earlier)
    and every other, rival in @jobs {
      if @may_reserve(rival) and rival.outranks(job) { is_among(other, earlier) }
    }
}

spec fn is_among(id: Str, releases: [Release]) -> Bool {
  releases.count(release => release.job == id) > 0
}

// Both jobs visit the stage, and together they need more room than it has.
spec fn Shop.clash_at(self, job: Job, priority: Job, name: Str, earlier: [Release]) -> Bool {
  @stages.has(name)
    and job.contribution(name) > 0
    and priority.contribution(name) > 0
    and job.contribution(name) + priority.contribution(name) > @room_at(name, earlier)
}

// The job needn't leave reserved room free.
spec fn Shop.may_overtake(self, job: Job, earlier: [Release]) -> Bool {
  opaque
  @is_overdue(job) and @starts_at_idle_stage(job, earlier)
}

spec fn Shop.gives_way_to(self, id: Str, job: Job, earlier: [Release]) -> Bool {
  @jobs.get(id) is some(priority)
    and @is_priority(id, earlier)
    and priority.outranks(job)
    and not @may_overtake(job, earlier)
    and any name, _ in @stages { @clash_at(job, priority, name, earlier) }
}

spec fn Shop.gives_way(self, job: Job, earlier: [Release]) -> Bool {
  opaque
  any id, _ in @jobs { @gives_way_to(id, job, earlier) }
}

// Nothing keeps the job from this kind of release, though it may not be its turn.
spec fn Shop.may_go(self, kind: ReleaseKind, id: Str, earlier: [Release]) -> Bool {
  @jobs.get(id) is some(job)
    and not is_among(id, earlier)
    and @qualifies(kind, job, earlier)
    and not @gives_way(job, earlier)
}

spec fn Shop.none_may_go(self, kind: ReleaseKind, earlier: [Release]) -> Bool {
  every id, _ in @jobs { not @may_go(kind, id, earlier) }
}

// The job may go by this kind of release, and no more urgent job may. Nothing goes early while any
// job may go as an ordinary release, so a job that fits is never marked early.
spec fn Shop.is_next(self, kind: ReleaseKind, id: Str, earlier: [Release]) -> Bool {
  @jobs.get(id) is some(job)
    and @may_go(kind, id, earlier)
    and (kind == :ordinary or @none_may_go(:ordinary, earlier))
    and every other, rival in @jobs { not (@may_go(kind, other, earlier) and rival.outranks(job)) }
}

// Each release is the one that's next once those before it have been made.
spec fn Shop.is_in_turn(self, releases: [Release]) -> Bool {
  every at, release in releases {
    @is_next(release.kind, release.job, releases[..at]) and @names_first_stage(release)
  }
}

spec fn Shop.names_first_stage(self, release: Release) -> Bool {
  @jobs.get(release.job) is some(job) and release.first_stage == job.route.steps[0].stage
}
