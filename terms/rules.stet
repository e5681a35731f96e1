// The rules of release, as terms for the claims. None of this is compiled, and it calls none of the
// code that it checks.

part of workgate

spec fn Job.contribution(self, stage: Str) -> Int {
  route.contribution(@route.steps, @route.done, stage)
}

spec fn Job.load_on(self, stage: Str) -> Int {
  if @state == :released { @contribution(stage) } else { 0 }
}

spec fn Job.queued_at(self, stage: Str) -> Int {
  if @is_at(stage) { @route.work_left } else { 0 }
}

// What the job adds to a stage's queue when it's released.
spec fn Job.first_work_at(self, stage: Str) -> Int {
  claim result >= 0

  first = @route.steps[0]
  if first.stage == stage { first.work.micros() } else { 0 }
}

// What these releases would add to a stage's load.
spec fn Shop.load_from(self, releases: [Release], stage: Str) -> Int {
  claim result >= 0

  releases.sum(release => if @jobs.get(release.job) is some(job) {
    job.contribution(stage)
  } else {
    0
  })
}

// What these releases would add to a stage's queue.
spec fn Shop.queue_from(self, releases: [Release], stage: Str) -> Int {
  claim result >= 0

  releases.sum(release => if @jobs.get(release.job) is some(job) {
    job.first_work_at(stage)
  } else {
    0
  })
}

// Whether this job is the more urgent of the two.
spec fn Job.outranks(self, rival: Job) -> Bool {
  @due < rival.due or (@due == rival.due and @arrival < rival.arrival)
}

// Whether any step after the job's first is at this stage.
spec fn Job.visits_later(self, stage: Str) -> Bool {
  any at in 1..@route.steps.size { @route.steps[at].stage == stage }
}

// The rule for each kind of release, in terms of the job's steps, with no reserved room counted.
spec fn Shop.allows(self, kind: ReleaseKind, job: Job) -> Bool {
  job.state == :ready and match kind {
    :ordinary => every name, stage in @stages {
      job.contribution(name) == 0 or stage.load + job.contribution(name) <= stage.limit
    }
    :early => @stages.get(job.route.steps[0].stage) is some(first)
      and first.feed_at is some(mark)
      and first.queue <= mark
      and every name, stage in @stages { not job.visits_later(name) or stage.load < stage.limit }
  }
}

// This is what `allows` would say once the earlier releases had been made.
spec fn Shop.allows_after(self, earlier: [Release], kind: ReleaseKind, id: Str) -> Bool {
  @jobs.get(id) is some(job)
    and job.state == :ready
    and earlier.count(release => release.job == id) == 0
    and match kind {
      :ordinary => every name, stage in @stages {
        job.contribution(name) == 0
          or stage.load + @load_from(earlier, name) + job.contribution(name) <= stage.limit
      }
      :early => @stages.get(job.route.steps[0].stage) is some(first)
        and first.feed_at is some(mark)
        and first.queue + @queue_from(earlier, job.route.steps[0].stage) <= mark
        and every name, stage in @stages {
          not job.visits_later(name) or stage.load + @load_from(earlier, name) < stage.limit
        }
    }
}

spec fn Shop.is_overdue(self, job: Job) -> Bool {
  @priority.cutoff is some(cutoff) and job.due <= cutoff
}

// The job is waiting, isn't paused, and would fit if every stage were empty.
spec fn Job.contends(self, stages: Stages) -> Bool {
  opaque
  @state == :ready and every name, stage in stages { @contribution(name) <= stage.limit }
}

spec fn Shop.may_reserve(self, job: Job) -> Bool { @is_overdue(job) and job.contends(@stages) }

// No more urgent job could reserve room in this one's place.
spec fn Shop.is_priority(self, id: Str) -> Bool {
  @jobs.get(id) is some(job)
    and @may_reserve(job)
    and every _, rival in @jobs { not (@may_reserve(rival) and rival.outranks(job)) }
}

// This is what `is_priority` would say once the earlier releases had been made.
spec fn Shop.is_priority_after(self, earlier: [Release], id: Str) -> Bool {
  @jobs.get(id) is some(job)
    and @may_reserve(job)
    and earlier.count(release => release.job == id) == 0
    and every other, rival in @jobs {
      if @may_reserve(rival) and rival.outranks(job) {
        earlier.count(release => release.job == other) > 0
      }
    }
}

// Both jobs visit the stage, and together they need more than this room there.
spec fn Job.crowds(self, other: Job, stage: Str, room: Int) -> Bool {
  @contribution(stage) > 0
    and other.contribution(stage) > 0
    and @contribution(stage) + other.contribution(stage) > room
}

spec fn Shop.clash_at(self, job: Job, priority: Job, name: Str) -> Bool {
  @stages.get(name) is some(stage) and job.crowds(priority, name, stage.limit - stage.load)
}

// The job is overdue and its first stage is idle, so it needn't leave reserved room free.
spec fn Shop.may_overtake(self, job: Job) -> Bool {
  @is_overdue(job)
    and @stages.get(job.route.steps[0].stage) is some(first)
    and first.feed_at is some(mark)
    and first.queue <= mark
}

// This is what `may_overtake` would say once the earlier releases had been made.
spec fn Shop.may_overtake_after(self, earlier: [Release], job: Job) -> Bool {
  opaque
  @is_overdue(job)
    and @stages.get(job.route.steps[0].stage) is some(first)
    and first.feed_at is some(mark)
    and first.queue + @queue_from(earlier, job.route.steps[0].stage) <= mark
}

spec fn Shop.gives_way_to(self, id: Str, job: Job) -> Bool {
  @jobs.get(id) is some(priority)
    and @is_priority(id)
    and priority.outranks(job)
    and not @may_overtake(job)
    and any name, _ in @stages { @clash_at(job, priority, name) }
}

spec fn Shop.gives_way_to_after(self, earlier: [Release], id: Str, job: Job) -> Bool {
  @jobs.get(id) is some(priority)
    and @is_priority_after(earlier, id)
    and priority.outranks(job)
    and not @may_overtake_after(earlier, job)
    and any name, stage in @stages {
      job.crowds(priority, name, stage.limit - stage.load - @load_from(earlier, name))
    }
}

spec fn Shop.gives_way(self, job: Job) -> Bool {
  opaque
  any id, _ in @jobs { @gives_way_to(id, job) }
}

// This is what `gives_way` would say once the earlier releases had been made.
spec fn Shop.gives_way_after(self, earlier: [Release], job: Job) -> Bool {
  opaque
  any id, _ in @jobs { @gives_way_to_after(earlier, id, job) }
}

spec fn Shop.lets_go(self, kind: ReleaseKind, job: Job) -> Bool {
  @allows(kind, job) and not @gives_way(job)
}

// This is what `lets_go` would say once the earlier releases had been made.
spec fn Shop.lets_go_after(self, earlier: [Release], kind: ReleaseKind, id: Str) -> Bool {
  @allows_after(earlier, kind, id)
    and @jobs.get(id) is some(job)
    and not @gives_way_after(earlier, job)
}

spec fn Shop.lets_none_go(self, kind: ReleaseKind) -> Bool {
  every _, job in @jobs { not @lets_go(kind, job) }
}

// The job may go by this kind of release, and no more urgent job may. Nothing goes early while any
// job may go as an ordinary release, so a job that fits is never marked early.
spec fn Shop.is_next(self, id: Str, kind: ReleaseKind) -> Bool {
  @jobs.get(id) is some(job)
    and @lets_go(kind, job)
    and (kind == :ordinary or @lets_none_go(:ordinary))
    and every _, rival in @jobs { not (@lets_go(kind, rival) and rival.outranks(job)) }
}

// This is what `is_next` would say once the earlier releases had been made.
spec fn Shop.is_next_after(self, earlier: [Release], release: Release) -> Bool {
  @jobs.get(release.job) is some(job)
    and release.first_stage == job.route.steps[0].stage
    and @lets_go_after(earlier, release.kind, release.job)
    and every id, rival in @jobs {
      not (@lets_go_after(earlier, release.kind, id) and rival.outranks(job))
        and not (@lets_go_after(earlier, :ordinary, id) and release.kind == :early)
    }
}

// Each release is the one that's next once those before it have been made.
spec fn Shop.is_in_turn(self, releases: [Release]) -> Bool {
  every at, release in releases { @is_next_after(releases[..at], release) }
}
