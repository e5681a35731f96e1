// The terms that the claims in workgate.stet are written in. None of this is compiled.

part of workgate

spec fn Shop.keeps_other_jobs(self, before: Shop, id: Str) -> Bool {
  every other: Text {
    other == id or identical(@jobs.get(other), before.jobs.get(other))
  }
}

spec fn Shop.keeps_other_stages(self, before: Shop, name: Str) -> Bool {
  every other: Text {
    other == name or @stages.get(other) == before.stages.get(other)
  }
}

spec fn Shop.keeps_stage_settings(self, before: Shop) -> Bool {
  same_settings(@stages, before.stages)
}

// No stage has come or gone, and each has the limit and the feed mark that it had.
spec fn same_settings(after: Stages, before: Stages) -> Bool {
  every name: Text { after.get(name)?.settings() == before.get(name)?.settings() }
}

// No job has work left at a stage that doesn't exist.
spec fn has_every_stage(stages: Stages, jobs: Jobs) -> Bool {
  every _, job in jobs {
    every name, _ in job.route.shares { stages.has(name) }
  }
}

spec fn Stage.settings(self) -> (Amount, Amount?) { (@limit, @feed_at) }

spec fn Stage.has_mark(self, feed_at: Duration?) -> Bool {
  if feed_at is some(mark) {
    @feed_at is some(kept) and kept == mark.micros()
  } else {
    @feed_at is none
  }
}

spec fn Stage.is_in_range(self) -> Bool { 0 <= @load <= max_work and 0 <= @queue <= max_work }

spec fn Shop.accepts(self, steps: [Step]) -> Bool {
  steps.size > 0
    and @booked + steps.sum(step => step.work.micros()) <= max_work
    and every step in steps { @stages.has(step.stage) and step.work > 0s }
}

// What the refusal says is true of a new job's steps.
spec fn Shop.is_fault_of_steps(self, reason: Refusal, steps: [Step]) -> Bool {
  match reason {
    :empty_route => steps.is_empty()
    :unknown_stage(named) => not @stages.has(named) and any step in steps { step.stage == named }
    :no_work_at(named) => any step in steps { step.stage == named and step.work <= 0s }
    :too_much_work => @booked + steps.sum(step => max(step.work.micros(), 0)) > max_work
    else => false
  }
}

// What the refusal says is true of a report that this job is at this stage, on this step.
spec fn Shop.is_fault_of_report(self, reason: Refusal, id: Str, stage: Str, step: Int?) -> Bool {
  job = @jobs.get(id) else return reason is :unknown_job(named) and named == id
  match reason {
    :not_released(named) => named == id and job.state != :released
    :job_is_at(actual) => actual != stage and job.is_at(actual)
    :job_is_on_step(actual) => job.is_at(stage) and job.is_on(actual) and not job.is_on(step)
    else => false
  }
}

// What the refusal says is true of a job that was to be paused or resumed.
spec fn Shop.is_fault_of_pause(self, reason: Refusal, id: Str) -> Bool {
  job = @jobs.get(id) else return reason is :unknown_job(named) and named == id
  reason is :already_released(named) and named == id and job.state == :released
}

// The job is now in this state. Nothing else about it has changed, nor any other job or any stage.
spec fn Shop.differs_only_by_state(self, before: Shop, id: Str, state: JobState) -> Bool {
  before.jobs.get(id) is some(job)
    and identical(@jobs.get(id), some(Job { ..job, state }))
    and @keeps_other_jobs(before, id)
    and identical(@stages, before.stages)
}

// No more urgent job could reserve room in this one's place.
spec fn Shop.is_priority(self, id: Str) -> Bool {
  @jobs.get(id) is some(job)
    and @may_reserve(job)
    and every _, rival in @jobs { not (@may_reserve(rival) and rival.outranks(job)) }
}

spec fn Shop.may_reserve(self, job: Job) -> Bool { @is_overdue(job) and job.contends(@stages) }

spec fn Shop.is_overdue(self, job: Job) -> Bool {
  @priority.cutoff is some(cutoff) and job.due <= cutoff
}

// The job is waiting, isn't paused, and would fit if every stage were empty.
spec fn Job.contends(self, stages: Stages) -> Bool {
  opaque
  @state == :ready and every name, stage in stages { @contribution(name) <= stage.limit }
}

// The first entry is that of the most urgent job that contends, if any job does.
spec fn starts_with_contender(ranking: Ranking, jobs: Jobs, stages: Stages) -> Bool {
  opaque
  has_every_ready_job(ranking, jobs, stages)
    and if ranking.first() is some(first) { is_current(first, jobs, stages) }
}

// Each waiting job that isn't paused is in the order, or is set aside for a limit that it's over.
spec fn has_every_ready_job(ranking: Ranking, jobs: Jobs, stages: Stages) -> Bool {
  every id, job in jobs {
    entry = Entry { rank: job.rank(), id }
    job.state != :ready or ranking.has_in_order(entry) or any name, stage in stages {
      job.contribution(name) > stage.limit
        and ranking.has_aside(entry, name, job.contribution(name))
    }
  }
}

spec fn is_current(entry: Entry, jobs: Jobs, stages: Stages) -> Bool {
  jobs.get(entry.id) is some(job) and job.rank() == entry.rank and job.contends(stages)
}

spec fn Shop.gives_way(self, job: Job) -> Bool {
  opaque
  any id, _ in @jobs { @gives_way_to(id, job) }
}

spec fn Shop.gives_way_to(self, id: Str, job: Job) -> Bool {
  @jobs.get(id) is some(priority)
    and @is_priority(id)
    and priority.outranks(job)
    and not @may_overtake(job)
    and any name, _ in @stages { @clash_at(job, priority, name) }
}

// The job is overdue and its first stage is idle, so it needn't leave reserved room free.
spec fn Shop.may_overtake(self, job: Job) -> Bool {
  @is_overdue(job)
    and @stages.get(job.route.steps[0].stage) is some(first)
    and first.feed_at is some(mark)
    and first.queue <= mark
}

spec fn Shop.clash_at(self, job: Job, priority: Job, name: Str) -> Bool {
  @stages.get(name) is some(stage) and job.crowds(priority, name, stage.limit - stage.load)
}

// Both jobs visit the stage, and together they need more than this room there.
spec fn Job.crowds(self, other: Job, stage: Str, room: Int) -> Bool {
  @contribution(stage) > 0
    and other.contribution(stage) > 0
    and @contribution(stage) + other.contribution(stage) > room
}

// This names the priority job, and the first stage on the job's route where it gives way to that.
spec fn Shop.first_gives_way_at(self, reservation: Reservation, job: Job) -> Bool {
  priority = @jobs.get(reservation.job) else return false
  if @may_overtake(job) { return false }
  @is_priority(reservation.job) and priority.outranks(job) and any at, step in job.route.steps {
    step.stage == reservation.stage
      and @clash_at(job, priority, step.stage)
      and every earlier in job.route.steps[..at] { not @clash_at(job, priority, earlier.stage) }
  }
}

// The rule for each kind of release, in terms of the job's steps, with no reserved room counted.
spec fn Shop.allows(self, kind: ReleaseKind, job: Job) -> Bool {
  job.state == :ready and match kind {
    :ordinary => every name, stage in @stages {
      job.contribution(name) == 0 or stage.load + job.contribution(name) <= stage.limit
    }
    :early => @stages.get(job.route.steps[0].stage) is some(first)
      and first.feed_at is some(mark)
      and first.queue <= mark
      and every name, stage in @stages { not job.visits_later(name) or stage.load < stage.limit }
  }
}

spec fn Shop.lets_go(self, kind: ReleaseKind, job: Job) -> Bool {
  @allows(kind, job) and not @gives_way(job)
}

spec fn Shop.lets_none_go(self, kind: ReleaseKind) -> Bool {
  every _, job in @jobs { not @lets_go(kind, job) }
}

// The ids are in order, and those from this index on include every job that isn't ruled out.
spec fn Shop.lists_from(self, kind: ReleaseKind, ids: [Text], index: Int) -> Bool {
  opaque
  0 <= index <= ids.size
    and @is_in_order(ids)
    and every id in ids { @jobs.has(id) }
    and every id, job in @jobs { @rules_out(kind, job) or ids[index..].has(id) }
}

// No series of releases of this kind could let the job go.
spec fn Shop.rules_out(self, kind: ReleaseKind, job: Job) -> Bool {
  not @allows(kind, job) or (@gives_way(job) and @priority_stays(kind))
}

spec fn Shop.priority_stays(self, kind: ReleaseKind) -> Bool {
  any id, job in @jobs { @is_priority(id) and not @allows(kind, job) }
}

// The job may go by this kind of release, and no more urgent job may. Nothing goes early while any
// job may go as an ordinary release, so a job that fits is never marked early.
spec fn Shop.is_next(self, id: Str, kind: ReleaseKind) -> Bool {
  @jobs.get(id) is some(job)
    and @lets_go(kind, job)
    and (kind == :ordinary or @lets_none_go(:ordinary))
    and every _, rival in @jobs { not (@lets_go(kind, rival) and rival.outranks(job)) }
}

// Each release is the one that's next once those before it have been made.
spec fn Shop.is_in_turn(self, releases: [Release]) -> Bool {
  every at, release in releases { @is_next_after(releases[..at], release) }
}

// This is what `is_next` would say once the earlier releases had been made.
spec fn Shop.is_next_after(self, earlier: [Release], release: Release) -> Bool {
  @jobs.get(release.job) is some(job)
    and release.first_stage == job.route.steps[0].stage
    and @lets_go_after(earlier, release.kind, release.job)
    and every id, rival in @jobs {
      not (@lets_go_after(earlier, release.kind, id) and rival.outranks(job))
        and not (@lets_go_after(earlier, :ordinary, id) and release.kind == :early)
    }
}

// This is what `lets_go` would say once the earlier releases had been made.
spec fn Shop.lets_go_after(self, earlier: [Release], kind: ReleaseKind, id: Str) -> Bool {
  @allows_after(earlier, kind, id)
    and @jobs.get(id) is some(job)
    and not @gives_way_after(earlier, job)
}

// This is what `gives_way` would say once the earlier releases had been made.
spec fn Shop.gives_way_after(self, earlier: [Release], job: Job) -> Bool {
  opaque
  any id, _ in @jobs { @gives_way_to_after(earlier, id, job) }
}

spec fn Shop.gives_way_to_after(self, earlier: [Release], id: Str, job: Job) -> Bool {
  @jobs.get(id) is some(priority)
    and @is_priority_after(earlier, id)
    and priority.outranks(job)
    and not @may_overtake_after(earlier, job)
    and any name, stage in @stages {
      job.crowds(priority, name, stage.limit - stage.load - @load_from(earlier, name))
    }
}

// This is what `may_overtake` would say once the earlier releases had been made.
spec fn Shop.may_overtake_after(self, earlier: [Release], job: Job) -> Bool {
  opaque
  @is_overdue(job)
    and @stages.get(job.route.steps[0].stage) is some(first)
    and first.feed_at is some(mark)
    and first.queue + @queue_from(earlier, job.route.steps[0].stage) <= mark
}

// This is what `is_priority` would say once the earlier releases had been made.
spec fn Shop.is_priority_after(self, earlier: [Release], id: Str) -> Bool {
  @jobs.get(id) is some(job)
    and @may_reserve(job)
    and earlier.count(release => release.job == id) == 0
    and every other, rival in @jobs {
      if @may_reserve(rival) and rival.outranks(job) {
        earlier.count(release => release.job == other) > 0
      }
    }
}

// This is what `allows` would say once the earlier releases had been made.
spec fn Shop.allows_after(self, earlier: [Release], kind: ReleaseKind, id: Str) -> Bool {
  @jobs.get(id) is some(job)
    and job.state == :ready
    and earlier.count(release => release.job == id) == 0
    and match kind {
      :ordinary => every name, stage in @stages {
        job.contribution(name) == 0
          or stage.load + @load_from(earlier, name) + job.contribution(name) <= stage.limit
      }
      :early => @stages.get(job.route.steps[0].stage) is some(first)
        and first.feed_at is some(mark)
        and first.queue + @queue_from(earlier, job.route.steps[0].stage) <= mark
        and every name, stage in @stages {
          not job.visits_later(name) or stage.load + @load_from(earlier, name) < stage.limit
        }
    }
}

// What these releases would add to a stage's load.
spec fn Shop.load_from(self, releases: [Release], stage: Str) -> Int {
  claim result >= 0

  releases.sum(release => if @jobs.get(release.job) is some(job) {
    job.contribution(stage)
  } else {
    0
  })
}

// What these releases would add to a stage's queue.
spec fn Shop.queue_from(self, releases: [Release], stage: Str) -> Int {
  claim result >= 0

  releases.sum(release => if @jobs.get(release.job) is some(job) {
    job.first_work_at(stage)
  } else {
    0
  })
}

// These releases are in turn, and making them takes this shop to `end`.
spec fn Shop.leads_to(self, releases: [Release], end: Shop) -> Bool {
  opaque
  @is_in_turn(releases) and end.follows(self, releases)
}

// This is the shop that `start` becomes by making these releases, and no other change.
spec fn Shop.follows(self, start: Shop, releases: [Release]) -> Bool {
  released_exactly(releases, start.jobs, @jobs)
    and @keeps_stage_settings(start)
    and @priority.cutoff == start.priority.cutoff
    and every name, stage in @stages {
      start.stages.get(name) is some(before)
        and stage.load == before.load + start.load_from(releases, name)
        and stage.queue == before.queue + start.queue_from(releases, name)
    }
}

spec fn Shop.allowed(self, release: Release) -> Bool {
  @jobs.get(release.job) is some(job)
    and @allows(release.kind, job)
    and release.first_stage == job.route.steps[0].stage
}

// Once the earlier releases are made, each step after this job's first is at a stage with room.
spec fn Shop.avoids_full_stages(self, earlier: [Release], release: Release) -> Bool {
  @jobs.get(release.job) is some(job) and every at in 1..job.route.steps.size {
    name = job.route.steps[at].stage
    @stages.get(name) is some(stage) and stage.load + @load_from(earlier, name) < stage.limit
  }
}

// If the job is less urgent than the priority job of its turn, then once it's released, that still
// has room at each stage that both visit, unless the job was overdue and its first stage idle.
spec fn Shop.spares_priority(self, earlier: [Release], release: Release) -> Bool {
  @jobs.get(release.job) is some(job) and every id, priority in @jobs {
    if @is_priority_after(earlier, id) and priority.outranks(job) {
      @may_overtake_after(earlier, job) or every name, stage in @stages {
        if job.visits(name) and priority.visits(name) {
          stage.load + @load_from(earlier + [release], name) + priority.contribution(name)
            <= stage.limit
        }
      }
    }
  }
}

// The job is overdue and waits, though its first stage is idle, and it isn't paused or held back.
spec fn Shop.leaves_idle_for(self, job: Job) -> Bool { @is_overdue(job) and @allows(:early, job) }

spec fn Shop.has_none_out(self) -> Bool {
  every _, job in @jobs { job.state != :released }
}

// None of this job's steps is at a stage with a limit of 0 and no feed mark.
spec fn Shop.avoids_closed_stages(self, release: Release) -> Bool {
  @jobs.get(release.job) is some(job) and every step in job.route.steps {
    @stages.get(step.stage) is some(stage) and not (stage.limit == 0 and stage.feed_at is none)
  }
}

// Unless one of these jobs starts at the stage, they add nothing to its load, or else it would
// still be under its limit without one of them.
spec fn Shop.is_not_flooded(self, releases: [Release], name: Str) -> Bool {
  stage = @stages.get(name) else return false
  added = @load_from(releases, name)
  added == 0 or any release in releases {
    release.first_stage == name
      or (@jobs.get(release.job) is some(job)
        and stage.load + added - job.contribution(name) < stage.limit)
  }
}

// The jobs that left the pool are just those that are listed, once each. No job changed otherwise.
spec fn released_exactly(releases: [Release], before: Jobs, after: Jobs) -> Bool {
  every id: Text {
    times = releases.count(release => release.job == id)
    if times == 0 {
      identical(after.get(id), before.get(id))
    } else {
      times == 1
        and before.get(id) is some(job)
        and job.state != :released
        and identical(after.get(id), some(Job { ..job, state: :released }))
    }
  }
}

// What the releases of one kind add to a stage's load.
spec fn load_added(jobs: Jobs, releases: [Release], kind: ReleaseKind, stage: Str) -> Int {
  releases.sum(release => if release.kind == kind and jobs.get(release.job) is some(job) {
    job.contribution(stage)
  } else {
    0
  })
}

spec fn Shop.is_overloaded_by(self, job: Job) -> Bool {
  any name, stage in @stages { job.contribution(name) > 0 and stage.load > stage.limit }
}

// The rival is more urgent, isn't paused and still waits, though it could have gone in this job's
// place, in the review that began with `start`:
// - It needs no more room at any stage. If the job might have been taking reserved room to feed an
//   idle stage, the rival starts there too.
// - Or it starts at the stage that was fed, is overdue or doesn't give way, and goes on to no full
//   stage that the job doesn't go on to as well.
spec fn Shop.jumps_ahead(self, start: Shop, job: Job, rival: Job, kind: ReleaseKind) -> Bool {
  starts_alike = rival.route.steps[0].stage == job.route.steps[0].stage
  rival.state == :ready and rival.outranks(job) and match kind {
    :ordinary => (starts_alike or not start.may_overtake(job))
      and every stage: Text { rival.contribution(stage) <= job.contribution(stage) }
    :early => starts_alike
      and (@is_overdue(rival) or not @gives_way(rival))
      and every name, stage in @stages {
        if rival.visits_later(name) { stage.load < stage.limit or job.visits_later(name) }
      }
  }
}

// The job would take this stage over its limit, and no other stage further.
spec fn Shop.is_bottleneck(self, bottleneck: Bottleneck, job: Job) -> Bool {
  needed = job.contribution(bottleneck.stage)
  shortfall = bottleneck.shortfall.micros()
  needed > 0
    and shortfall > 0
    and bottleneck.needed.micros() == needed
    and @stages.get(bottleneck.stage) is some(stage)
    and stage.load + needed == stage.limit + shortfall
    and every name, other in @stages {
      job.contribution(name) == 0 or other.load + job.contribution(name) <= other.limit + shortfall
    }
}

// How far a stage would be over its limit with its share added, or 0 for no stage.
spec fn Shop.lacks(self, shares: Map<Text, Int>, at: Text?) -> Int {
  if at is some(name) and @stages.get(name) is some(stage) {
    stage.load + (shares.get(name) else 0) - stage.limit
  } else {
    0
  }
}

// Each of these jobs is more urgent than all that come after it, so none is listed twice.
spec fn Shop.is_in_order(self, ids: [Text]) -> Bool {
  every first in 0..ids.size {
    every second in first + 1..ids.size {
      @jobs.get(ids[first]) is some(job)
        and @jobs.get(ids[second]) is some(rival)
        and job.outranks(rival)
    }
  }
}

// Whether this job is the more urgent of the two.
spec fn Job.outranks(self, rival: Job) -> Bool {
  @due < rival.due or (@due == rival.due and @arrival < rival.arrival)
}

spec fn Job.contribution(self, stage: Str) -> Int {
  route.contribution(@route.steps, @route.done, stage)
}

spec fn Job.visits(self, stage: Str) -> Bool {
  any step in @route.steps { step.stage == stage }
}

// Whether any step after the job's first is at this stage.
spec fn Job.visits_later(self, stage: Str) -> Bool {
  any at in 1..@route.steps.size { @route.steps[at].stage == stage }
}

spec fn Job.load_on(self, stage: Str) -> Int {
  if @state == :released { @contribution(stage) } else { 0 }
}

spec fn Job.is_at(self, stage: Str) -> Bool {
  @state == :released and @route.steps.get(@route.done) is some(step) and step.stage == stage
}

// The job has finished just the steps before the one with this number, if a number is given.
spec fn Job.is_on(self, step: Int?) -> Bool {
  if step is some(number) { @route.done == number - 1 } else { true }
}

// This is the same job on the same route, and differs only in how far along it is.
spec fn Job.is_progress_of(self, before: Job) -> Bool {
  identical(self, Job { ..before, route: @route }) and @route.steps == before.route.steps
}

// What the job adds to a stage's queue when it's released.
spec fn Job.first_work_at(self, stage: Str) -> Int {
  claim result >= 0

  first = @route.steps[0]
  if first.stage == stage { first.work.micros() } else { 0 }
}

spec fn Job.queued_at(self, stage: Str) -> Int {
  if @is_at(stage) { @route.work_left } else { 0 }
}
