// What a review promises, and the harm that it never does. None of this is compiled.

part of workgate

// The jobs that left the pool are just those that are listed, once each. No job changed otherwise.
spec fn released_exactly(releases: [Release], before: Jobs, after: Jobs) -> Bool {
  every id: Text {
    times = releases.count(release => release.job == id)
    if times == 0 {
      identical(after.get(id), before.get(id))
    } else {
      times == 1
        and before.get(id) is some(job)
        and job.state != :released
        and identical(after.get(id), some(Job { ..job, state: :released }))
    }
  }
}

spec fn early_ones(releases: [Release]) -> [Release] {
  releases.filter(release => release.kind == :early)
}

// What the release says is true: its job qualifies for that kind of release, and starts at that
// stage.
spec fn Shop.is_accurate(self, release: Release) -> Bool {
  @jobs.get(release.job) is some(job)
    and @qualifies(release.kind, job, earlier: [])
    and @names_first_stage(release)
}

// Once the earlier releases are made, each step after this job's first is at a stage with room.
spec fn Shop.avoids_full_stages(self, earlier: [Release], release: Release) -> Bool {
  @jobs.get(release.job) is some(job) and every at in 1..job.route.steps.size {
    name = job.route.steps[at].stage
    @stages.get(name) is some(stage) and stage.load + @load_from(earlier, name) < stage.limit
  }
}

// None of this job's steps is at a stage with a limit of 0 and no feed mark.
spec fn Shop.avoids_closed_stages(self, release: Release) -> Bool {
  @jobs.get(release.job) is some(job) and every step in job.route.steps {
    @stages.get(step.stage) is some(stage) and not (stage.limit == 0 and stage.feed_at is none)
  }
}

// If the job is less urgent than the priority job of its turn, then once it's released, that still
// has room at each stage that both visit, unless the job was overdue and its first stage idle.
spec fn Shop.spares_priority(self, earlier: [Release], release: Release) -> Bool {
  @jobs.get(release.job) is some(job) and every id, priority in @jobs {
    if @is_priority(id, earlier) and priority.outranks(job) {
      @may_overtake(job, earlier) or every name, stage in @stages {
        if job.visits(name) and priority.visits(name) {
          stage.load + @load_from(earlier + [release], name) + priority.contribution(name)
            <= stage.limit
        }
      }
    }
  }
}

spec fn Job.visits(self, stage: Str) -> Bool {
  any step in @route.steps { step.stage == stage }
}

// The job is overdue and waits, though its first stage is idle, and it isn't paused or held back.
spec fn Shop.leaves_idle_for(self, job: Job) -> Bool {
  @is_overdue(job) and @qualifies(:early, job, earlier: [])
}

spec fn Shop.has_none_out(self) -> Bool {
  every _, job in @jobs { job.state != :released }
}

// Unless one of these jobs starts at the stage, they add nothing to its load, or else it would
// still be under its limit without one of them.
spec fn Shop.is_not_flooded(self, releases: [Release], name: Str) -> Bool {
  stage = @stages.get(name) else return false
  added = @load_from(releases, name)
  added == 0 or any release in releases {
    release.first_stage == name
      or (@jobs.get(release.job) is some(job)
        and stage.load + added - job.contribution(name) < stage.limit)
  }
}

spec fn Shop.is_overloaded_by(self, job: Job) -> Bool {
  any name, stage in @stages { job.contribution(name) > 0 and stage.load > stage.limit }
}

// The rival is more urgent, isn't paused and still waits, though it could have gone in this job's
// place, in the review that began with `start`:
// - It needs no more room at any stage. If the job might have been taking reserved room to feed an
//   idle stage, the rival starts there too.
// - Or it starts at the stage that was fed, is overdue or doesn't give way, and goes on to no full
//   stage that the job doesn't go on to as well.
spec fn Shop.jumps_ahead(self, start: Shop, job: Job, rival: Job, kind: ReleaseKind) -> Bool {
  starts_alike = rival.route.steps[0].stage == job.route.steps[0].stage
  rival.state == :ready and rival.outranks(job) and match kind {
    :ordinary => (starts_alike or not start.may_overtake(job, earlier: []))
      and every stage: Text { rival.contribution(stage) <= job.contribution(stage) }
    :early => starts_alike
      and (@is_overdue(rival) or not @gives_way(rival, earlier: []))
      and every name, stage in @stages {
        if rival.visits_later(name) { stage.load < stage.limit or job.visits_later(name) }
      }
  }
}
