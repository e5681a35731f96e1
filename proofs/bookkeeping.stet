// Terms that only the proofs need, for invariants and the claims of helpers. They state no rule
// that a user relies on, and none of this is compiled.

part of workgate

// No job has work left at a stage that doesn't exist.
spec fn has_every_stage(stages: Stages, jobs: Jobs) -> Bool {
  every _, job in jobs {
    every name, _ in job.route.shares { stages.has(name) }
  }
}

spec fn Stage.is_in_range(self) -> Bool { 0 <= @load <= max_work and 0 <= @queue <= max_work }

// The first entry is that of the most urgent job that contends, if any job does.
spec fn starts_with_contender(ranking: Ranking, jobs: Jobs, stages: Stages) -> Bool {
  opaque
  has_every_ready_job(ranking, jobs, stages)
    and if ranking.first() is some(first) { is_current(first, jobs, stages) }
}

// Each waiting job that isn't paused is in the order, or is set aside for a limit that it's over.
spec fn has_every_ready_job(ranking: Ranking, jobs: Jobs, stages: Stages) -> Bool {
  every id, job in jobs {
    entry = Entry { rank: job.rank(), id }
    job.state != :ready or ranking.has_in_order(entry) or any name, stage in stages {
      job.contribution(name) > stage.limit
        and ranking.has_aside(entry, name, job.contribution(name))
    }
  }
}

spec fn is_current(entry: Entry, jobs: Jobs, stages: Stages) -> Bool {
  jobs.get(entry.id) is some(job) and job.rank() == entry.rank and job.contends(stages)
}

// These releases are in turn, and making them takes this shop to `end`.
spec fn Shop.leads_to(self, releases: [Release], end: Shop) -> Bool {
  opaque
  @is_in_turn(releases) and end.follows(self, releases)
}

// This is the shop that `start` becomes by making these releases, and no other change.
spec fn Shop.follows(self, start: Shop, releases: [Release]) -> Bool {
  released_exactly(releases, start.jobs, @jobs)
    and @keeps_stage_settings(start)
    and @priority.cutoff == start.priority.cutoff
    and every name, stage in @stages {
      start.stages.get(name) is some(before)
        and stage.load == before.load + start.load_from(releases, name)
        and stage.queue == before.queue + start.queue_from(releases, name)
    }
}

// The ids are in order, and those from this index on include every job that isn't ruled out.
spec fn Shop.lists_from(self, kind: ReleaseKind, ids: [Text], index: Int) -> Bool {
  opaque
  0 <= index <= ids.size
    and @is_in_order(ids)
    and every id in ids { @jobs.has(id) }
    and every id, job in @jobs { @rules_out(kind, job) or ids[index..].has(id) }
}

// No series of releases of this kind could let the job go.
spec fn Shop.rules_out(self, kind: ReleaseKind, job: Job) -> Bool {
  not @qualifies(kind, job, []) or (@gives_way(job, []) and @priority_stays(kind))
}

spec fn Shop.priority_stays(self, kind: ReleaseKind) -> Bool {
  any id, job in @jobs { @is_priority(id, []) and not @qualifies(kind, job, []) }
}

// How far a stage would be over its limit with its share added, or 0 for no stage.
spec fn Shop.lacks(self, shares: Map<Text, Int>, at: Text?) -> Int {
  if at is some(name) and @stages.get(name) is some(stage) {
    stage.load + (shares.get(name) else 0) - stage.limit
  } else {
    0
  }
}
