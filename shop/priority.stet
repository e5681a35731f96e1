// The cutoff and the priority job, and the upkeep of the ranking that finds that job.
//
// A job is a contender if it's ready and would fit in an empty shop. The most urgent contender is
// the priority job, if it's due by the cutoff.

part of workgate

type Priority {
  cutoff: Moment? = none,
  // An entry for each job that's ready, among stale ones. The first in the order is always a
  // contender's. With no cutoff, this is empty.
  ranking: Ranking = Ranking.of([]),
}

// Sets the cutoff, or clears it with none. The most urgent waiting job that's due at or before it
// becomes the priority job. No job is released or called back.
pub fn Shop.set_cutoff(edit self, cutoff: Moment?) {
  claim @priority.cutoff == cutoff and identical(self, Shop { ..old self, priority: @priority })

  if cutoff is none {
    @priority.ranking = Ranking.of([])
  } else if @priority.cutoff is none {
    @priority.ranking = rank_ready_jobs(@jobs)
    @priority.skip_to_contender(@jobs, @stages)
  }

  @priority.cutoff = cutoff
}

pub fn Shop.cutoff(self) -> Moment? {
  claim result == @priority.cutoff

  @priority.cutoff
}

// The most urgent waiting job that's due at or before the cutoff, or none if there's no such job.
// That leaves out a job that's paused or is larger than a stage's whole limit, since it couldn't
// use the room that it reserved.
pub fn Shop.priority_job(self) -> Text? {
  claim if result is some(id) { @is_priority(id, earlier: []) }
  claim every id: Text {
    if @is_priority(id, earlier: []) { result == id }
  }

  // Nobody is kept waiting for a job that's paused.
  claim if result is some(id) { @jobs[id].state != :paused }

  cutoff = try @priority.cutoff
  first = try @priority.ranking.first()
  if first.rank.0 <= cutoff { first.id } else { none }
}

// Enters a job that's new, has been resumed or has a new due date. If the job isn't ready, its
// entry is just one more that's stale.
inline fn Priority.enter(edit self, id: Str, rank: Rank, jobs: Jobs, stages: Stages) {
  proved require @ranking.size_with_aside < Int.max_value() and has_every_stage(stages, jobs)

  if @cutoff is not none { @ranking.add(Entry { rank, id }) }
  @skip_to_contender(jobs, stages)
}

// Follows a change to a stage's limit. A rise may bring back jobs that were set aside.
fn Priority.follow_limit(
  edit self,
  stage: Str,
  before: Int,
  after: Int,
  jobs: Jobs,
  stages: Stages,
) {
  proved require has_every_stage(stages, jobs)

  if after > before { @ranking.bring_back(stage, after) }
  @skip_to_contender(jobs, stages)
}

// Drops stale entries, and sets aside jobs that are larger than a limit, until the first entry is a
// contender's. Stale ones elsewhere are left for later, unless they outnumber the jobs. So this is
// all the upkeep that's needed when a job is paused, released or forgotten.
fn Priority.skip_to_contender(edit self, jobs: Jobs, stages: Stages) {
  proved require has_every_stage(stages, jobs)
  claim @ranking.size_with_aside <= 2 * jobs.size
  claim if has_every_ready_job(old @ranking, jobs, stages) {
    starts_with_contender(@ranking, jobs, stages)
  }

  if @ranking.size_with_aside > 2 * jobs.size { @ranking = rank_ready_jobs(jobs) }
  while @ranking.first() is some(first) {
    invariant if has_every_ready_job(old @ranking, jobs, stages) {
      has_every_ready_job(@ranking, jobs, stages)
    }

    decreases @ranking.size_in_order()

    if is_stale(first, jobs) {
      @ranking.drop_first()
    } else {
      (stage, share) = jobs[first.id].share_over_limit(stages) else return
      @ranking.set_first_aside(stage, share)
    }
  }
}

fn rank_ready_jobs(jobs: Jobs) -> Ranking {
  claim result.size_with_aside <= jobs.size
  claim every id, job in jobs {
    job.state != :ready or result.has_in_order(Entry { rank: job.rank(), id })
  }

  Ranking.of(jobs.filter_map((id, job) => if job.state == :ready {
    Entry { rank: job.rank(), id }
  } else {
    none
  }))
}

// The entry's job has left the pool, is paused, or has a new due date.
fn is_stale(entry: Entry, jobs: Jobs) -> Bool {
  job = jobs.get(entry.id) else return true
  job.state != :ready or job.rank() != entry.rank
}

// A stage whose whole limit is less than the job's share there, and that share, if there is one.
fn Job.share_over_limit(self, stages: Stages) -> (Str, Int)? {
  proved require every name, _ in @route.shares { stages.has(name) }
  claim if result is some((name, share)) {
    share == @contribution(name) and stages.get(name) is some(stage) and share > stage.limit
  } else {
    every name, stage in stages { @contribution(name) <= stage.limit }
  }

  for name, share in @route.shares {
    if share > stages[name].limit { return (name, share) }
  }

  none
}
