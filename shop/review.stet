// Reviewing the pool, and releasing jobs from it.

part of workgate

// Goes through the pool, most urgent job first, and releases each job that fits. Any stage that's
// still idle is then fed with the most urgent jobs that start there, until it isn't. That passes
// over a job while any step after its first is at a full stage. Neither kind of release is of a job
// that's paused, or gives way to the priority job. An overdue job doesn't give way while its first
// stage is idle. Returns the releases in the order that they were made.
pub fn Shop.review(edit self) -> List<Release> {
  // Apart from what the early releases add, no stage is pushed over its limit, or further over it.
  claim every name, stage in @stages {
    (old @stages).get(name) is some(before)
      and stage.load - (old self).load_from(early_ones(result), name)
        <= max(before.load, before.limit)
  }

  // Each job met the rule for its kind of release, and any job that's left and meets either rule
  // gives way.
  claim every release in result { (old self).is_accurate(release) }
  claim @none_may_go(:ordinary, earlier: []) and @none_may_go(:early, earlier: [])

  claim released_exactly(result, old @jobs, @jobs)

  // No job is released while it's paused.
  claim every release in result { (old @jobs)[release.job].state != :paused }

  // Each release in the list is the one that was next, given those that are listed before it.
  claim (old self).is_in_turn(result)

  // No release of either kind has a step after its first at a stage that was full at its turn.
  claim every at, release in result { (old self).avoids_full_stages(result[..at], release) } by {
    turn_avoids_full_stages(old self, result[..at], release)
  }

  // No release of a less urgent job leaves the priority job short of room where both go, unless
  // that job was overdue and its first stage idle.
  claim every at, release in result { (old self).spares_priority(result[..at], release) } by {
    turn_spares_priority(old self, result[..at], release)
  }

  // Reserving never stalls the shop: if nothing is out, the priority job is the first to go.
  claim every id, _ in old @jobs {
    if (old self).is_priority(id, earlier: []) and (old self).has_none_out() {
      result.first() is some(first) and first.job == id and first.kind == :ordinary
    }
  } by {
    priority_goes_first(old self, result, self, id)
  }

  // No stage is left idle while an overdue job that could feed it is waiting.
  claim every _, job in @jobs { not @leaves_idle_for(job) }

  // No job is released that visits a closed stage.
  claim every release in result { (old self).avoids_closed_stages(release) } by {
    closed_stays_closed(old self, release)
  }

  // No stage is flooded by jobs that start elsewhere.
  claim every name, _ in old @stages { (old self).is_not_flooded(result, name) } by {
    turns_flood_nothing(old self, result, name)
  }

  // The mark is no false alarm: a job that has it leaves a stage on its route over its limit.
  claim every release in result {
    if release.kind == :early { @is_overloaded_by(@jobs[release.job]) }
  } by {
    early_overloads(old self, result, self, release)
  }

  // Nobody jumps the queue: a job is never left waiting for one that's less urgent and no easier.
  claim every release in result {
    every _, waiting in @jobs {
      not @jumps_ahead(old self, @jobs[release.job], waiting, release.kind)
    }
  } by {
    nobody_jumps(old self, result, self, release)
  }

  ordinary = @release_all(:ordinary)
  spec filled = self
  early = @release_all(:early)
  proof turns_join(old self, ordinary, filled, early, self)
  proof turns_keep_the_rules(old self, ordinary + early, self)
  ordinary + early
}

fn Shop.release_all(edit self, kind: ReleaseKind) -> List<Release> {
  proved require kind == :ordinary or @none_may_go(:ordinary, earlier: [])
  claim (old self).leads_to(result, self)
  claim @none_may_go(kind, earlier: []) and @none_may_go(:ordinary, earlier: [])

  candidates = @candidates(kind)
  var releases = List<Release>()
  for index, id in candidates {
    // The releases so far were made in turn.
    invariant (old self).leads_to(releases, self)

    // A job that fits but gives way has no room left once the priority job has gone early.
    invariant kind == :ordinary or @none_may_go(:ordinary, earlier: [])

    // One pass is enough, since a job that's been passed over stays ruled out.
    invariant @lists_from(kind, candidates, index)

    proof next_or_ruled_out(self, kind, candidates, index)
    if not @meets_rule(id, kind) or @reservation_against(id) is not none { continue }
    spec before = self
    release = @release(id, kind)
    proof turns_join(old self, releases, before, [release], self)
    proof rest_stay_listed(before, release, self, candidates, index)
    proof no_new_ordinary(before, [release], self)
    releases.push(release)
  }

  proof none_left(self, kind, candidates)
  releases
}

// The jobs that releases of this kind might let go, most urgent first. A release only fills stages,
// so the others needn't be sorted.
fn Shop.candidates(self, kind: ReleaseKind) -> List<Text> {
  claim @lists_from(kind, result, 0)

  // Giving way rules a job out only if the priority job can't leave ahead of it.
  is_reserved = @priority_must_wait(kind)
  var ids = List<Text>()
  for id, _ in @jobs {
    invariant every listed in ids { @jobs.has(listed) and not _rest.has(listed) }
    invariant every other, job in @jobs {
      _rest.has(other) or @rules_out(kind, job) or ids.has(other)
    }

    if not @meets_rule(id, kind) { continue }
    if not is_reserved or @reservation_against(id) is none { ids.push(id) }
  }

  @by_urgency(ids)
}

fn Shop.priority_must_wait(self, kind: ReleaseKind) -> Bool {
  claim if result { @priority_stays(kind) }

  id = @priority_job() else return false
  not @meets_rule(id, kind)
}

fn Shop.meets_rule(self, id: Str, kind: ReleaseKind) -> Bool {
  proved require @jobs.has(id)
  claim result == @qualifies(kind, @jobs[id], earlier: [])

  proof totals_are_in_range(self)
  job = @jobs[id]
  if job.state != :ready { return false }
  proof route.every_step_counts(job.route)
  match kind {
    :ordinary => job.route.shares.all((name, share) => share <= @stages[name].room())
    :early => @stages[job.route.stage()].is_idle()
      and not job.route.steps[1..].any(step => @stages[step.stage].is_full())
  }
}

// Where a waiting job first gives way to the priority job, or none if it doesn't.
fn Shop.reservation_against(self, id: Str) -> Reservation? {
  proved require @jobs.get(id) is some(waiting) and waiting.state != :released
  claim (result is not none) == @gives_way(@jobs[id], earlier: [])
  claim if result is some(reservation) { @first_gives_way_at(reservation, @jobs[id]) }

  priority_id = try @priority_job()
  priority = @jobs[priority_id]
  job = @jobs[id]
  if job.rank() <= priority.rank() { return none }

  // Keeping a stage idle while overdue work waits for it can stop a shop from ever catching up.
  is_overdue = @priority.cutoff is some(cutoff) and job.due <= cutoff
  if is_overdue and @stages[job.route.stage()].is_idle() { return none }
  proof totals_are_in_range(self)
  proof route.every_step_counts(job.route)
  for at, step in job.route.steps {
    invariant every passed in job.route.steps[..at] {
      not @clash_at(job, priority, passed.stage, earlier: [])
    }

    reserved = priority.route.shares.get(step.stage) else continue
    if reserved + job.route.shares[step.stage] > @stages[step.stage].room() {
      prove @clash_at(job, priority, step.stage, earlier: [])
      return Reservation { job: priority_id, stage: step.stage }
    }
  }

  prove every name, _ in @stages { not @clash_at(job, priority, name, earlier: []) } by {
    route.only_steps_count(job.route.steps, job.route.done, name)
  }

  none
}

// Every release goes through here, and has to be the one that's next at that moment.
fn Shop.release(edit self, id: Str, kind: ReleaseKind) -> Release {
  proved require @is_next(kind, id, earlier: [])
  spec released = (old @jobs)[id]

  claim result.job == id and result.kind == kind
  claim identical(@jobs.get(id), some(Job { ..released, state: :released }))
  claim @keeps_other_jobs(old self, id)
  claim (old self).leads_to([result], self) by { one_turn(old self, result, self) }

  proof totals_are_in_range(self)
  edit job = @jobs[id]
  job.state = :released
  shift_loads(edit @stages, job.route.shares, 1)
  @stages[job.route.stage()].queue += job.route.work_left
  proof ranking_misses_none(old self, @jobs, @stages)
  @priority.skip_to_contender(@jobs, @stages)
  Release { job: id, first_stage: @jobs[id].route.stage(), kind }
}
