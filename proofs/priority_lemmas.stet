// The lemmas about the priority job, and giving way to it. None of this is compiled.

part of workgate

// The ranking stays right through a change that leaves the pool and the limits as they were.
proof fn ranking_stands(before: Shop, jobs: Jobs, stages: Stages) {
  require every id, job in jobs {
    job.state == :released or identical(before.jobs.get(id), some(job))
  }

  require every id, job in before.jobs {
    job.state == :released or identical(jobs.get(id), some(job))
  }

  require every name, stage in before.stages {
    stages.get(name) is some(after) and after.limit == stage.limit
  }

  claim before.priority.cutoff is none
    or starts_with_contender(before.priority.ranking, jobs, stages)

  ranking_misses_none(before, jobs, stages)
  prove every _, job in before.jobs { job.contends(stages) == job.contends(before.stages) }
  prove every _, job in jobs { not (job.state == :released and job.contends(stages)) }
  prove every _, job in before.jobs { not (job.state == :released and job.contends(stages)) }
}

// No job goes missing from the ranking if none joins the pool, and the limits stay as they were.
proof fn ranking_misses_none(before: Shop, jobs: Jobs, stages: Stages) {
  require every id, job in jobs {
    job.state == :released or identical(before.jobs.get(id), some(job))
  }

  require every name, stage in before.stages {
    stages.get(name) is some(after) and after.limit == stage.limit
  }

  claim before.priority.cutoff is none or has_every_ready_job(before.priority.ranking, jobs, stages)
}

proof fn next_or_ruled_out(shop: Shop, kind: ReleaseKind, ids: [Text], index: Int) {
  require shop.lists_from(kind, ids, index) and 0 <= index < ids.size
  require kind == :ordinary or shop.none_may_go(:ordinary, [])
  claim shop.jobs.has(ids[index])
    and if shop.may_go(kind, ids[index], []) {
      shop.is_next(kind, ids[index], [])
    } else {
      shop.lists_from(kind, ids, index + 1)
    }

  head_has_no_rival(shop, kind, ids[index..])
}

proof fn rest_stay_listed(start: Shop, release: Release, end: Shop, ids: [Text], index: Int) {
  require start.lists_from(release.kind, ids, index) and 0 <= index < ids.size
  require ids[index] == release.job and start.leads_to([release], end)
  require start.is_next(release.kind, release.job, [])
  claim end.lists_from(release.kind, ids, index + 1)

  stays_ruled_out(start, release, end)
  reservers_carry_on(start, [release], end)
  prove end.is_in_order(ids)
}

proof fn none_left(shop: Shop, kind: ReleaseKind, ids: [Text]) {
  require shop.lists_from(kind, ids, ids.size)
  claim shop.none_may_go(kind, [])
}

// Of jobs that are listed in order and aren't ruled out, the first has no rival. If it gives way,
// the priority job is more urgent and so isn't listed, and can't leave.
proof fn head_has_no_rival(shop: Shop, kind: ReleaseKind, ids: [Text]) {
  require ids.size > 0 and shop.jobs.has(ids[0]) and shop.is_in_order(ids)
  require every id, job in shop.jobs { shop.rules_out(kind, job) or ids.has(id) }

  spec head = shop.jobs[ids[0]]
  claim every id, rival in shop.jobs { not (shop.may_go(kind, id, []) and rival.outranks(head)) }
  claim shop.may_go(kind, ids[0], []) or shop.rules_out(kind, head)

  prove every id, priority in shop.jobs {
    if shop.gives_way_to(id, head, []) { shop.priority_stays(kind) }
  } by {
    prove shop.rules_out(kind, priority)
  }
}

proof fn priority_gives_no_way(shop: Shop, id: Str) {
  require shop.is_priority(id, [])
  claim not shop.gives_way(shop.jobs[id], [])
}

// A release changes whether a job may reserve room only by taking it out of the pool.
proof fn reservers_carry_on(start: Shop, releases: [Release], end: Shop) {
  require end.follows(start, releases)
  claim every id: Text { start.jobs.has(id) == end.jobs.has(id) }
  claim every id, job in start.jobs {
    end.jobs.get(id) is some(after)
      and after.due == job.due
      and after.arrival == job.arrival
      and end.may_reserve(after) == (start.may_reserve(job) and not is_among(id, releases))
  }

  prove every name: Text { start.stages.has(name) == end.stages.has(name) }
}

// The priority job keeps its place for as long as it waits.
proof fn keeps_priority(start: Shop, releases: [Release], end: Shop, id: Str) {
  require end.follows(start, releases) and start.is_priority(id, [])
  require not is_among(id, releases)
  claim end.is_priority(id, []) and identical(end.jobs.get(id), start.jobs.get(id))

  reservers_carry_on(start, releases, end)
}

// A job gives way until the priority job is released, and then it has no room.
proof fn room_stays_taken(start: Shop, releases: [Release], end: Shop, id: Str, job: Job) {
  require end.follows(start, releases) and start.gives_way_to(id, job, [])
  claim if not is_among(id, releases) {
    end.gives_way(job, [])
  } else {
    not end.qualifies(:ordinary, job, [])
  }

  priority = start.jobs[id]
  prove every name, _ in start.stages { end.stages.has(name) }
  if not is_among(id, releases) {
    keeps_priority(start, releases, end, id)
    prove every name, _ in start.stages {
      if start.clash_at(job, priority, name, []) { end.clash_at(job, priority, name, []) }
    }

    prove end.gives_way_to(id, job, [])
  } else {
    prove every name, _ in start.stages {
      start.load_from(releases, name) >= priority.contribution(name)
    } by {
      adds_its_share(start, releases, id, name)
    }
  }
}

proof fn adds_its_share(start: Shop, releases: [Release], id: Str, name: Str) {
  require start.jobs.has(id) and is_among(id, releases)
  claim start.load_from(releases, name) >= start.jobs[id].contribution(name)

  if releases.last() is some(last) and last.job != id {
    adds_its_share(start, releases[..releases.size - 1], id, name)
  }
}

// So no release makes an ordinary one possible, even if it ends a reservation.
proof fn no_new_ordinary(start: Shop, releases: [Release], end: Shop) {
  require start.leads_to(releases, end)
  claim if start.none_may_go(:ordinary, []) { end.none_may_go(:ordinary, []) }

  none_newly_qualifies(start, releases, end, :ordinary)
  prove every other, job in end.jobs {
    if end.may_go(:ordinary, other, []) { not start.gives_way(job, []) }
  } by {
    prove every id, _ in start.jobs { not start.gives_way_to(id, job, []) } by {
      if start.gives_way_to(id, job, []) { room_stays_taken(start, releases, end, id, job) }
    }
  }
}

proof fn stays_ruled_out(start: Shop, release: Release, end: Shop) {
  require start.leads_to([release], end)
  require start.jobs.has(release.job) and start.qualifies(release.kind, start.jobs[release.job], [])
  claim every id, job in end.jobs {
    end.rules_out(release.kind, job)
      or (id != release.job
        and identical(start.jobs.get(id), some(job))
        and not start.rules_out(release.kind, job))
  }

  prove end.follows(start, [release])

  none_newly_qualifies(start, [release], end, release.kind)
  prove every id, priority in start.jobs {
    if start.is_priority(id, []) and not start.qualifies(release.kind, priority, []) {
      end.priority_stays(release.kind) and every _, job in end.jobs {
        if start.gives_way(job, []) { end.gives_way(job, []) }
      }
    }
  } by {
    keeps_priority(start, [release], end, id)
    prove every _, job in end.jobs {
      if start.gives_way(job, []) { end.gives_way(job, []) }
    } by {
      gives_way_to_priority(start, id, job)
      room_stays_taken(start, [release], end, id, job)
    }
  }
}

// There's one priority job at most.
proof fn gives_way_to_priority(shop: Shop, id: Str, job: Job) {
  require shop.is_priority(id, [])
  claim shop.gives_way(job, []) == shop.gives_way_to(id, job, [])
}

proof fn giving_way_carries_on(
  start: Shop,
  earlier: [Release],
  now: Shop,
  later: [Release],
  job: Job,
) {
  require now.follows(start, earlier)
  claim start.gives_way(job, earlier + later) == now.gives_way(job, later)

  overtaking_carries_on(start, earlier, now, later, job)
  prove every id: Text { start.jobs.has(id) == now.jobs.has(id) }
  prove every id: Text {
    start.gives_way_to(id, job, earlier + later) == now.gives_way_to(id, job, later)
  } by {
    priority_carries_on(start, earlier, now, later, id)
    if now.is_priority(id, later) {
      prove identical(start.jobs.get(id), now.jobs.get(id))
      prove every name: Text {
        start.stages.has(name) == now.stages.has(name)
          and start.load_from(earlier + later, name)
            == start.load_from(earlier, name) + now.load_from(later, name)
      } by {
        additions_carry_on(start, earlier, now, later, name)
      }
    }
  }
}

proof fn overtaking_carries_on(
  start: Shop,
  earlier: [Release],
  now: Shop,
  later: [Release],
  job: Job,
) {
  require now.follows(start, earlier)
  claim start.may_overtake(job, earlier + later) == now.may_overtake(job, later)

  additions_carry_on(start, earlier, now, later, job.route.steps[0].stage)
}

proof fn priority_carries_on(
  start: Shop,
  earlier: [Release],
  now: Shop,
  later: [Release],
  id: Str,
) {
  require now.follows(start, earlier)
  claim start.is_priority(id, earlier + later) == now.is_priority(id, later)

  reservers_carry_on(start, earlier, now)
}

// If a rival that could have had this turn gave way, so would the job that had it, or else the
// priority job was passed over too, and the rival still gives way at the end.
proof fn rival_gave_no_way(start: Shop, releases: [Release], end: Shop, at: Int, id: Str) {
  require start.is_in_turn(releases) and end.follows(start, releases) and 0 <= at < releases.size

  spec release = releases[at]

  require end.jobs.has(id) and end.jobs.has(release.job)
  require end.jumps_ahead(start, end.jobs[release.job], end.jobs[id], release.kind)

  claim not start.gives_way(end.jobs[id], releases[..at])

  job = start.jobs[release.job]
  rival = end.jobs[id]
  prove every other, _ in start.jobs { not start.gives_way_to(other, rival, releases[..at]) } by {
    if start.gives_way_to(other, rival, releases[..at]) {
      if release.kind == :ordinary {
        prove every name: Text { rival.contribution(name) <= job.contribution(name) }
        prove start.gives_way(job, releases[..at])
      } else {
        passed_over_for_good(start, releases, at, other)
        gives_way_at_the_end(start, releases, end, at, other, rival)
      }
    }
  }
}

// A priority job that's passed over for an early release doesn't leave later in the review.
proof fn passed_over_for_good(start: Shop, releases: [Release], at: Int, id: Str) {
  require start.is_in_turn(releases) and 0 <= at < releases.size and releases[at].kind == :early
  require start.is_priority(id, releases[..at])
  require start.jobs.get(releases[at].job) is some(job) and start.jobs[id].outranks(job)
  claim not is_among(id, releases)

  earlier = releases[..at]

  prove not start.gives_way(start.jobs[id], earlier)
  prove not start.qualifies(:ordinary, start.jobs[id], earlier)
    and not start.qualifies(:early, start.jobs[id], earlier)
  prove every later in at..releases.size { releases[later].job != id } by {
    prove start.is_next(releases[later].kind, releases[later].job, releases[..later])
    prefix_adds_less(start, releases[..later], at)
  }
}

proof fn gives_way_at_the_end(
  start: Shop,
  releases: [Release],
  end: Shop,
  at: Int,
  id: Str,
  job: Job,
) {
  require end.follows(start, releases) and 0 <= at <= releases.size
  require start.gives_way_to(id, job, releases[..at])
  require not is_among(id, releases)
  claim end.gives_way(job, [])

  prefix_adds_less(start, releases, at)
  reservers_carry_on(start, releases, end)
  prove identical(end.jobs.get(id), start.jobs.get(id))
  prove end.is_priority(id, [])
  prove every name, _ in start.stages { end.stages.has(name) }
  prove end.gives_way_to(id, job, [])
}

// The job didn't give way, and no step is free, so both contribute wherever both visit.
proof fn turn_spares_priority(start: Shop, earlier: [Release], release: Release) {
  require start.is_next(release.kind, release.job, earlier)
  claim start.spares_priority(earlier, release)

  job = start.jobs[release.job]
  prove not start.gives_way(job, earlier)
  prove every id, _ in start.jobs { not start.gives_way_to(id, job, earlier) }
  prove every name: Text {
    start.load_from(earlier + [release], name)
      == start.load_from(earlier, name) + job.contribution(name)
  }

  prove every _, waiting in start.jobs {
    waiting.state == :released or every name: Text {
      if waiting.visits(name) { waiting.contribution(name) > 0 }
    }
  } by {
    route.every_step_counts(waiting.route)
  }
}

// Every stage is empty, so the priority job fits, and any more urgent job is too large to.
proof fn priority_goes_first(start: Shop, releases: [Release], end: Shop, id: Str) {
  require start.leads_to(releases, end) and end.none_may_go(:ordinary, [])
  require start.is_priority(id, []) and start.has_none_out()
  claim releases.first() is some(first) and first.job == id and first.kind == :ordinary

  prove start.is_in_turn(releases) and end.follows(start, releases)

  prove every name, stage in start.stages { stage.load == 0 } by {
    prove every job in start.jobs.values() { job.load_on(name) == 0 }
  }

  prove every _, job in start.jobs {
    start.qualifies(:ordinary, job, []) == job.contends(start.stages)
  }

  if releases.first() is some(first) {
    prove start.is_next(first.kind, first.job, releases[..0])
    priority_gives_no_way(start, id)
    prove start.may_go(:ordinary, id, [])
    prove start.qualifies(:ordinary, start.jobs[first.job], [])
  } else {
    keeps_priority(start, releases, end, id)
    priority_gives_no_way(end, id)
  }
}
