// The lemmas that the proofs in shop/ use. None of this is compiled.

part of workgate

// Releases that are in turn keep the rules in the spec.
proof fn turns_keep_the_rules(start: Shop, releases: [Release], end: Shop) {
  require start.leads_to(releases, end)
  claim start.is_in_turn(releases) and released_exactly(releases, start.jobs, end.jobs)
  claim every release in releases { start.is_accurate(release) }
  claim every name, stage in end.stages {
    start.stages.get(name) is some(before)
      and stage.load - start.load_from(early_ones(releases), name) <= max(before.load, before.limit)
  } by {
    turns_keep_a_limit(start, releases, name)
  }
}

// The rule about limits, for one stage, by induction on the releases.
proof fn turns_keep_a_limit(start: Shop, releases: [Release], name: Str) {
  require start.is_in_turn(releases) and start.stages.has(name)

  spec stage = start.stages[name]
  claim stage.load + start.load_from(releases, name) - start.load_from(early_ones(releases), name)
    <= max(stage.load, stage.limit)

  if releases.last() is some(last) {
    earlier = releases[..releases.size - 1]
    turns_keep_a_limit(start, earlier, name)

    // If the last release is an ordinary one, it had room on top of all the others.
    prove start.is_next(last.kind, last.job, earlier)
  }
}

// An early job meets this rule directly. An ordinary one had room for each step, and none is free.
proof fn turn_avoids_full_stages(start: Shop, earlier: [Release], release: Release) {
  require start.is_next(release.kind, release.job, earlier)
  claim start.avoids_full_stages(earlier, release)

  job = start.jobs[release.job]
  route.every_step_counts(job.route)
  prove every at in 1..job.route.steps.size { job.visits_later(job.route.steps[at].stage) }
}

// A closed stage has no room for any step, is never idle, and is always full.
proof fn closed_stays_closed(start: Shop, release: Release) {
  require start.is_accurate(release)
  claim start.avoids_closed_stages(release)

  job = start.jobs[release.job]
  totals_are_in_range(start)
  route.every_step_counts(job.route)
  prove every at in 1..job.route.steps.size { job.visits_later(job.route.steps[at].stage) }
}

// The last job to add to the stage's load either starts there, or found it under its limit.
proof fn turns_flood_nothing(start: Shop, releases: [Release], name: Str) {
  require start.is_in_turn(releases) and start.stages.has(name)
  claim start.is_not_flooded(releases, name)

  if releases.last() is some(last) {
    earlier = releases[..releases.size - 1]
    turns_flood_nothing(start, earlier, name)
    job = start.jobs[last.job]
    prove last.first_stage == name or job.visits_later(name) or job.contribution(name) == 0
  }
}

// An early job didn't fit when its turn came, and the releases after it only add load.
proof fn early_overloads(start: Shop, releases: [Release], end: Shop, release: Release) {
  require start.leads_to(releases, end) and releases.has(release)
  claim end.jobs.has(release.job)
  claim if release.kind == :early { end.is_overloaded_by(end.jobs[release.job]) }

  prove start.is_in_turn(releases) and end.follows(start, releases)

  if releases.find(release) is some(at) and release.kind == :early {
    prove start.is_next(release.kind, release.job, releases[..at])
    job = start.jobs[release.job]
    prove not start.qualifies(:ordinary, start.jobs[release.job], releases[..at])
    prove releases == releases[..at] + [release] + releases[at + 1..]
    prove every name: Text {
      start.load_from(releases, name)
        == start.load_from(releases[..at], name)
          + job.contribution(name)
          + start.load_from(releases[at + 1..], name)
    }

    prove every name, _ in start.stages { end.stages.has(name) }
    prove end.is_overloaded_by(job)
  }
}

// A rival that's still waiting was waiting at this release's turn, and would have been next.
proof fn nobody_jumps(start: Shop, releases: [Release], end: Shop, release: Release) {
  require start.leads_to(releases, end) and releases.has(release)
  claim end.jobs.has(release.job)
  claim every _, waiting in end.jobs {
    not end.jumps_ahead(start, end.jobs[release.job], waiting, release.kind)
  }

  prove start.is_in_turn(releases) and end.follows(start, releases)

  if releases.find(release) is some(at) {
    prove every id, waiting in end.jobs {
      not end.jumps_ahead(start, end.jobs[release.job], waiting, release.kind)
    } by {
      if end.jumps_ahead(start, end.jobs[release.job], waiting, release.kind) {
        rival_qualified(start, releases, end, at, id)
        rival_gave_no_way(start, releases, end, at, id)
      }
    }
  }
}

proof fn rival_qualified(start: Shop, releases: [Release], end: Shop, at: Int, id: Str) {
  require end.follows(start, releases) and 0 <= at < releases.size

  spec release = releases[at]

  require start.may_go(release.kind, release.job, releases[..at])
  require end.jobs.has(id) and end.jobs.has(release.job)
  require end.jumps_ahead(start, end.jobs[release.job], end.jobs[id], release.kind)

  claim identical(start.jobs.get(id), end.jobs.get(id)) and not is_among(id, releases[..at])
  claim start.qualifies(release.kind, start.jobs[id], releases[..at])
  claim start.jobs[id].outranks(start.jobs[release.job])

  // A stage that isn't full at the end wasn't full at this turn either.
  prefix_adds_less(start, releases, at)
  prove identical(start.jobs.get(id), end.jobs.get(id))
  prove not is_among(id, releases[..at])
  prove every name, _ in start.stages { end.stages.has(name) }
}

// The first few releases add no more than all of them do.
proof fn prefix_adds_less(start: Shop, releases: [Release], at: Int) {
  require 0 <= at <= releases.size
  claim every name: Text {
    start.load_from(releases[..at], name) <= start.load_from(releases, name)
      and start.queue_from(releases[..at], name) <= start.queue_from(releases, name)
  }

  claim every id: Text {
    releases[..at].count(release => release.job == id)
      <= releases.count(release => release.job == id)
  }
}

// But for giving way, making a release never makes another possible.
proof fn none_newly_qualifies(start: Shop, releases: [Release], end: Shop, kind: ReleaseKind) {
  require start.leads_to(releases, end)
  claim every id, job in end.jobs {
    if end.qualifies(kind, job, []) {
      identical(start.jobs.get(id), some(job)) and start.qualifies(kind, job, [])
    }
  }

  prove end.follows(start, releases)
  prove every name, _ in start.stages { end.stages.has(name) }
}

// Releasing the job that's next makes a list of one that's in turn.
proof fn one_turn(start: Shop, release: Release, end: Shop) {
  require start.is_next(release.kind, release.job, [])

  spec job = start.jobs[release.job]

  require release.first_stage == job.route.steps[0].stage
  require identical(end.jobs.get(release.job), some(Job { ..job, state: :released }))
  require end.keeps_other_jobs(start, release.job) and end.keeps_stage_settings(start)
  require end.priority.cutoff == start.priority.cutoff
  require every name, stage in end.stages {
    start.stages.get(name) is some(before)
      and stage.load == before.load + job.contribution(name)
      and stage.queue == before.queue + job.first_work_at(name)
  }

  claim start.leads_to([release], end)
}

// The releases that a shop makes next carry on from those that led to it.
proof fn turns_join(start: Shop, earlier: [Release], now: Shop, later: [Release], end: Shop) {
  require start.leads_to(earlier, now) and now.leads_to(later, end)
  claim start.leads_to(earlier + later, end)

  order_carries_on(start, earlier, now, later)
  changes_carry_on(start, earlier, now, later, end)
}

// The rest of the `carry on` lemmas are parts of that one, split up to keep each search short.
proof fn changes_carry_on(start: Shop, earlier: [Release], now: Shop, later: [Release], end: Shop) {
  require now.follows(start, earlier) and end.follows(now, later)
  claim end.follows(start, earlier + later)

  prove every name, stage in end.stages {
    start.stages.get(name) is some(before)
      and stage.load == before.load + start.load_from(earlier + later, name)
      and stage.queue == before.queue + start.queue_from(earlier + later, name)
  } by {
    additions_carry_on(start, earlier, now, later, name)
  }
}

proof fn order_carries_on(start: Shop, earlier: [Release], now: Shop, later: [Release]) {
  require now.follows(start, earlier) and start.is_in_turn(earlier) and now.is_in_turn(later)
  claim start.is_in_turn(earlier + later)

  prove every at, release in earlier + later {
    start.is_next(release.kind, release.job, (earlier + later)[..at])
  } by {
    if at >= earlier.size {
      next_carries_on(start, earlier, now, later[..at - earlier.size], release)
    }
  }
}

proof fn next_carries_on(
  start: Shop,
  earlier: [Release],
  now: Shop,
  later: [Release],
  release: Release,
) {
  require now.follows(start, earlier) and now.is_next(release.kind, release.job, later)
  claim start.is_next(release.kind, release.job, earlier + later)

  prove every id: Text {
    start.may_go(release.kind, id, earlier + later) == now.may_go(release.kind, id, later)
  } by {
    rule_carries_on(start, earlier, now, later, release.kind, id)
  }

  prove every id: Text {
    start.may_go(:ordinary, id, earlier + later) == now.may_go(:ordinary, id, later)
  } by {
    rule_carries_on(start, earlier, now, later, :ordinary, id)
  }
}

proof fn rule_carries_on(
  start: Shop,
  earlier: [Release],
  now: Shop,
  later: [Release],
  kind: ReleaseKind,
  id: Str,
) {
  require now.follows(start, earlier)
  claim start.may_go(kind, id, earlier + later) == now.may_go(kind, id, later)

  prove every name: Text {
    start.load_from(earlier + later, name)
        == start.load_from(earlier, name) + now.load_from(later, name)
      and start.queue_from(earlier + later, name)
        == start.queue_from(earlier, name) + now.queue_from(later, name)
  } by {
    additions_carry_on(start, earlier, now, later, name)
  }

  prove every name, _ in start.stages { now.stages.has(name) }

  if start.jobs.get(id) is some(job) and not is_among(id, earlier) {
    prove identical(start.jobs.get(id), now.jobs.get(id))
    prove start.qualifies(kind, job, earlier + later) == now.qualifies(kind, job, later)
    giving_way_carries_on(start, earlier, now, later, job)
  }
}

proof fn additions_carry_on(
  start: Shop,
  earlier: [Release],
  now: Shop,
  later: [Release],
  name: Str,
) {
  require released_exactly(earlier, start.jobs, now.jobs)
  claim start.load_from(earlier + later, name)
    == start.load_from(earlier, name) + now.load_from(later, name)
  claim start.queue_from(earlier + later, name)
    == start.queue_from(earlier, name) + now.queue_from(later, name)

  // A release changes no job's route, so the later ones add the same to either shop.
  prove start.load_from(later, name) == now.load_from(later, name)
  prove start.queue_from(later, name) == now.queue_from(later, name)
}

// A stage's totals are parts of the booked work, so no arithmetic on them can overflow.
proof fn totals_are_in_range(shop: Shop) {
  claim every _, stage in shop.stages { stage.is_in_range() }

  prove every name, stage in shop.stages { stage.is_in_range() } by {
    // What a job adds to a load is a part of its work.
    prove every job in shop.jobs.values() { 0 <= job.load_on(name) <= job.route.work }

    // What a job has queued is a part of one step.
    prove every job in shop.jobs.values() { 0 <= job.queued_at(name) <= job.route.work }
  }
}

// A waiting job's work is booked but in no load, so its shortfall is in range too.
proof fn leaves_work_out(shop: Shop, id: Str, name: Str) {
  require shop.jobs.has(id) and shop.jobs[id].state != :released and shop.stages.has(name)
  claim shop.stages[name].load + shop.jobs[id].route.work <= max_work

  jobs = shop.jobs.values()
  prove every job in jobs { 0 <= job.route.work - job.load_on(name) }
  prove jobs.has(shop.jobs[id])
  prove jobs.sum(job => job.route.work - job.load_on(name)) >= shop.jobs[id].route.work
}

// There's only one way to list some jobs in order of urgency, by induction on the lists.
proof fn one_order(shop: Shop, ids: [Text], others: [Text]) {
  require shop.is_in_order(ids) and shop.is_in_order(others)
  require every id: Text { ids.has(id) == others.has(id) }
  claim ids == others

  if ids.size > 0 and others.size > 0 {
    // Each list has the other's first job, and neither of those can outrank the other.
    prove others.has(ids[0]) and ids.has(others[0])

    // So they begin alike, and the rest is the same problem with one job fewer.
    prove ids[0] == others[0]
    one_order(shop, ids[1..], others[1..])
  }
}
