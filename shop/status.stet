// What a shop tells its caller about a job, a stage or the pool.

part of workgate

// Returns none if there's no such job, as when it has finished.
pub fn Shop.job(self, id: Str) -> JobStatus? {
  claim (result is not none) == @jobs.has(id)
  claim if result is some(status) and @jobs.get(id) is some(job) {
    match status {
      :fits => @may_go(:ordinary, id, earlier: [])
      :gives_way(reservation) =>
        @qualifies(:ordinary, job, earlier: []) and @first_gives_way_at(reservation, job)
      :blocked(bottleneck) => job.state == :ready and @is_bottleneck(bottleneck, job)
      :paused => job.state == :paused
      :at(stage) => job.is_at(stage)
    }
  }

  job = try @jobs.get(id)
  if job.state == :released { return :at(job.route.stage()) }
  if job.state == :paused { return :paused }
  proof totals_are_in_range(self)
  stage = @tightest(job.route.shares) else {
    return if @reservation_against(id) is some(reservation) {
      :gives_way(reservation)
    } else {
      :fits
    }
  }

  proof leaves_work_out(self, id, stage)
  needed = job.route.shares[stage]
  shortfall = needed - @stages[stage].room()
  :blocked(Bottleneck { stage, needed: to_duration(needed), shortfall: to_duration(shortfall) })
}

// The first of the stages that lack the most room for these shares, or none if they all fit.
fn Shop.tightest(self, shares: Map<Text, Int>) -> Text? {
  proved require every name, share in shares { @stages.has(name) and 0 < share <= max_work }
  proved require every _, stage in @stages { stage.is_in_range() }
  claim if result is some(name) { shares.has(name) and @lacks(shares, result) > 0 }
  claim every name, _ in shares { @lacks(shares, name) <= @lacks(shares, result) }

  var tightest: Text? = none, worst = 0
  for name, share in shares {
    invariant worst == @lacks(shares, tightest)

    // No stage that's been looked at lacks more.
    invariant every other, _ in shares { _rest.has(other) or @lacks(shares, other) <= worst }

    shortfall = share - @stages[name].room()
    if shortfall > worst {
      tightest = name
      worst = shortfall
    }
  }

  tightest
}

// Returns none if there's no such stage.
pub fn Shop.stage(self, name: Str) -> StageStatus? {
  claim (result is not none) == @stages.has(name)
  claim if result is some(status) {
    status.limit.micros() == @stages[name].limit
      and @stages[name].has_mark(status.feed_at)
      and status.load.micros() == @jobs.values().sum(job => job.load_on(name))
      and status.queue.micros() == @jobs.values().sum(job => job.queued_at(name))
      and every id, job in @jobs {
        if @is_priority(id, earlier: []) { status.reserved.micros() == job.contribution(name) }
      }
      and (status.reserved == 0s or any id, _ in @jobs { @is_priority(id, earlier: []) })
  }

  proof totals_are_in_range(self)
  stage = try @stages.get(name)
  reserved = if @priority_job() is some(id) { @jobs[id].route.shares.get(name) else 0 } else { 0 }
  StageStatus {
    limit: to_duration(stage.limit),
    feed_at: stage.feed_at.map(mark => to_duration(mark)),
    load: to_duration(stage.load),
    queue: to_duration(stage.queue),
    reserved: to_duration(reserved),
  }
}

fn to_duration(micros: Int) -> Duration {
  proved require 0 <= micros <= max_work

  Duration.checked_from_micros(micros) else panic("no amount is more than the booked work")
}

// The ids of the jobs that haven't been released, most urgent first.
pub fn Shop.pool(self) -> List<Text> {
  claim every id: Text {
    result.has(id) == (@jobs.get(id) is some(job) and job.state != :released)
  }

  claim @is_in_order(result)

  @by_urgency(@jobs.keys().filter(id => @jobs.get(id) is some(job) and job.state != :released))
}

fn Shop.by_urgency(self, take ids: List<Text>) -> List<Text> {
  proved require every id in ids { @jobs.has(id) }
  proved require every at, id in ids {
    every later in at + 1..ids.size { ids[later] != id }
  }

  claim is_permutation(result, old ids)
  claim @is_in_order(result)

  ids.sort_by(id => @jobs[id].rank())
  ids
}
