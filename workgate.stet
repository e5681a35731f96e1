// Keeps jobs in a pool until every stage on their route has room, and releases one early only to
// feed a stage that's about to go idle.

pub module

must not panic
must terminate

part shop/stages, shop/jobs, shop/priority
part terms, lemmas, priority_lemmas

import ./ranking { Entry, Rank, Ranking }
import ./refusal
import ./route { Route, max_work }

// One visit to a stage, as in `Step { stage: "weld", work: 90m }`.
pub type Step = route.Step

// Why a call failed. A call that fails changes nothing.
pub type Refusal = refusal.Refusal

// A job that a review has let out of the pool.
pub data Release { job: Text, first_stage: Text, kind: ReleaseKind }

pub type ReleaseKind =
  // Every stage on the job's route had room for it.
  | ordinary
  // The job didn't fit, but its first stage was idle, and no later step was at a full stage.
  | early

pub type JobStatus =
  // It's in the pool and fits, though a review may give the room to a more urgent job.
  | fits
  // It's in the pool and lacks room, so only an early release could let it out now.
  | blocked(Bottleneck)
  // It's in the pool and has room, but would take some that's reserved for the priority job.
  | gives_way(Reservation)
  // It's in the pool, and won't be released until it's resumed, whether or not it has room.
  | paused
  // It has been released, and this is the stage of its current step.
  | at(Text)

// The stage that's furthest from having room for a job. Of several, it's the first on the route.
pub data Bottleneck {
  stage: Text,
  // What the job would add to the stage's load.
  needed: Duration,
  // How far the load has to fall, or the limit to rise, for the job to fit there. If `needed` is
  // more than the limit, even a load of 0 isn't enough.
  shortfall: Duration,
}

// The priority job, and the first stage on a waiting job's route at which that gives way to it.
pub data Reservation { job: Text, stage: Text }

pub data StageStatus {
  limit: Duration,
  // The stage is idle while its queue is this or less. With none, it's never fed early.
  feed_at: Duration?,
  // The discounted work that released jobs have yet to finish here.
  load: Duration,
  // The work that's left of the steps that jobs are on here now, with no discount.
  queue: Duration,
  // What the priority job would add to the load. It's no part of the load until that job is
  // released.
  reserved: Duration = 0s,
}

// The stages of a process, and the jobs that are waiting to enter it or are on their way through.
pub type Shop {
  stages: Stages,
  jobs: Jobs,
  // How many jobs have ever been added. It numbers them, to break ties between due dates.
  arrivals: Int,
  // The work of all the jobs, with no discount. Keeping this in range keeps every load in range.
  booked: Int,
  priority: Priority,
}
  claim has_every_stage(@stages, @jobs)
  // Each stage's load is the sum of what the released jobs have yet to finish there.
  claim every name, stage in @stages { stage.load == @jobs.values().sum(job => job.load_on(name)) }
  claim every name, stage in @stages {
    stage.queue == @jobs.values().sum(job => job.queued_at(name))
  }
  // No work is done on a job while it's in the pool.
  claim every _, job in @jobs {
    job.state == :released
      or (job.route.done == 0 and job.route.work_left == job.route.steps[0].work.micros())
  }
  claim @booked == @jobs.values().sum(job => job.route.work) and @booked <= max_work
  // No two jobs are equally urgent, and the next one to arrive loses a tie with any that's here.
  claim every id, job in @jobs {
    every other, rival in @jobs { other == id or rival.arrival != job.arrival }
  }
  claim every _, job in @jobs { job.arrival < @arrivals }
  claim @priority.cutoff is none or starts_with_contender(@priority.ranking, @jobs, @stages)
  claim @priority.ranking.size_with_aside <= 2 * @jobs.size
  claim every method except [set_cutoff] { @priority.cutoff == old @priority.cutoff }
  // The rule about limits can't be kept by moving a limit, nor a stage made idle by moving its
  // mark.
  claim every method except [add_stage, set_limit, set_feed_at] { @keeps_stage_settings(old self) }
  // Only a review releases a job, and nothing puts one back in the pool to be released again.
  claim every pub method except [review] {
    every id, job in @jobs {
      (job.state == :released) == ((old @jobs).get(id)?.state == :released)
    }
  }
  // Nothing else pauses or resumes a job, and a new one isn't paused.
  claim every pub method except [pause, resume] {
    every id, job in @jobs {
      (job.state == :paused) == ((old @jobs).get(id)?.state == :paused)
    }
  }
  // A job keeps its place in the order of arrival, and a new one comes after all the others.
  claim every pub method {
    every id, job in @jobs {
      if (old @jobs).get(id) is some(before) {
        job.arrival == before.arrival
      } else {
        every _, earlier in old @jobs { earlier.arrival < job.arrival }
      }
    }
  }
  // Nothing else uses up arrival numbers, which would have later jobs refused.
  claim every pub method except [add_job] { @arrivals == old @arrivals }
  // A job isn't lost, and leaves only by being finished or canceled.
  claim every pub method except [finish_step, cancel] {
    every id, _ in old @jobs { @jobs.has(id) }
  }

pub fn Shop.new() -> Shop {
  claim result.stages.is_empty() and result.jobs.is_empty() and result.arrivals == 0
  claim result.priority.cutoff is none

  Shop { stages: Map(), jobs: Map(), arrivals: 0, booked: 0, priority: Priority {} }
}

// Goes through the pool, most urgent job first, and releases each job that fits. Any stage that's
// still idle is then fed with the most urgent jobs that start there, until it isn't. That passes
// over a job while any step after its first is at a full stage. Neither kind of release is of a job
// that's paused, or gives way to the priority job. An overdue job doesn't give way while its first
// stage is idle. Returns the releases in the order that they were made.
pub fn Shop.review(edit self) -> List<Release> {
  // Apart from what the early releases add, no stage is pushed over its limit, or further over it.
  claim every name, stage in @stages {
    (old @stages).get(name) is some(before)
      and stage.load - load_added(old @jobs, result, :early, name) <= max(before.load, before.limit)
  }

  // Each job met the rule for its kind of release, and any job that's left and meets either rule
  // gives way.
  claim every release in result { (old self).allowed(release) }
  claim @lets_none_go(:ordinary) and @lets_none_go(:early)

  claim released_exactly(result, old @jobs, @jobs)

  // No job is released while it's paused.
  claim every release in result { not (old @jobs)[release.job].state == :paused }

  // Each release in the list is the one that was next, given those that are listed before it.
  claim (old self).is_in_turn(result)

  // No release of either kind has a step after its first at a stage that was full at its turn.
  claim every at, release in result { (old self).avoids_full_stages(result[..at], release) } by {
    turn_avoids_full_stages(old self, result[..at], release)
  }

  // No release of a less urgent job leaves the priority job short of room where both go, unless
  // that job was overdue and its first stage idle.
  claim every at, release in result { (old self).spares_priority(result[..at], release) } by {
    turn_spares_priority(old self, result[..at], release)
  }

  // Reserving never stalls the shop: if nothing is out, the priority job is the first to go.
  claim every id, _ in old @jobs {
    if (old self).is_priority(id) and (old self).has_none_out() {
      result.first() is some(first) and first.job == id and first.kind == :ordinary
    }
  } by {
    priority_goes_first(old self, result, self, id)
  }

  // No stage is left idle while an overdue job that could feed it is waiting.
  claim every _, job in @jobs { not @leaves_idle_for(job) }

  // No job is released that visits a closed stage.
  claim every release in result { (old self).avoids_closed_stages(release) } by {
    closed_stays_closed(old self, release)
  }

  // No stage is flooded by jobs that start elsewhere.
  claim every name, _ in old @stages { (old self).is_not_flooded(result, name) } by {
    turns_flood_nothing(old self, result, name)
  }

  // The mark is no false alarm: a job that has it leaves a stage on its route over its limit.
  claim every release in result {
    if release.kind == :early { @is_overloaded_by(@jobs[release.job]) }
  } by {
    early_overloads(old self, result, self, release)
  }

  // Nobody jumps the queue: a job is never left waiting for one that's less urgent and no easier.
  claim every release in result {
    every _, waiting in @jobs {
      not @jumps_ahead(old self, @jobs[release.job], waiting, release.kind)
    }
  } by {
    nobody_jumps(old self, result, self, release)
  }

  ordinary = @release_all(:ordinary)
  spec filled = self
  early = @release_all(:early)
  proof turns_join(old self, ordinary, filled, early, self)
  proof turns_keep_the_rules(old self, ordinary + early, self)
  ordinary + early
}

fn Shop.release_all(edit self, kind: ReleaseKind) -> List<Release> {
  proved require kind == :ordinary or @lets_none_go(:ordinary)
  claim (old self).leads_to(result, self)
  claim @lets_none_go(kind) and @lets_none_go(:ordinary)

  candidates = @candidates(kind)
  var releases = List<Release>()
  for index, id in candidates {
    // The releases so far were made in turn.
    invariant (old self).leads_to(releases, self)

    // A job that fits but gives way has no room left once the priority job has gone early.
    invariant kind == :ordinary or @lets_none_go(:ordinary)

    // One pass is enough, since a job that's been passed over stays ruled out.
    invariant @lists_from(kind, candidates, index)

    proof next_or_ruled_out(self, kind, candidates, index)
    if not @may_release(id, kind) or @reservation_against(id) is not none { continue }
    spec before = self
    release = @release(id, kind)
    proof turns_join(old self, releases, before, [release], self)
    proof rest_stay_listed(before, release, self, candidates, index)
    proof no_new_ordinary(before, [release], self)
    releases.push(release)
  }

  proof none_left(self, kind, candidates)
  releases
}

// The jobs that releases of this kind might let go, most urgent first. A release only fills stages,
// so the others needn't be sorted.
fn Shop.candidates(self, kind: ReleaseKind) -> List<Text> {
  claim @lists_from(kind, result, 0)

  // Giving way rules a job out only if the priority job can't leave ahead of it.
  is_reserved = @priority_must_wait(kind)
  var ids = List<Text>()
  for id, _ in @jobs {
    invariant every listed in ids { @jobs.has(listed) and not _rest.has(listed) }
    invariant every other, job in @jobs {
      _rest.has(other) or @rules_out(kind, job) or ids.has(other)
    }

    if not @may_release(id, kind) { continue }
    if not is_reserved or @reservation_against(id) is none { ids.push(id) }
  }

  @by_urgency(ids)
}

fn Shop.priority_must_wait(self, kind: ReleaseKind) -> Bool {
  claim if result { @priority_stays(kind) }

  id = @priority_job() else return false
  not @may_release(id, kind)
}

fn Shop.may_release(self, id: Str, kind: ReleaseKind) -> Bool {
  proved require @jobs.has(id)
  claim result == @allows(kind, @jobs[id])

  proof totals_are_in_range(self)
  job = @jobs[id]
  if job.state != :ready { return false }
  proof route.every_step_counts(job.route)
  match kind {
    :ordinary => job.route.shares.all((name, share) => share <= @stages[name].room())
    :early => @stages[job.route.stage()].is_idle()
      and not job.route.steps[1..].any(step => @stages[step.stage].is_full())
  }
}

// Where a waiting job first gives way to the priority job, or none if it doesn't.
fn Shop.reservation_against(self, id: Str) -> Reservation? {
  proved require @jobs.get(id) is some(waiting) and waiting.state != :released
  claim (result is not none) == @gives_way(@jobs[id])
  claim if result is some(reservation) { @first_gives_way_at(reservation, @jobs[id]) }

  priority_id = try @priority_job()
  priority = @jobs[priority_id]
  job = @jobs[id]
  if job.rank() <= priority.rank() { return none }

  // Keeping a stage idle while overdue work waits for it can stop a shop from ever catching up.
  is_overdue = @priority.cutoff is some(cutoff) and job.due <= cutoff
  if is_overdue and @stages[job.route.stage()].is_idle() { return none }
  proof totals_are_in_range(self)
  proof route.every_step_counts(job.route)
  for at, step in job.route.steps {
    invariant every earlier in job.route.steps[..at] { not @clash_at(job, priority, earlier.stage) }

    reserved = priority.route.shares.get(step.stage) else continue
    if reserved + job.route.shares[step.stage] > @stages[step.stage].room() {
      prove @clash_at(job, priority, step.stage)
      return Reservation { job: priority_id, stage: step.stage }
    }
  }

  prove every name, _ in @stages { not @clash_at(job, priority, name) } by {
    route.only_steps_count(job.route.steps, job.route.done, name)
  }

  none
}

// Every release goes through here, and has to be the one that's next at that moment.
fn Shop.release(edit self, id: Str, kind: ReleaseKind) -> Release {
  proved require @is_next(id, kind)
  spec released = (old @jobs)[id]

  claim result.job == id and result.kind == kind
  claim identical(@jobs.get(id), some(Job { ..released, state: :released }))
  claim @keeps_other_jobs(old self, id)
  claim (old self).leads_to([result], self) by { one_turn(old self, result, self) }

  proof totals_are_in_range(self)
  edit job = @jobs[id]
  job.state = :released
  shift_loads(edit @stages, job.route.shares, 1)
  @stages[job.route.stage()].queue += job.route.work_left
  proof ranking_misses_none(old self, @jobs, @stages)
  @priority.skip_to_contender(@jobs, @stages)
  Release { job: id, first_stage: @jobs[id].route.stage(), kind }
}

// Reports that a job has finished its step at `stage`, which frees the room that the step took.
// Returns the job's next stage, or none if that was its last, and the shop has now forgotten it.
//
// Give the step's number too, counting from 1 along the route. Without it, a report that arrives
// twice can finish a later visit to the same stage. Even with it, send each job's reports in order.
pub fn Shop.finish_step(edit self, id: Str, stage: Str, step: Int? = none) -> ignorable Text?
    fails Refusal {
  claim succeeds == ((old @jobs).get(id) is some(job) and job.is_at(stage) and job.is_on(step))
  claim if fails { identical(self, old self) }
  claim if succeeds and (old @jobs).get(id) is some(before) {
    if before.route.steps.get(before.route.done + 1) is some(next) {
      result == next.stage
        and @jobs.get(id) is some(job)
        and job.is_progress_of(before)
        and job.route.done == before.route.done + 1
        and job.route.work_left == next.work.micros()
    } else {
      result is none and not @jobs.has(id)
    }
  }

  claim if fails reason { @is_fault_of_report(reason, id, stage, step) }
  claim @keeps_other_jobs(old self, id)

  @check_is_at(id, stage, step)
  if @jobs[id].route.is_on_last_step() {
    @remove(id)
    return none
  }

  proof totals_are_in_range(self)
  edit job = @jobs[id]
  move_on(edit @stages, edit job)
  proof ranking_stands(old self, @jobs, @stages)
  @jobs[id].route.stage()
}

// Takes a released job from its current stage to its next.
fn move_on(edit stages: Stages, edit job: Job) {
  require job.state == :released
  proved require not job.route.is_on_last_step()
  proved require every name, _ in job.route.shares { stages.has(name) }
  proved require every _, stage in stages { stage.is_in_range() }
  claim job.is_progress_of(old job) and job.route.done == old job.route.done + 1
  claim job.route.work_left == job.route.steps[job.route.done].work.micros()
  claim same_settings(stages, old stages)
  claim every name, stage in stages {
    (old stages).get(name) is some(before)
      and stage.load - job.load_on(name) == before.load - (old job).load_on(name)
      and stage.queue - job.queued_at(name) == before.queue - (old job).queued_at(name)
  }

  edit finished = stages[job.route.stage()]
  finished.queue -= job.route.work_left
  finished.load -= job.route.advance()
  stages[job.route.stage()].queue += job.route.work_left
}

// Reports how much work is left of a job's step at `stage`, so that a review can tell that the
// stage is about to go idle. The step counts in full toward the load until it's finished.
//
// Give the step's number too, as for `finish_step`, or a late report can change a later visit.
pub fn Shop.report_work_left(edit self, id: Str, stage: Str, left: Duration, step: Int? = none)
    fails Refusal {
  claim succeeds
    == ((old @jobs).get(id) is some(job)
      and job.is_at(stage)
      and job.is_on(step)
      and 0s <= left <= job.route.steps[job.route.done].work)
  claim if fails { identical(self, old self) }
  claim if succeeds and (old @jobs).get(id) is some(before) {
    @jobs.get(id) is some(job)
      and job.is_progress_of(before)
      and job.route.done == before.route.done
      and job.route.work_left == left.micros()
  }

  claim if fails reason {
    match reason {
      :work_left_out_of_range(work) => @jobs.get(id) is some(job)
        and work == job.route.steps[job.route.done].work
        and (left < 0s or left > work)
      else => @is_fault_of_report(reason, id, stage, step)
    }
  }

  claim every name, after in @stages { (old @stages).get(name)?.load == after.load }
  claim @keeps_other_jobs(old self, id)

  @check_is_at(id, stage, step)
  proof totals_are_in_range(self)
  edit job = @jobs[id]
  work = job.route.steps[job.route.done].work
  if not 0s <= left <= work { fail :work_left_out_of_range(work) }
  @stages[stage].queue += left.micros() - job.route.work_left
  job.route.set_work_left(left)
  proof ranking_stands(old self, @jobs, @stages)
}

fn Shop.check_is_at(self, id: Str, stage: Str, step: Int?) fails Refusal {
  job = @jobs.get(id) else fail :unknown_job(id)
  if job.state != :released { fail :not_released(id) }
  if job.route.stage() != stage { fail :job_is_at(job.route.stage()) }
  current = job.route.done + 1
  if step is some(number) and number != current { fail :job_is_on_step(current) }
}

// Returns none if there's no such job, as when it has finished.
pub fn Shop.job(self, id: Str) -> JobStatus? {
  claim (result is not none) == @jobs.has(id)
  claim if result is some(status) and @jobs.get(id) is some(job) {
    match status {
      :fits => @lets_go(:ordinary, job)
      :gives_way(reservation) => @allows(:ordinary, job) and @first_gives_way_at(reservation, job)
      :blocked(bottleneck) => job.state == :ready and @is_bottleneck(bottleneck, job)
      :paused => job.state == :paused
      :at(stage) => job.is_at(stage)
    }
  }

  job = try @jobs.get(id)
  if job.state == :released { return :at(job.route.stage()) }
  if job.state == :paused { return :paused }
  proof totals_are_in_range(self)
  stage = @tightest(job.route.shares) else {
    return if @reservation_against(id) is some(reservation) {
      :gives_way(reservation)
    } else {
      :fits
    }
  }

  proof leaves_work_out(self, id, stage)
  needed = job.route.shares[stage]
  shortfall = needed - @stages[stage].room()
  :blocked(Bottleneck { stage, needed: to_duration(needed), shortfall: to_duration(shortfall) })
}

// The first of the stages that lack the most room for these shares, or none if they all fit.
fn Shop.tightest(self, shares: Map<Text, Int>) -> Text? {
  proved require every name, share in shares { @stages.has(name) and 0 < share <= max_work }
  proved require every _, stage in @stages { stage.is_in_range() }
  claim if result is some(name) { shares.has(name) and @lacks(shares, result) > 0 }
  claim every name, _ in shares { @lacks(shares, name) <= @lacks(shares, result) }

  var tightest: Text? = none, worst = 0
  for name, share in shares {
    invariant worst == @lacks(shares, tightest)

    // No stage that's been looked at lacks more.
    invariant every other, _ in shares { _rest.has(other) or @lacks(shares, other) <= worst }

    shortfall = share - @stages[name].room()
    if shortfall > worst {
      tightest = name
      worst = shortfall
    }
  }

  tightest
}

// Returns none if there's no such stage.
pub fn Shop.stage(self, name: Str) -> StageStatus? {
  claim (result is not none) == @stages.has(name)
  claim if result is some(status) {
    status.limit.micros() == @stages[name].limit
      and @stages[name].has_mark(status.feed_at)
      and status.load.micros() == @jobs.values().sum(job => job.load_on(name))
      and status.queue.micros() == @jobs.values().sum(job => job.queued_at(name))
      and every id, job in @jobs {
        if @is_priority(id) { status.reserved.micros() == job.contribution(name) }
      }
      and (status.reserved == 0s or any id, _ in @jobs { @is_priority(id) })
  }

  proof totals_are_in_range(self)
  stage = try @stages.get(name)
  reserved = if @priority_job() is some(id) { @jobs[id].route.shares.get(name) else 0 } else { 0 }
  StageStatus {
    limit: to_duration(stage.limit),
    feed_at: stage.feed_at.map(mark => to_duration(mark)),
    load: to_duration(stage.load),
    queue: to_duration(stage.queue),
    reserved: to_duration(reserved),
  }
}

fn to_duration(micros: Int) -> Duration {
  proved require 0 <= micros <= max_work

  Duration.checked_from_micros(micros) else panic("no amount is more than the booked work")
}

// The ids of the jobs that haven't been released, most urgent first.
pub fn Shop.pool(self) -> List<Text> {
  claim every id: Text {
    result.has(id) == (@jobs.get(id) is some(job) and job.state != :released)
  }

  claim @is_in_order(result)

  @by_urgency(@jobs.keys().filter(id => @jobs.get(id) is some(job) and job.state != :released))
}

fn Shop.by_urgency(self, take ids: List<Text>) -> List<Text> {
  proved require every id in ids { @jobs.has(id) }
  proved require every at, id in ids {
    every later in at + 1..ids.size { ids[later] != id }
  }

  claim is_permutation(result, old ids)
  claim @is_in_order(result)

  ids.sort_by(id => @jobs[id].rank())
  ids
}
