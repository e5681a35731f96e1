// A shop's jobs, and the calls that add, change, pause and cancel them.

part of workgate

type Job { due: Moment, arrival: Int, route: Route, state: JobState = :ready }

// A job that's ready or paused is in the pool. Only one that's ready can be released.
type JobState = ready | paused | released

// The jobs, by id.
type Jobs = Map<Text, Job>

fn Job.rank(self) -> Rank { (@due, @arrival) }

// Puts a job in the pool. Its steps are done in order, and may visit a stage more than once.
pub fn Shop.add_job(edit self, id: Str, due: Moment, take steps: List<Step>) fails Refusal {
  claim if fails { identical(self, old self) }
  claim succeeds
    == (not (old @jobs).has(id)
      and (old self).accepts(old steps)
      and old @arrivals < Int.max_value())
  claim if succeeds {
    @jobs.get(id) is some(job)
      and job.state != :released
      and job.due == due
      and job.route.steps == old steps
      and @arrivals == old @arrivals + 1
  }

  claim if fails reason {
    match reason {
      :duplicate_job(named) => named == id and @jobs.has(id)
      :too_many_jobs => @arrivals == Int.max_value()
      else => @is_fault_of_steps(reason, old steps)
    }
  }

  claim @keeps_other_jobs(old self, id)

  if @jobs.has(id) { fail :duplicate_job(id) }
  @check_steps(steps)
  arrival = @arrivals

  // At a job every nanosecond, the numbers would last for 292 years.
  @arrivals = arrival.checked_add(1) else fail :too_many_jobs
  job = Job { due, arrival, route: Route.new(steps) }
  rank = job.rank()
  @booked += job.route.work
  @jobs[id] = job
  @priority.enter(id, rank, @jobs, @stages)
}

fn Shop.check_steps(self, steps: [Step]) fails Refusal {
  claim succeeds == @accepts(steps)
  claim if fails reason { @is_fault_of_steps(reason, steps) }

  if steps.is_empty() { fail :empty_route }
  var booked = @booked
  for step in steps {
    if not @stages.has(step.stage) { fail :unknown_stage(step.stage) }
    if step.work <= 0s { fail :no_work_at(step.stage) }
    booked += step.work.micros()
    if booked > max_work { fail :too_much_work }
  }
}

// Changes a job's due date. Among jobs that are due together, it still ranks by when it was added.
pub fn Shop.set_due(edit self, id: Str, due: Moment) fails Refusal {
  claim if (old @jobs).get(id) is some(before) {
    succeeds and identical(@jobs.get(id), some(Job { ..before, due }))
  } else {
    fails :unknown_job(named) and named == id and identical(self, old self)
  }

  claim @keeps_other_jobs(old self, id)

  edit job = @jobs.get(id) else fail :unknown_job(id)
  job.due = due
  @priority.enter(id, job.rank(), @jobs, @stages)
}

// Keeps a waiting job from being released until it's resumed. It keeps its place in the pool,
// but can't be the priority job, so it reserves no room.
pub fn Shop.pause(edit self, id: Str) fails Refusal {
  claim succeeds == ((old @jobs).get(id) is some(job) and job.state != :released)
  claim if succeeds { @differs_only_by_state(old self, id, :paused) }
  claim @pool() == (old self).pool() by { one_order(self, @pool(), (old self).pool()) }
  claim if fails { identical(self, old self) }
  claim if fails reason { @is_fault_of_pause(reason, id) }

  @set_pool_state(id, :paused)
}

// Makes a waiting job like any other again, however many times it was paused.
pub fn Shop.resume(edit self, id: Str) fails Refusal {
  claim succeeds == ((old @jobs).get(id) is some(job) and job.state != :released)
  claim if succeeds { @differs_only_by_state(old self, id, :ready) }
  claim @pool() == (old self).pool() by { one_order(self, @pool(), (old self).pool()) }
  claim if fails { identical(self, old self) }
  claim if fails reason { @is_fault_of_pause(reason, id) }

  @set_pool_state(id, :ready)
}

fn Shop.set_pool_state(edit self, id: Str, state: JobState) fails Refusal {
  proved require state != :released

  edit job = @jobs.get(id) else fail :unknown_job(id)
  if job.state == :released { fail :already_released(id) }
  if job.state == state { return }
  job.state = state
  if state == :ready {
    @priority.enter(id, job.rank(), @jobs, @stages)
  } else {
    @priority.skip_to_contender(@jobs, @stages)
  }
}

// Takes a job out of the shop. If it has been released, that frees the room that it still takes.
pub fn Shop.cancel(edit self, id: Str) fails Refusal {
  claim succeeds == (old @jobs).has(id) and not @jobs.has(id)
  claim if fails { identical(self, old self) }
  claim if fails reason { reason is :unknown_job(named) and named == id }
  claim @keeps_other_jobs(old self, id)

  if not @jobs.has(id) { fail :unknown_job(id) }
  @remove(id)
}

// Forgets a job, and gives back whatever room it still takes.
fn Shop.remove(edit self, id: Str) {
  require @jobs.has(id)

  proof totals_are_in_range(self)
  job = @jobs[id]
  if job.state == :released {
    shift_loads(edit @stages, job.route.shares, -1)
    @stages[job.route.stage()].queue -= job.route.work_left
  }

  @booked -= job.route.work
  @jobs.swap_remove(id)
  proof ranking_misses_none(old self, @jobs, @stages)
  @priority.skip_to_contender(@jobs, @stages)
}
