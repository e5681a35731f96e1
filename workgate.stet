// Keeps jobs in a pool until every stage on their route has room, and releases one early only to
// feed a stage that's about to go idle.

pub module

import ./refusal
import ./route { Route, max_work }

// One visit to a stage, as in `Step { stage: "weld", work: 90m }`.
pub type Step = route.Step

// Why a call failed. A call that fails changes nothing.
pub type Refusal = refusal.Refusal

// A job that a review has let out of the pool.
pub data Release { job: Text }

pub data StageStatus {
  limit: Duration,
  // The discounted work that released jobs have yet to finish here.
  load: Duration,
}

// Amounts of work are in microseconds, as they are in a Route.
type Amount = Int where 0 <= it <= max_work

type Stage { limit: Amount, load: Int = 0 }

type Job { due: Moment, arrival: Int, route: Route, is_released: Bool = false }

// The stages of a process, and the jobs that are waiting to enter it or are on their way through.
pub type Shop {
  stages: Map<Text, Stage>,
  jobs: Map<Text, Job>,
  arrivals: Int,
  // The work of all the jobs, with no discount. Keeping this in range keeps every load in range.
  booked: Int,
}
  claim every _, job in @jobs {
    every name, _ in job.route.shares { @stages.has(name) }
  }
  // Each stage's load is the sum of what the released jobs have yet to finish there.
  claim every name, stage in @stages { stage.load == @jobs.values().sum(job => job.load_on(name)) }
  claim @booked == @jobs.values().sum(job => job.route.work) and @booked <= max_work

pub fn Shop.new() -> Shop { Shop { stages: Map(), jobs: Map(), arrivals: 0, booked: 0 } }

// Adds a stage. An ordinary release may fill its load up to `limit`, and no further.
pub fn Shop.add_stage(edit self, name: Str, limit: Duration) fails Refusal {
  claim if fails { identical(self, old self) }

  if @stages.has(name) { fail :duplicate_stage(name) }
  if limit < 0s { fail :negative_limit(name) }
  @stages[name] = Stage { limit: limit.micros() }
}

// Puts a job in the pool. Its steps are done in order, and may visit a stage more than once.
pub fn Shop.add_job(edit self, id: Str, due: Moment, take steps: List<Step>) fails Refusal {
  claim if fails { identical(self, old self) }
  claim if succeeds {
    not (old @jobs).has(id)
      and @jobs.get(id) is some(job)
      and job.due == due
      and job.route.steps == old steps
  }

  claim @keeps_other_jobs(old self, id)

  if @jobs.has(id) { fail :duplicate_job(id) }
  @check_steps(steps)
  job = Job { due, arrival: @arrivals, route: Route.new(steps) }
  @arrivals += 1
  @booked += job.route.work
  @jobs[id] = job
}

fn Shop.check_steps(self, steps: [Step]) fails Refusal {
  claim succeeds
    == (steps.size > 0
      and @booked + steps.sum(step => step.work.micros()) <= max_work
      and every step in steps { @stages.has(step.stage) and step.work > 0s })

  if steps.is_empty() { fail :empty_route }
  var booked = @booked
  for index, step in steps {
    invariant booked == @booked + steps[..index].sum(earlier => earlier.work.micros())
    invariant booked <= max_work

    if not @stages.has(step.stage) { fail :unknown_stage(step.stage) }
    if step.work <= 0s { fail :no_work_at(step.stage) }
    booked += step.work.micros()
    if booked > max_work { fail :too_much_work }
  }
}

// Goes through the pool, most urgent job first, and releases each job that fits. Returns the
// releases in the order that they were made.
pub fn Shop.review(edit self) -> List<Release> {
  // No stage is pushed over its limit, or further over it.
  claim every name, stage in @stages {
    (old @stages).get(name) is some(before)
      and stage.limit == before.limit
      and stage.load <= max(before.load, before.limit)
  }

  var releases = List<Release>()
  for id in @pool() {
    if @has_room_for(@jobs[id]) {
      @release(id)
      releases.push(Release { job: id })
    }
  }

  releases
}

fn Shop.has_room_for(self, job: Job) -> Bool {
  job.route.shares.all((name, share) => @stages[name].load + share <= @stages[name].limit)
}

// Every release goes through here.
fn Shop.release(edit self, id: Str) {
  require @jobs.has(id) and not @jobs[id].is_released

  edit job = @jobs[id]
  job.is_released = true
  shift_loads(edit @stages, job.route.shares, 1)
}

// Reports that a job has finished its step at `stage`, which frees the room that the step took.
// Returns the job's next stage, or none if that was its last, and the shop has now forgotten it.
pub fn Shop.finish_step(edit self, id: Str, stage: Str) -> ignorable Text? fails Refusal {
  claim succeeds == ((old @jobs).get(id) is some(job) and job.is_at(stage))
  claim if fails { identical(self, old self) }
  claim if succeeds and (old @jobs).get(id) is some(before) {
    if before.route.steps.get(before.route.done + 1) is some(next) {
      result == next.stage
        and @jobs.get(id) is some(job)
        and job.is_released
        and job.route.steps == before.route.steps
        and job.route.done == before.route.done + 1
    } else {
      result is none and not @jobs.has(id)
    }
  }

  claim @keeps_other_jobs(old self, id)

  @check_is_at(id, stage)
  if @jobs[id].route.is_on_last_step() {
    @remove(id)
    return none
  }

  edit job = @jobs[id]
  @stages[stage].load -= job.route.advance()
  job.route.stage()
}

fn Shop.check_is_at(self, id: Str, stage: Str) fails Refusal {
  job = @jobs.get(id) else fail :unknown_job(id)
  if not job.is_released { fail :not_released(id) }
  if job.route.stage() != stage { fail :job_is_at(job.route.stage()) }
}

// Forgets a job, and gives back whatever room it still takes.
fn Shop.remove(edit self, id: Str) {
  require @jobs.has(id)

  job = @jobs[id]
  if job.is_released { shift_loads(edit @stages, job.route.shares, -1) }
  @booked -= job.route.work
  @jobs.swap_remove(id)
}

// Adds a job's shares to the stages' loads if sign is 1, and takes them off if it's -1.
fn shift_loads(edit stages: Map<Text, Stage>, shares: Map<Text, Int>, sign: Int) {
  claim every name: Text { stages.has(name) == (old stages).has(name) }
  claim every name, stage in stages {
    (old stages).get(name) is some(before)
      and stage.load == before.load + sign * (shares.get(name) else 0)
      and stage == Stage { ..before, load: stage.load }
  }

  for name, share in shares {
    invariant every other, stage in stages {
      (old stages).get(other) is some(before)
        and stage.load
          == before.load + if _rest.has(other) { 0 } else { sign * (shares.get(other) else 0) }
    }

    stages[name].load += sign * share
  }
}

// Returns none if there's no such stage.
pub fn Shop.stage(self, name: Str) -> StageStatus? {
  stage = try @stages.get(name)
  StageStatus { limit: to_duration(stage.limit), load: to_duration(stage.load) }
}

fn to_duration(micros: Int) -> Duration {
  Duration.checked_from_micros(micros) else panic("no amount is more than the booked work")
}

// The ids of the jobs that haven't been released, most urgent first.
pub fn Shop.pool(self) -> List<Text> {
  @jobs.keys().filter(id => not @jobs[id].is_released).sorted_by(id => @jobs[id].rank())
}

// The job with the lower rank is the more urgent.
fn Job.rank(self) -> (Moment, Int) { (@due, @arrival) }

spec fn Shop.keeps_other_jobs(self, before: Shop, id: Str) -> Bool {
  every other: Text {
    other == id or identical(@jobs.get(other), before.jobs.get(other))
  }
}

spec fn Job.load_on(self, stage: Str) -> Int {
  if @is_released { route.contribution(@route.steps, @route.done, stage) } else { 0 }
}

spec fn Job.is_at(self, stage: Str) -> Bool {
  @is_released and @route.steps[@route.done].stage == stage
}
