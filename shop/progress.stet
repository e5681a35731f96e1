// Reports of how far a released job has got.

part of workgate

// Reports that a job has finished its step at `stage`, which frees the room that the step took.
// Returns the job's next stage, or none if that was its last, and the shop has now forgotten it.
//
// Give the step's number too, counting from 1 along the route. Without it, a report that arrives
// twice can finish a later visit to the same stage. Even with it, send each job's reports in order.
pub fn Shop.finish_step(edit self, id: Str, stage: Str, step: Int? = none) -> ignorable Text?
    fails Refusal {
  claim succeeds == ((old @jobs).get(id) is some(job) and job.is_at(stage) and job.is_on(step))
  claim if fails { identical(self, old self) }
  claim if succeeds and (old @jobs).get(id) is some(before) {
    if before.route.steps.get(before.route.done + 1) is some(next) {
      result == next.stage
        and @jobs.get(id) is some(job)
        and job.is_progress_of(before)
        and job.route.done == before.route.done + 1
        and job.route.work_left == next.work.micros()
    } else {
      result is none and not @jobs.has(id)
    }
  }

  claim if fails reason { @is_fault_of_report(reason, id, stage, step) }
  claim @keeps_other_jobs(old self, id)

  @check_is_at(id, stage, step)
  if @jobs[id].route.is_on_last_step() {
    @remove(id)
    return none
  }

  proof totals_are_in_range(self)
  edit job = @jobs[id]
  move_on(edit @stages, edit job)
  proof ranking_stands(old self, @jobs, @stages)
  @jobs[id].route.stage()
}

// Takes a released job from its current stage to its next.
fn move_on(edit stages: Stages, edit job: Job) {
  require job.state == :released
  proved require not job.route.is_on_last_step()
  proved require every name, _ in job.route.shares { stages.has(name) }
  proved require every _, stage in stages { stage.is_in_range() }
  claim job.is_progress_of(old job) and job.route.done == old job.route.done + 1
  claim job.route.work_left == job.route.steps[job.route.done].work.micros()
  claim same_settings(stages, old stages)
  claim every name, stage in stages {
    (old stages).get(name) is some(before)
      and stage.load - job.load_on(name) == before.load - (old job).load_on(name)
      and stage.queue - job.queued_at(name) == before.queue - (old job).queued_at(name)
  }

  edit finished = stages[job.route.stage()]
  finished.queue -= job.route.work_left
  finished.load -= job.route.advance()
  stages[job.route.stage()].queue += job.route.work_left
}

// Reports how much work is left of a job's step at `stage`, so that a review can tell that the
// stage is about to go idle. The step counts in full toward the load until it's finished.
//
// Give the step's number too, as for `finish_step`, or a late report can change a later visit.
pub fn Shop.report_work_left(edit self, id: Str, stage: Str, left: Duration, step: Int? = none)
    fails Refusal {
  claim succeeds
    == ((old @jobs).get(id) is some(job)
      and job.is_at(stage)
      and job.is_on(step)
      and 0s <= left <= job.route.steps[job.route.done].work)
  claim if fails { identical(self, old self) }
  claim if succeeds and (old @jobs).get(id) is some(before) {
    @jobs.get(id) is some(job)
      and job.is_progress_of(before)
      and job.route.done == before.route.done
      and job.route.work_left == left.micros()
  }

  claim if fails reason {
    match reason {
      :work_left_out_of_range(work) => @jobs.get(id) is some(job)
        and work == job.route.steps[job.route.done].work
        and (left < 0s or left > work)
      else => @is_fault_of_report(reason, id, stage, step)
    }
  }

  claim every name, after in @stages { (old @stages).get(name)?.load == after.load }
  claim @keeps_other_jobs(old self, id)

  @check_is_at(id, stage, step)
  proof totals_are_in_range(self)
  edit job = @jobs[id]
  work = job.route.steps[job.route.done].work
  if not 0s <= left <= work { fail :work_left_out_of_range(work) }
  @stages[stage].queue += left.micros() - job.route.work_left
  job.route.set_work_left(left)
  proof ranking_stands(old self, @jobs, @stages)
}

fn Shop.check_is_at(self, id: Str, stage: Str, step: Int?) fails Refusal {
  job = @jobs.get(id) else fail :unknown_job(id)
  if job.state != :released { fail :not_released(id) }
  if job.route.stage() != stage { fail :job_is_at(job.route.stage()) }
  current = job.route.done + 1
  if step is some(number) and number != current { fail :job_is_on_step(current) }
}
