// Keeps jobs in a pool until every stage on their route has room, and releases one early only to
// feed a stage that's about to go idle.

pub module

must not panic
must terminate

part shop/stages, shop/jobs, shop/priority, shop/review, shop/progress, shop/status
part terms/rules, terms/review, terms/calls
part proofs/bookkeeping, proofs/lemmas, proofs/priority_lemmas

import ./ranking { Entry, Rank, Ranking }
import ./refusal
import ./route { Route, max_work }

// One visit to a stage, as in `Step { stage: "weld", work: 90m }`.
pub type Step = route.Step

// Why a call failed. A call that fails changes nothing.
pub type Refusal = refusal.Refusal

// A job that a review has let out of the pool.
pub data Release { job: Text, first_stage: Text, kind: ReleaseKind }

pub type ReleaseKind =
  // Every stage on the job's route had room for it.
  | ordinary
  // The job didn't fit, but its first stage was idle, and no later step was at a full stage.
  | early

pub type JobStatus =
  // It's in the pool and fits, though a review may give the room to a more urgent job.
  | fits
  // It's in the pool and lacks room, so only an early release could let it out now.
  | blocked(Bottleneck)
  // It's in the pool and has room, but would take some that's reserved for the priority job.
  | gives_way(Reservation)
  // It's in the pool, and won't be released until it's resumed, whether or not it has room.
  | paused
  // It has been released, and this is the stage of its current step.
  | at(Text)

// The stage that's furthest from having room for a job. Of several, it's the first on the route.
pub data Bottleneck {
  stage: Text,
  // What the job would add to the stage's load.
  needed: Duration,
  // How far the load has to fall, or the limit to rise, for the job to fit there. If `needed` is
  // more than the limit, even a load of 0 isn't enough.
  shortfall: Duration,
}

// The priority job, and the first stage on a waiting job's route at which that gives way to it.
pub data Reservation { job: Text, stage: Text }

pub data StageStatus {
  limit: Duration,
  // The stage is idle while its queue is this or less. With none, it's never fed early.
  feed_at: Duration?,
  // The discounted work that released jobs have yet to finish here.
  load: Duration,
  // The work that's left of the steps that jobs are on here now, with no discount.
  queue: Duration,
  // What the priority job would add to the load. It's no part of the load until that job is
  // released.
  reserved: Duration = 0s,
}

// The stages of a process, and the jobs that are waiting to enter it or are on their way through.
//
// Its methods are in shop/, by subject. The claims here hold for all of them.
pub type Shop {
  stages: Stages,
  jobs: Jobs,
  // How many jobs have ever been added. It numbers them, to break ties between due dates.
  arrivals: Int,
  // The work of all the jobs, with no discount. Keeping this in range keeps every load in range.
  booked: Int,
  priority: Priority,
}
  claim has_every_stage(@stages, @jobs)
  // Each stage's load is the sum of what the released jobs have yet to finish there.
  claim every name, stage in @stages { stage.load == @jobs.values().sum(job => job.load_on(name)) }
  claim every name, stage in @stages {
    stage.queue == @jobs.values().sum(job => job.queued_at(name))
  }
  // No work is done on a job while it's in the pool.
  claim every _, job in @jobs {
    job.state == :released
      or (job.route.done == 0 and job.route.work_left == job.route.steps[0].work.micros())
  }
  claim @booked == @jobs.values().sum(job => job.route.work) and @booked <= max_work
  // No two jobs are equally urgent, and the next one to arrive loses a tie with any that's here.
  claim every id, job in @jobs {
    every other, rival in @jobs { other == id or rival.arrival != job.arrival }
  }
  claim every _, job in @jobs { job.arrival < @arrivals }
  claim @priority.cutoff is none or starts_with_contender(@priority.ranking, @jobs, @stages)
  claim @priority.ranking.size_with_aside <= 2 * @jobs.size
  claim every method except [set_cutoff] { @priority.cutoff == old @priority.cutoff }
  // The rule about limits can't be kept by moving a limit, nor a stage made idle by moving its
  // mark.
  claim every method except [add_stage, set_limit, set_feed_at] { @keeps_stage_settings(old self) }
  // Only a review releases a job, and nothing puts one back in the pool to be released again.
  claim every pub method except [review] {
    every id, job in @jobs {
      (job.state == :released) == ((old @jobs).get(id)?.state == :released)
    }
  }
  // Nothing else pauses or resumes a job, and a new one isn't paused.
  claim every pub method except [pause, resume] {
    every id, job in @jobs {
      (job.state == :paused) == ((old @jobs).get(id)?.state == :paused)
    }
  }
  // A job keeps its place in the order of arrival, and a new one comes after all the others.
  claim every pub method {
    every id, job in @jobs {
      if (old @jobs).get(id) is some(before) {
        job.arrival == before.arrival
      } else {
        every _, earlier in old @jobs { earlier.arrival < job.arrival }
      }
    }
  }
  // Nothing else uses up arrival numbers, which would have later jobs refused.
  claim every pub method except [add_job] { @arrivals == old @arrivals }
  // A job isn't lost, and leaves only by being finished or canceled.
  claim every pub method except [finish_step, cancel] {
    every id, _ in old @jobs { @jobs.has(id) }
  }

pub fn Shop.new() -> Shop {
  claim result.stages.is_empty() and result.jobs.is_empty() and result.arrivals == 0
  claim result.priority.cutoff is none

  Shop { stages: Map(), jobs: Map(), arrivals: 0, booked: 0, priority: Priority {} }
}
