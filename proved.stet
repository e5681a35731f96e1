// Rules that a method can't claim of itself, since they're about how it looks to its callers. This
// file is only here for its proofs, and the package's users can't import it.
import ./workgate { Shop, Step }

// This needs a case for each public method of a Shop.
pub type Call =
  | add_stage(Text, Duration, Duration?)
  | set_limit(Text, Duration)
  | set_feed_at(Text, Duration?)
  | set_cutoff(Moment?)
  | add_job(Text, Moment, List<Step>)
  | set_due(Text, Moment)
  | pause(Text)
  | resume(Text)
  | cancel(Text)
  | review
  | finish_step(Text, Text, Int?)
  | report_work_left(Text, Text, Duration, Int?)
  | job(Text)
  | stage(Text)
  | pool
  | cutoff
  | priority_job

// Any call may be made, with any arguments. `must not panic` doesn't say that by itself, since it
// lets a method have a `require`, which panics in a caller that doesn't meet it.
pub fn make_any_call(edit shop: Shop, call: Call) {
  claim never panics

  match call {
    :add_stage(name, limit, feed_at) => shop.add_stage(name, limit, feed_at)
    :set_limit(name, limit) => shop.set_limit(name, limit)
    :set_feed_at(name, feed_at) => shop.set_feed_at(name, feed_at)
    :set_cutoff(cutoff) => shop.set_cutoff(cutoff)
    :add_job(id, due, steps) => shop.add_job(id, due, steps)
    :set_due(id, due) => shop.set_due(id, due)
    :pause(id) => shop.pause(id)
    :resume(id) => shop.resume(id)
    :cancel(id) => shop.cancel(id)
    :review => _ = shop.review()
    :finish_step(id, stage, step) => _ = shop.finish_step(id, stage, step)
    :report_work_left(id, stage, left, step) => shop.report_work_left(id, stage, left, step)
    :job(id) => _ = shop.job(id)
    :stage(name) => _ = shop.stage(name)
    :pool => _ = shop.pool()
    :cutoff => _ = shop.cutoff()
    :priority_job => _ = shop.priority_job()
  }
}

// Once a report with a step's number has finished that step, a repeat of it is refused, whatever
// the route. So it can't finish work that hasn't been done.
pub fn refuses_a_repeat(edit shop: Shop, id: Str, stage: Str, step: Int) -> Bool {
  claim if succeeds { result }

  shop.finish_step(id, stage, step)
  _ = shop.finish_step(id, stage, step) catch _ { return true }
  false
}
