// Times a pool of 100,001 jobs that are all due before the cutoff.
import workgate { Reservation, Shop, Step }
import ./checks { check, check_time }

const half = 50_000

fn add_review_and_show(edit shop: Shop) {
  for number in 0..=2 * half {
    (id, work) = if number == half { ("P", 60_000h) } else { ("{number}", 1h) }
    shop.add_job(id, Moment.epoch() + number * 1s, [Step { stage: "saw", work }])
  }

  check(shop.review().map(release => release.job) == List.filled_by(half, at => "{at}"), "review")
  for number in 0..half { check(shop.job("{number}") == :at("saw"), "a released job") }
  check(shop.job("P") is some(:blocked(_)), "the priority job")
  for number in half + 1..=2 * half {
    check(shop.job("{number}") == :gives_way(Reservation { job: "P", stage: "saw" }), "a later job")
  }
}

// Each of these calls replaces the priority job. The pool ends as it began.
fn pause_then_resume(edit shop: Shop) {
  pool = shop.pool()
  for id in pool {
    check(shop.priority_job() == id, "the priority job, as jobs are paused")
    shop.pause(id)
  }

  check(shop.review().is_empty() and shop.pool() == pool, "a pool of paused jobs")
  for id in reverse pool {
    check(shop.job(id) == :paused, "a paused job")
    shop.resume(id)
    check(shop.priority_job() == id, "the priority job, as jobs are resumed")
  }
}

// Each of these calls replaces the priority job.
fn put_off_then_cancel(edit shop: Shop) {
  pool = shop.pool()
  for id in pool {
    check(shop.priority_job() == id, "the priority job, as jobs are put off")
    shop.set_due(id, Moment.epoch() + 999h)
  }

  for id in pool {
    check(shop.priority_job() == id, "the priority job, as jobs are canceled")
    shop.cancel(id)
  }
}

fn main() {
  var shop = Shop.new()
  shop.add_stage("saw", limit: 100_000h, feed_at: none)
  shop.set_cutoff(Moment.epoch() + 1000h)
  check_time("add, review and show", 10s, () => add_review_and_show(edit shop))
  check_time("pause, then resume", 10s, () => pause_then_resume(edit shop))
  check_time("put off, then cancel", 10s, () => put_off_then_cancel(edit shop))
}
