import random
import workgate { JobStatus, Reservation, Shop, Step }

pub fn day(number: Int) -> Moment { Moment.epoch() + number * 24h }

pub fn steps(visits: [(Str, Duration)]) -> List<Step> {
  visits.map(((stage, work)) => Step { stage, work })
}

// A shop with the stages saw, weld and paint, each with a limit of 10 hours.
pub fn metal_shop() -> Shop {
  var shop = Shop.new()
  for name in ["saw", "weld", "paint"] { shop.add_stage(name, limit: 10h) }
  shop
}

// The loads of saw, weld and paint.
pub fn loads(shop: Shop) -> List<Duration> {
  ["saw", "weld", "paint"].map(name => shop.stage(name)?.load else panic("it's a metal shop"))
}

// Runs a review, and returns the ids of the jobs that it released, with a "!" after each early one.
pub fn review(edit shop: Shop) -> List<Text> {
  shop.review().map(release => release.job + if release.kind == :early { "!" } else { "" })
}

// Adds a job to a shop whose pool is empty, and releases it.
pub fn send_out(edit shop: Shop, id: Str, visits: [(Str, Duration)]) {
  shop.add_job(id, day(0), steps(visits))
  expect review(edit shop) == [id]
}

// A shop with stages of these limits, none of which is ever fed early.
pub fn unfed_shop(limits: [(Str, Duration)]) -> Shop {
  var shop = Shop.new()
  for (name, limit) in limits { shop.add_stage(name, limit, feed_at: none) }
  shop
}

// The status of a job that gives way to this priority job at this stage.
pub fn gives_way(job: Str, stage: Str) -> JobStatus { :gives_way(Reservation { job, stage }) }

// One to three steps through a metal shop, each of a whole number of hours.
pub fn random_route(edit rng: random.Rng, most_hours: Int) -> List<Step> {
  List.filled_by(1 + rng.below(3), _ => Step {
    stage: ["saw", "weld", "paint"][rng.below(3)],
    work: (1 + rng.below(most_hours)) * 1h,
  })
}
