// Times changes to the limits of a shop with a cutoff and 100,000 jobs, while a stage that they all
// visit is closed.
import random
import workgate { Shop, Step }
import ./checks { check, check_time, time_of }

const stage_count = 50
const job_count = 100_000

// Each job has four steps at random stages, and then one at pack.
fn overdue_shop() -> Shop {
  var shop = Shop.new(), rng = random.new(1)
  for number in 0..stage_count { shop.add_stage("s{number}", limit: 40h) }
  shop.add_stage("pack", limit: 40h)
  for number in 0..job_count {
    var steps = List.filled_by(4, _ => Step { stage: "s{rng.below(stage_count)}", work: 1h })
    steps.push(Step { stage: "pack", work: 1h })
    shop.add_job("{number}", Moment.epoch() + rng.below(10_000) * 1h, steps)
  }

  shop.set_cutoff(Moment.epoch() + 10_000h)
  shop
}

fn close(edit shop: Shop, name: Str) {
  shop.set_feed_at(name, none)
  shop.set_limit(name, 0s)
}

fn raise_limits(edit shop: Shop) {
  for hours in 41..=44 {
    for number in 0..stage_count { shop.set_limit("s{number}", hours * 1h) }
  }
}

fn close_raise_and_open() {
  var shop = overdue_shop()
  close(edit shop, "pack")
  raise_limits(edit shop)
  check(shop.priority_job() is none, "the priority job, while pack is closed")
  shop.set_limit("pack", 40h)
  shop.set_feed_at("pack", 0s)
  check(shop.priority_job() == shop.pool()[0], "the priority job, once pack is open")
}

// Leaves most of the pool larger than some limit, in a way that the seed picks. Pack is closed or
// nearly so, as some other stages may be, and each stage may have an urgent job that's too large.
fn obstruct(edit shop: Shop, seed: Int) {
  var rng = random.new(seed)
  for number in 0..stage_count {
    name = "s{number}"
    if rng.below(3) < seed % 3 { close(edit shop, name) }
    if rng.below(2) == 0 {
      step = Step { stage: name, work: 40h + rng.below(200) * 1m }
      shop.add_job("large {number}", Moment.epoch(), [step, Step { stage: "pack", work: 1h }])
    }
  }

  shop.set_limit("pack", rng.below(3) * 1m)
}

// Raises random limits by a second or by an hour. Pack's never rises enough to let a job in.
fn raise_at_random(edit shop: Shop, seed: Int) {
  var rng = random.new(seed)
  for _ in 0..200 {
    (name, rise) = if rng.below(4) == 0 {
      ("pack", 1s)
    } else {
      ("s{rng.below(stage_count)}", if rng.below(2) == 0 { 1s } else { 1h })
    }

    stage = shop.stage(name) else panic("the shop has each of these stages")
    shop.set_limit(name, stage.limit + rise)
  }
}

// The two seconds are for a busy machine, and for the jobs that the new limits do let in.
fn compare_with_open(seed: Int) {
  var shop = overdue_shop()
  open = time_of("raise limits in an open shop", () => raise_at_random(edit shop, seed))
  shop = overdue_shop()
  obstruct(edit shop, seed)
  check_time("and in an obstructed one", 2 * open + 2s, () => raise_at_random(edit shop, seed))
}

fn main() {
  for seed in 0..6 { compare_with_open(seed) }
  check_time("close pack, raise the other limits and open it", 10s, () => close_raise_and_open())
}
