// A paused job keeps its place in the pool, and isn't released until it's resumed.
import random
import workgate { Bottleneck, Shop }
import ./helpers { day, gives_way, metal_shop, random_route, review, send_out, steps, unfed_shop }

// A shop whose only stage is saw, with these jobs in its pool, due a day apart.
fn saw_shop(jobs: [(Str, Duration)]) -> Shop {
  var shop = unfed_shop([("saw", 10h)])
  for index, (id, work) in jobs { shop.add_job(id, day(index + 1), steps([("saw", work)])) }
  shop
}

test "a paused job's room goes to the next jobs, and it waits like any other once resumed" {
  var shop = saw_shop([("A", 6h), ("B", 6h), ("C", 3h)])
  shop.pause("A")
  expect shop.job("A") == :paused
  expect review(edit shop) == ["B", "C"] and shop.stage("saw")?.load == 9h
  expect shop.pool() == ["A"] and shop.job("A") == :paused
  shop.resume("A")
  expect shop.job("A") == :blocked(Bottleneck { stage: "saw", needed: 6h, shortfall: 5h })
  shop.finish_step("B", "saw")
  expect review(edit shop) == ["A"]
}

test "a paused job doesn't go early, and the idle stage takes the next" {
  var shop = saw_shop([("A", 3h), ("B", 4h)])
  shop.set_limit("saw", 2h)
  shop.set_feed_at("saw", 0s)
  for id in ["A", "B"] { shop.pause(id) }
  expect review(edit shop).is_empty()
  shop.resume("B")
  expect review(edit shop) == ["B!"]
  shop.resume("A")
  expect review(edit shop).is_empty()
  shop.finish_step("B", "saw")
  expect review(edit shop) == ["A!"]
}

test "pauses aren't counted, and a job keeps its place among those that are due with it" {
  var shop = saw_shop([])
  for id in ["A", "B", "C"] { shop.add_job(id, day(1), steps([("saw", 1h)])) }
  shop.pause("A")
  shop.pause("A")
  expect shop.pool() == ["A", "B", "C"]
  shop.resume("A")
  shop.resume("B")
  expect shop.stage("saw")?.load == 0h
  expect review(edit shop) == ["A", "B", "C"]
}

test "a new due date leaves a job paused, and reports about it are refused" {
  var shop = saw_shop([("A", 1h), ("B", 1h)])
  shop.pause("B")
  shop.set_due("B", day(0))
  expect shop.pool() == ["B", "A"] and shop.job("B") == :paused
  expect review(edit shop) == ["A"]
  expect shop.finish_step("B", "saw") fails :not_released("B")
  expect shop.report_work_left("B", "saw", 0s) fails :not_released("B")
}

test "a paused job's id is taken until it's canceled, and a new job with that id isn't paused" {
  var shop = saw_shop([("A", 1h)])
  shop.pause("A")
  expect shop.add_job("A", day(2), steps([("saw", 2h)])) fails :duplicate_job("A")
  shop.cancel("A")
  shop.add_job("A", day(2), steps([("saw", 2h)]))
  expect shop.job("A") == :fits
  expect review(edit shop) == ["A"]
}

test "a released or unknown job can't be paused or resumed" {
  var shop = saw_shop([])
  send_out(edit shop, "A", [("saw", 1h)])
  expect shop.pause("A") fails :already_released("A")
  expect shop.resume("A") fails :already_released("A")
  expect shop.pause("Z") fails :unknown_job("Z")
  expect shop.resume("Z") fails :unknown_job("Z")
  expect shop.job("A") == :at("saw") and shop.stage("saw")?.load == 1h
}

test "an overdue job that's paused reserves nothing, so it can't stall an empty shop" {
  var shop = saw_shop([("P", 7h), ("B", 6h)])
  is_cutoff_first = each(true, false)
  if is_cutoff_first { shop.set_cutoff(day(1)) }
  shop.pause("P")
  shop.set_cutoff(day(1))
  expect shop.priority_job() is none and shop.stage("saw")?.reserved == 0h
  expect shop.job("B") == :fits
  expect review(edit shop) == ["B"]
}

test "the next overdue job has priority until the paused one is resumed" {
  var shop = saw_shop([("P", 7h), ("Q", 6h), ("B", 4h)])
  shop.set_cutoff(day(2))
  shop.pause("P")
  expect shop.priority_job() == "Q" and shop.stage("saw")?.reserved == 6h
  expect shop.job("B") == :fits
  shop.resume("P")
  expect shop.priority_job() == "P" and shop.stage("saw")?.reserved == 7h
  expect shop.job("B") == gives_way("P", "saw")
  shop.pause("B")
  expect shop.job("B") == :paused
}

test "neither a new due date nor a higher limit gives a paused job priority" {
  var shop = saw_shop([("Q", 1h), ("P", 11h)])
  shop.set_cutoff(day(2))
  shop.pause("P")
  shop.set_limit("saw", 11h)
  shop.set_due("P", day(0))
  expect shop.priority_job() == "Q"
  shop.resume("P")
  expect shop.priority_job() == "P"
}

test "paused jobs hold no other job up: the rest fare just as if those had been canceled" {
  var rng = random.new(each(0..100)), shop = metal_shop()
  shop.set_cutoff(day(rng.below(6)))
  for number in 0..12 {
    route = random_route(edit rng, most_hours: 12)
    shop.add_job("{number}", day(rng.below(6)), route)
  }

  var without = copy shop
  for id in without.pool().filter(_ => rng.below(2) == 0) {
    shop.pause(id)
    without.cancel(id)
  }

  expect shop.review() == without.review() and shop.priority_job() == without.priority_job()
  for id in without.pool() { expect shop.job(id) == without.job(id) }
}
