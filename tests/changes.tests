import workgate { Shop, StageStatus }
import ./helpers { day, loads, metal_shop, review, steps }

test "a lower limit calls no job back, and a higher one lets more out" {
  var shop = metal_shop()
  for id in ["a", "b"] { shop.add_job(id, day(1), steps([("saw", 6h)])) }
  expect review(edit shop) == ["a"]
  shop.set_limit("saw", 1h)
  expect review(edit shop).is_empty() and shop.job("a") == :at("saw")
  shop.set_limit("saw", 12h)
  expect review(edit shop) == ["b"]
}

test "a new limit leaves the stage's feed mark as it was" {
  var shop = metal_shop()
  limit = each(0h, 101h, 1_000_000h)
  shop.add_stage("kiln", limit: 1h, feed_at: 2h)
  shop.set_limit("kiln", limit)
  for id in ["a", "b"] { shop.add_job(id, day(1), steps([("kiln", limit + 3h)])) }
  expect review(edit shop) == ["a!"]
  shop.report_work_left("a", "kiln", 2h)
  expect review(edit shop) == ["b!"]
}

test "a new feed mark is reported at once, and used at the next review" {
  var shop = Shop.new()
  shop.add_stage("saw", limit: 2h, feed_at: none)
  for id in ["A", "B"] { shop.add_job(id, day(1), steps([("saw", 2h)])) }
  expect review(edit shop) == ["A"]
  shop.report_work_left("A", "saw", 20m)
  expect review(edit shop).is_empty()
  shop.set_feed_at("saw", 30m)
  expect shop.stage("saw") == StageStatus { limit: 2h, feed_at: 30m, load: 2h, queue: 20m }
  expect shop.pool() == ["B"]
  expect review(edit shop) == ["B!"]
  shop.set_feed_at("saw", none)
  expect shop.stage("saw") == StageStatus { limit: 2h, feed_at: none, load: 4h, queue: 140m }
  expect shop.job("B") == :at("saw")
}

test "a mark is refused for an unknown stage, and then for being negative" {
  var shop = metal_shop()
  expect shop.set_feed_at("saw", each(-1s, -1us)) fails :negative_feed_mark("saw")
  marks: List<Duration?> = [30m, 0s, -1s, none]
  for mark in marks {
    expect shop.set_feed_at("drill", mark) fails :unknown_stage("drill")
  }

  expect shop.stage("saw") == StageStatus { limit: 10h, feed_at: 0s, load: 0h, queue: 0h }
}

test "a new due date moves a job in the pool, and a tie still goes by arrival" {
  var shop = metal_shop()
  for (id, due) in [("a", 9), ("b", 1), ("c", 2)] {
    shop.add_job(id, day(due), steps([("saw", 1h)]))
  }

  shop.set_due("a", day(2))
  expect shop.pool() == ["b", "a", "c"]
}

test "canceling frees just the room that a job still takes" {
  var shop = metal_shop()
  for id in ["a", "b", "c"] {
    shop.add_job(id, day(1), steps([("saw", 5h), ("weld", 6h), ("paint", 6h)]))
  }

  expect review(edit shop) == ["a", "b"]
  shop.cancel("c")
  expect loads(shop) == [10h, 6h, 4h] and shop.pool().is_empty()
  shop.finish_step("a", "saw")
  shop.cancel("a")
  expect loads(shop) == [5h, 3h, 2h] and shop.stage("weld")?.queue == 0h
}

test "a bad change is refused" {
  var shop = metal_shop()
  expect shop.set_limit("dip", 1h) fails :unknown_stage("dip")
  expect shop.set_limit("saw", -1us) fails :negative_limit("saw")
  expect shop.set_due("gate", day(1)) fails :unknown_job("gate")
  expect shop.cancel("gate") fails :unknown_job("gate")
}
