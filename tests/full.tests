// A job isn't released early while any step after its first is at a full stage.
import workgate { Bottleneck }
import ./helpers { day, loads, metal_shop, review, steps }

test "a fast first stage stops being fed once the slow one after it is full" {
  var shop = metal_shop()
  for number in 1..=100 {
    shop.add_job("{number}", day(number), steps([("saw", 1m), ("weld", 8h)]))
  }

  expect review(edit shop) == ["1", "2"]
  for id in ["1", "2"] { shop.finish_step(id, "saw") }
  expect review(edit shop) == ["3!"]
  shop.finish_step("3", "saw")
  expect review(edit shop).is_empty()
  expect loads(shop) == [0h, 12h, 0h] and shop.pool().size == 97
  shop.finish_step("1", "weld")
  expect review(edit shop) == ["4!"]
}

test "a job is passed over if a later stage is exactly full, and not if it has any room" {
  (weld_limit, released) = each((4h, "C!"), (4h + 1m, "B!"), (4h + 1us, "B!"))
  var shop = metal_shop()
  shop.set_limit("saw", 1h)
  shop.set_limit("weld", weld_limit)
  shop.add_job("A", day(1), steps([("weld", 4h)]))
  expect review(edit shop) == ["A"]
  shop.add_job("B", day(2), steps([("saw", 2h), ("weld", 2h)]))
  shop.add_job("C", day(3), steps([("saw", 2h), ("paint", 2h)]))
  expect review(edit shop) == [released]
}

test "an early release that fills a stage holds back the next one in the same review" {
  var shop = metal_shop()
  shop.add_stage("drill", limit: 10h)
  shop.set_limit("weld", 4h)
  shop.add_job("A", day(1), steps([("saw", 1h), ("weld", 10h)]))
  shop.add_job("B", day(2), steps([("drill", 1h), ("weld", 10h)]))
  expect review(edit shop) == ["A!"]
  expect shop.stage("drill")?.queue == 0h
  expect shop.job("B") == :blocked(Bottleneck { stage: "weld", needed: 5h, shortfall: 6h })
}

test "a full first stage holds back only a job that comes back to it" {
  var shop = metal_shop()
  shop.set_limit("saw", 4h)
  shop.add_job("A", day(1), steps([("weld", 1h), ("saw", 8h)]))
  expect review(edit shop) == ["A"]
  shop.add_job("B", day(2), steps([("saw", 1h), ("weld", 2h), ("saw", 3h)]))
  shop.add_job("C", day(3), steps([("saw", 1h), ("weld", 2h)]))
  expect review(edit shop) == ["C!"]
}

test "a job's own first step doesn't count toward filling a stage that it comes back to" {
  var shop = metal_shop()
  shop.add_job("gate", day(1), steps([("saw", 20h), ("saw", 2h)]))
  expect review(edit shop) == ["gate!"]
}

test "a less urgent job that fits can fill a stage, and hold back one that's far from it" {
  var shop = metal_shop()
  shop.add_job("gate", day(1), steps([("saw", 11h), ("weld", 1h), ("paint", 1us)]))
  shop.add_job("sign", day(2), steps([("paint", 10h)]))
  expect review(edit shop) == ["sign"]
  shop.finish_step("sign", "paint")
  expect review(edit shop) == ["gate!"]
}
