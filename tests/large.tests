import workgate { Bottleneck, Shop }
import ./helpers { day, loads, metal_shop, review, steps }

test "loads and shortfalls are exact at the top of a Duration's range" {
  half = (1 << 59) * 1us
  var shop = Shop.new()
  shop.add_stage("age", limit: 0s)
  for id in ["a", "b"] { shop.add_job(id, day(1), steps([("age", half)])) }
  expect review(edit shop) == ["a!"]
  expect shop.job("b") == :blocked(Bottleneck { stage: "age", needed: half, shortfall: half * 2 })
  shop.report_work_left("a", "age", 0s)
  expect review(edit shop) == ["b!"]
  expect shop.stage("age")?.load.micros() == 1 << 60
  shop.finish_step("a", "age")
  expect shop.stage("age")?.load == half
}

test "a pool of 20,000 jobs drains in order of urgency, and leaves no load behind" {
  var shop = metal_shop(), next = 0
  for number in reverse 0..20_000 {
    shop.add_job("{number}", day(number), steps([("saw", 7s), ("weld", 7s), ("paint", 7s)]))
  }

  for _ in 0..4 {
    for id in review(edit shop) {
      expect id == "{next}"
      next += 1
      for stage in ["saw", "weld", "paint"] { shop.finish_step(id, stage) }
    }
  }

  expect next == 20_000 and loads(shop) == [0h, 0h, 0h]
}
