import workgate { Shop }
import ./helpers { day, loads, metal_shop, review, steps }

test "a report frees its own step's room, and later steps keep their discount" {
  var shop = metal_shop()
  shop.add_job("gate", day(1), steps([("saw", 6h), ("weld", 6h), ("saw", 6h)]))
  _ = shop.review()
  expect loads(shop) == [8h, 3h, 0h]
  expect shop.finish_step("gate", "saw") == "weld"
  expect loads(shop) == [2h, 3h, 0h]
  expect shop.finish_step("gate", "weld") == "saw"
  expect loads(shop) == [2h, 0h, 0h]
  expect shop.finish_step("gate", "saw") is none
  expect loads(shop) == [0h, 0h, 0h]
}

test "freed room goes to a waiting job at the next review" {
  var shop = metal_shop()
  for id in ["a", "b", "c"] { shop.add_job(id, day(1), steps([("saw", 5h)])) }
  expect review(edit shop) == ["a", "b"]
  shop.finish_step("b", "saw")
  expect shop.pool() == ["c"]
  expect review(edit shop) == ["c"]
}

test "a report that's early, out of order or repeated is refused" {
  var shop = metal_shop()
  shop.add_job("gate", day(1), steps([("saw", 6h), ("weld", 6h)]))
  expect shop.finish_step("gate", "saw") fails :not_released("gate")
  _ = shop.review()
  expect shop.finish_step("gate", "weld") fails :job_is_at("saw")
  shop.finish_step("gate", "saw")
  expect shop.finish_step("gate", "saw") fails :job_is_at("weld")
  expect loads(shop) == [0h, 3h, 0h]
  shop.finish_step("gate", "weld")
  expect shop.finish_step("gate", "weld") fails :unknown_job("gate")
}

test "a finished job leaves nothing behind, so its id and its work can be used again" {
  var shop = metal_shop()
  longest = (1 << 60) * 1us
  shop.add_stage("age", limit: longest)
  for _ in 0..20 {
    shop.add_job("cask", day(1), steps([("age", longest)]))
    expect review(edit shop) == ["cask"]
    shop.finish_step("cask", "age")
  }
}

test "a report of the work left lets a stage be fed before it runs dry" {
  var shop = metal_shop()
  shop.add_stage("kiln", limit: 8h, feed_at: 30m)
  for id in ["a", "b", "c"] { shop.add_job(id, day(1), steps([("kiln", 8h)])) }
  expect review(edit shop) == ["a"]
  shop.report_work_left("a", "kiln", 31m)
  expect shop.stage("kiln")?.load == 8h
  expect review(edit shop).is_empty()
  shop.report_work_left("a", "kiln", 30m)
  expect review(edit shop) == ["b!"]
  shop.finish_step("a", "kiln")
  expect shop.stage("kiln")?.queue == 8h
}

test "the work left is from none to all of the current step's" {
  var shop = metal_shop()
  shop.add_job("gate", day(1), steps([("saw", 6h), ("weld", 9h)]))
  expect shop.report_work_left("gate", "saw", 1h) fails :not_released("gate")
  _ = shop.review()
  expect shop.report_work_left("gate", "weld", 1h) fails :job_is_at("saw")
  for left in [-1us, 6h + 1us] {
    expect shop.report_work_left("gate", "saw", left) fails :work_left_out_of_range(_)
  }

  for left in [0h, 6h] {
    shop.report_work_left("gate", "saw", left)
    expect shop.stage("saw")?.queue == left
  }
}

test "a step of any length takes a report of all of its work" {
  var shop = metal_shop()
  work = each(1us, 25h, (1 << 60) * 1us)
  shop.add_job("cask", day(1), steps([("saw", work)]))
  _ = shop.review()
  shop.report_work_left("cask", "saw", 0s)
  shop.report_work_left("cask", "saw", work)
  expect shop.stage("saw")?.queue == work
}

test "any text can name a stage or a job" (stage: Text, id: Text) {
  var shop = Shop.new()
  shop.add_stage(stage, limit: 0s)
  shop.set_limit(stage, 2h)
  shop.add_job(id, day(1), steps([(stage, 1h), (stage, 1h)]))
  shop.set_due(id, day(2))
  expect review(edit shop) == [id]
  shop.report_work_left(id, stage, 0s)
  expect shop.finish_step(id, stage) == stage
  expect shop.job(id) == :at(stage) and shop.stage(stage)?.load == 30m
  expect shop.job(id + " ") is none and shop.stage(stage + " ") is none
  shop.cancel(id)
  expect shop.job(id) is none
}

test "a limit bounds the discounted load, so a queue can be many times as much" {
  var shop = metal_shop()
  ids = List.filled_by(10, number => "{number}")
  route = steps(List.filled(9, ("saw", 1m))) + steps([("weld", 10h)])
  for id in ids { shop.add_job(id, day(1), route) }
  expect review(edit shop) == ids
  for id in ids {
    for step in 1..=9 { shop.finish_step(id, "saw", step) }
  }

  expect shop.stage("weld")?.load == 10h and shop.stage("weld")?.queue == 100h
}
