import workgate { Release }
import ./helpers { day, loads, metal_shop, review, steps }

test "an idle stage gets just the most urgent job that starts there" {
  var shop = metal_shop()
  shop.add_job("later", day(3), steps([("saw", 11h), ("weld", 2h)]))
  shop.add_job("urgent", day(2), steps([("saw", 11h), ("weld", 8h)]))
  shop.add_job("hinge", day(1), steps([("weld", 1h)]))
  expect shop.review() == [
    Release { job: "hinge", first_stage: "weld", kind: :ordinary },
    Release { job: "urgent", first_stage: "saw", kind: :early },
  ]
  expect loads(shop) == [11h, 5h, 0h]
  expect review(edit shop).is_empty()
  shop.finish_step("urgent", "saw")
  expect review(edit shop) == ["later!"]
}

test "nothing goes early if a less urgent job that fits can feed the stage" {
  var shop = metal_shop()
  shop.add_job("large", day(1), steps([("saw", 11h)]))
  shop.add_job("small", day(2), steps([("saw", 1h)]))
  expect review(edit shop) == ["small"]
  shop.finish_step("small", "saw")
  expect review(edit shop) == ["large!"]
}

test "an idle stage later on the route is no reason to release a job" {
  var shop = metal_shop()
  shop.add_job("hog", day(1), steps([("saw", 10h)]))
  shop.add_job("gate", day(2), steps([("saw", 1h), ("paint", 1h)]))
  expect review(edit shop) == ["hog"]
}

test "a stage is idle even if it's full of work that hasn't reached it" {
  var shop = metal_shop()
  shop.add_job("distant", day(1), steps([("saw", 9h), ("weld", 20h)]))
  shop.add_job("near", day(2), steps([("weld", 1h)]))
  expect review(edit shop) == ["distant", "near!"]
  expect shop.stage("weld")?.queue == 1h
  shop.finish_step("distant", "saw")
  expect shop.stage("weld")?.queue == 21h
}

test "an overloaded stage only blocks the jobs that visit it" {
  var shop = metal_shop()
  shop.add_job("hog", day(1), steps([("saw", 1h), ("weld", 40h)]))
  expect review(edit shop) == ["hog!"]
  shop.add_job("welded", day(2), steps([("saw", 1h), ("weld", 1us)]))
  shop.add_job("painted", day(3), steps([("saw", 1h), ("paint", 1h)]))
  expect review(edit shop) == ["painted"]
}

test "a stage is fed until its queue is above its mark" {
  var shop = metal_shop()
  shop.add_stage("kiln", limit: 0s, feed_at: 2h)
  for id in ["a", "b", "c", "d"] { shop.add_job(id, day(1), steps([("kiln", 1h)])) }
  expect review(edit shop) == ["a!", "b!", "c!"]
}

test "a stage with no mark is never fed early, and a negative mark is refused" {
  var shop = metal_shop()
  expect shop.add_stage("kiln", limit: 1h, feed_at: -1us) fails :negative_feed_mark("kiln")
  shop.add_stage("kiln", limit: 1h, feed_at: none)
  shop.add_job("pot", day(1), steps([("kiln", 2h)]))
  expect review(edit shop).is_empty()
}

test "by default, a stage is fed only once it has no work left at all" {
  var shop = metal_shop()
  for id in ["a", "b"] { shop.add_job(id, day(1), steps([("saw", 10h)])) }
  expect review(edit shop) == ["a"]
  shop.report_work_left("a", "saw", 1us)
  expect review(edit shop).is_empty()
  shop.report_work_left("a", "saw", 0s)
  expect review(edit shop) == ["b!"]
}

test "a trickle of small jobs keeps an urgent one that's larger than the limit from going early" {
  var shop = metal_shop()
  shop.add_job("urgent", day(0), steps([("saw", 11h)]))
  for _ in 0..100 {
    shop.add_job("small", day(365), steps([("saw", 1m)]))
    expect review(edit shop) == ["small"]
    shop.finish_step("small", "saw")
  }

  expect review(edit shop) == ["urgent!"]
}

test "a mark may be above the limit, and the stage is then fed far past its limit" {
  var shop = metal_shop()
  shop.set_feed_at("saw", 100h)
  for number in 1..=20 { shop.add_job("{number}", day(number), steps([("saw", 8h)])) }
  expect review(edit shop) == List.filled_by(13, at => if at == 0 { "1" } else { "{at + 1}!" })
  expect shop.stage("saw")?.load == 104h and shop.stage("saw")?.queue == 104h
}
