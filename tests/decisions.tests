// What the decisions in NOTES.md can cost. The owner has accepted each of these.
import workgate { Bottleneck }
import ./helpers { day, metal_shop, review, steps }

test "a repeated report with no number finishes a second visit to the stage, and frees its room" {
  var shop = metal_shop()
  shop.add_job("gate", day(1), steps([("paint", 4h), ("paint", 12h)]))
  shop.add_job("rail", day(2), steps([("paint", 10h)]))
  expect review(edit shop) == ["gate"]
  for _ in 0..2 { shop.finish_step("gate", "paint") }
  expect shop.job("gate") is none
  expect review(edit shop) == ["rail"]
}

test "a trickle of small jobs holds back an urgent one that's larger than the limit" {
  var shop = metal_shop()
  shop.add_job("urgent", day(0), steps([("saw", 11h)]))
  for _ in 0..100 {
    shop.add_job("small", day(365), steps([("saw", 1m)]))
    expect review(edit shop) == ["small"]
    shop.finish_step("small", "saw")
  }

  expect review(edit shop) == ["urgent!"]
}

test "a passing shortage is named before a stage whose limit the job can never meet" {
  var shop = metal_shop()
  shop.add_job("hog", day(1), steps([("saw", 10h)]))
  shop.add_job("gate", day(2), steps([("saw", 5h), ("weld", 22h)]))
  expect review(edit shop) == ["hog"]
  expect shop.job("gate") == :blocked(Bottleneck { stage: "saw", needed: 5h, shortfall: 5h })
  shop.finish_step("hog", "saw")
  expect shop.job("gate") == :blocked(Bottleneck { stage: "weld", needed: 11h, shortfall: 1h })
}

test "a limit bounds the discounted load, so a queue can be many times as much" {
  var shop = metal_shop()
  ids = List.filled_by(10, number => "{number}")
  route = steps(List.filled(9, ("saw", 1m))) + steps([("weld", 10h)])
  for id in ids { shop.add_job(id, day(1), route) }
  expect review(edit shop) == ids
  for id in ids {
    for step in 1..=9 { shop.finish_step(id, "saw", step) }
  }

  expect shop.stage("weld")?.load == 10h and shop.stage("weld")?.queue == 100h
}
