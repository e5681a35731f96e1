import workgate { Bottleneck }
import ./helpers { day, metal_shop, review, steps }

test "a job's status follows it from the pool to the end" {
  var shop = metal_shop()
  shop.add_job("gate", day(1), steps([("saw", 10h), ("weld", 1h)]))
  expect shop.job("gate") == :fits
  _ = shop.review()
  expect shop.job("gate") == :at("saw")
  shop.finish_step("gate", "saw")
  expect shop.job("gate") == :at("weld")
  shop.finish_step("gate", "weld")
  expect shop.job("gate") is none
}

test "the bottleneck is the stage that's shortest of room, and moves as room is freed" {
  var shop = metal_shop()
  shop.add_job("sawn", day(1), steps([("saw", 7h)]))
  shop.add_job("welded", day(1), steps([("weld", 9h)]))
  shop.add_job("gate", day(2), steps([("saw", 4h), ("weld", 6h)]))
  _ = shop.review()
  expect shop.job("gate") == :blocked(Bottleneck { stage: "weld", needed: 3h, shortfall: 2h })
  shop.finish_step("welded", "weld")
  expect shop.job("gate") == :blocked(Bottleneck { stage: "saw", needed: 4h, shortfall: 1h })
  shop.finish_step("sawn", "saw")
  expect shop.job("gate") == :fits
}

test "of equal bottlenecks, the first on the route is named" {
  var shop = metal_shop()
  shop.add_job("gate", day(1), steps([("weld", 11h), ("saw", 22h), ("paint", 33h)]))
  expect shop.job("gate") == :blocked(Bottleneck { stage: "weld", needed: 11h, shortfall: 1h })
}

test "a passing shortage is named before a stage whose limit the job can never meet" {
  var shop = metal_shop()
  shop.add_job("hog", day(1), steps([("saw", 10h)]))
  shop.add_job("gate", day(2), steps([("saw", 5h), ("weld", 22h)]))
  expect review(edit shop) == ["hog"]
  expect shop.job("gate") == :blocked(Bottleneck { stage: "saw", needed: 5h, shortfall: 5h })
  shop.finish_step("hog", "saw")
  expect shop.job("gate") == :blocked(Bottleneck { stage: "weld", needed: 11h, shortfall: 1h })
}
