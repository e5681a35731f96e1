import workgate { Bottleneck }
import ./helpers { day, loads, metal_shop, review, steps }

test "an empty pool releases nothing" {
  var shop = metal_shop()
  expect review(edit shop).is_empty()
}

test "a job loads its stages once it's released, and distant ones at a discount" {
  var shop = metal_shop()
  shop.add_job("gate", day(1), steps([("saw", 6h), ("weld", 12h), ("paint", 30h)]))
  expect loads(shop) == [0h, 0h, 0h]
  expect review(edit shop) == ["gate"]
  expect loads(shop) == [6h, 6h, 10h]
  expect review(edit shop).is_empty() and shop.pool().is_empty()
}

test "the more urgent job gets the room, and a smaller one may fill what's left" {
  var shop = metal_shop()
  shop.add_job("small", day(3), steps([("saw", 4h)]))
  shop.add_job("later", day(2), steps([("saw", 6h)]))
  shop.add_job("urgent", day(1), steps([("saw", 6h)]))
  expect review(edit shop) == ["urgent", "small"]
  expect shop.pool() == ["later"]
}

test "a third of a microsecond too much at the last stage holds the whole job" {
  var shop = metal_shop()
  shop.add_job("gate", day(1), steps([("saw", 1h)]))
  shop.add_job("rail", day(2), steps([("saw", 1h), ("weld", 1h), ("paint", 30h + 1us)]))
  expect review(edit shop) == ["gate"]
  expect loads(shop) == [1h, 0h, 0h]
}

test "two visits to a stage have to fit together" {
  var shop = metal_shop()
  shop.add_job("gate", day(1), steps([("saw", 1h)]))
  shop.add_job("rail", day(2), steps([("saw", 5h), ("weld", 1h), ("saw", 15h)]))
  expect review(edit shop) == ["gate"]
}

test "each contribution is rounded up, so seven sevenths of an hour don't fit in one" {
  var shop = metal_shop()
  shop.set_limit("weld", 1h)
  route = steps(List.filled(6, ("saw", 1m))) + steps([("weld", 1h)])
  for number in 1..=7 { shop.add_job("{number}", day(number), route) }
  expect review(edit shop) == ["1", "2", "3", "4", "5", "6"]
  expect shop.job("7")
    == :blocked(Bottleneck { stage: "weld", needed: 514_285_715us, shortfall: 5us })
}
