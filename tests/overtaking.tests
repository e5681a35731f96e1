// An overdue job overtakes the priority job, and doesn't give way, while its first stage is idle.
import workgate { Bottleneck, Shop }
import ./helpers { day, gives_way, metal_shop, review, send_out, steps }

// Saw is full, so the priority job P has to wait, with room reserved at weld.
fn reserving_weld(route: [(Str, Duration)] = [("saw", 1h), ("weld", 16h)]) -> Shop {
  var shop = metal_shop()
  send_out(edit shop, "A", [("saw", 10h)])
  shop.set_cutoff(day(3))
  shop.add_job("P", day(1), steps(route))
  shop
}

test "a job that's due exactly at the cutoff takes reserved room, to feed an idle stage" {
  var shop = reserving_weld([("saw", 10h), ("weld", 9h)])
  shop.add_job("Q", day(3), steps([("weld", 6h)]))
  expect shop.job("Q") == :fits
  expect review(edit shop) == ["Q"]
  expect shop.priority_job() == "P" and shop.stage("weld")?.reserved == 4h + 30m
}

test "a job doesn't overtake if it's due just after the cutoff, or its first stage's mark is none" {
  var shop = reserving_weld([("saw", 10h), ("weld", 9h)])
  (due, mark) = each<(Moment, Duration?)>((day(3) + 1us, 0s), (day(3), none))
  shop.set_feed_at("weld", mark)
  shop.add_job("Q", due, steps([("weld", 6h)]))
  expect shop.job("Q") == gives_way("P", "weld")
  expect review(edit shop).is_empty()
}

test "a job overtakes only if its first stage is down to its mark just before its release" {
  var shop = reserving_weld()
  shop.add_job("Q", day(2), steps([("weld", 3h)]))
  shop.add_job("R", day(3), steps([("weld", 3h)]))
  expect shop.job("Q") == :fits and shop.job("R") == :fits
  expect review(edit shop) == ["Q"]
  expect shop.job("R") == gives_way("P", "weld")
  shop.set_feed_at("weld", 3h)
  expect shop.job("R") == :fits
  expect review(edit shop) == ["R"]
}

fn with_large_job(take shop: Shop) -> Shop {
  shop.add_stage("drill", limit: 10h)
  shop.add_job("Q", day(2), steps([("drill", 11h), ("weld", 6h)]))
  shop
}

test "an overdue job that doesn't fit overtakes by an early release" {
  var shop = with_large_job(reserving_weld())
  expect shop.job("Q") == :blocked(Bottleneck { stage: "drill", needed: 11h, shortfall: 1h })
  expect review(edit shop) == ["Q!"]
}

test "an overdue job doesn't overtake while it's paused" {
  var shop = with_large_job(reserving_weld())
  shop.pause("Q")
  expect review(edit shop).is_empty()
}

test "an overdue job doesn't overtake while it's held back by a full stage" {
  var shop = reserving_weld()
  send_out(edit shop, "W", [("weld", 10h)])
  shop = with_large_job(shop)
  expect review(edit shop).is_empty()
}

test "an idle stage takes an overdue job that fits before a priority job that doesn't" {
  var shop = metal_shop()
  send_out(edit shop, "A", [("weld", 3h)])
  shop.set_cutoff(day(2))
  shop.add_job("P", day(1), steps([("saw", 1h), ("weld", 16h)]))
  shop.add_job("Q", day(2), steps([("saw", 1h), ("weld", 2h)]))
  expect review(edit shop) == ["Q"]
  expect shop.job("P") == :blocked(Bottleneck { stage: "weld", needed: 8h, shortfall: 2h })
  shop.finish_step("Q", "saw")
  expect review(edit shop) == ["P!"]
}

test "a job that overtakes can pass a smaller, more urgent one whose first stage isn't idle" {
  var shop = reserving_weld()
  shop.set_feed_at("paint", none)
  shop.add_job("Q", day(2), steps([("paint", 1h), ("weld", 6h)]))
  shop.add_job("R", day(3), steps([("weld", 4h), ("paint", 4h)]))
  expect review(edit shop) == ["R"]
  expect shop.job("Q") == gives_way("P", "weld")
}
