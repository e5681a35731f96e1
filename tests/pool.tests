import ./helpers { day, metal_shop, steps }

test "the pool is in order of due date, and then of arrival" {
  var shop = metal_shop()
  for (id, due) in [("far", 3_000_000), ("z", 2), ("overdue", -5), ("a", 2)] {
    shop.add_job(id, day(due), steps([("saw", 1h)]))
  }

  expect shop.pool() == ["overdue", "z", "a", "far"]
}

test "a microsecond decides between two due dates, at either end of time too" {
  var shop = metal_shop()
  due = Moment.epoch() + each(-(1 << 59), -1, 0, (1 << 59) - 1) * 1us
  shop.add_job("later", due + 1us, steps([("saw", 1h)]))
  shop.add_job("sooner", due, steps([("saw", 1h)]))
  expect shop.pool() == ["sooner", "later"]
}

test "in a large pool, a tie still goes by arrival after jobs have left and come back" {
  var shop = metal_shop(), expected = List.filled_by(1000, number => "{number}")
  for id in expected { shop.add_job(id, day(1), steps([("saw", 1h)])) }
  for id in ["0", "500", "999", "1"] {
    shop.cancel(id)
    shop.add_job(id, day(1), steps([("saw", 1h)]))
    expected.retain(other => other != id)
    expected.push(id)
  }

  expect shop.pool() == expected
}

test "a bad stage is refused" {
  var shop = metal_shop()
  expect shop.add_stage("saw", 1h) fails :duplicate_stage("saw")
  expect shop.add_stage("drill", -1us) fails :negative_limit("drill")
  shop.add_stage("drill", 0s)
}

test "a bad job is refused" {
  var shop = metal_shop()
  shop.add_job("gate", day(1), steps([("saw", 1h)]))
  expect shop.add_job("gate", day(2), steps([("saw", 1h)])) fails :duplicate_job("gate")
  expect shop.add_job("rail", day(2), []) fails :empty_route
  expect shop.add_job("rail", day(2), steps([("saw", 1h), ("dip", 1h)])) fails :unknown_stage("dip")
  expect shop.add_job("rail", day(2), steps([("saw", each(0s, -1h))])) fails :no_work_at("saw")
  expect shop.pool() == ["gate"]
}

test "a job with several faults is refused for its id, and then for its first bad step" {
  var shop = metal_shop()
  shop.add_job("A", day(1), steps([("saw", 1h)]))
  expect shop.add_job("A", day(2), []) fails :duplicate_job("A")
  expect shop.add_job("B", day(2), steps([("saw", 0s), ("dip", 1h)])) fails :no_work_at("saw")
  expect shop.add_job("B", day(2), steps([("dip", 1h), ("saw", 0s)])) fails :unknown_stage("dip")
  expect shop.add_job("B", day(2), steps([("dip", 0s)])) fails :unknown_stage("dip")
  expect shop.pool() == ["A"]
}

test "a shop takes as much work as a Duration can hold, and no more" {
  var shop = metal_shop()
  longest = (1 << 60) * 1us
  expect shop.add_job("huge", day(1), steps([("saw", longest); 20])) fails :too_much_work
  shop.add_job("large", day(1), steps([("saw", longest - 1us)]))
  shop.add_job("last", day(1), steps([("weld", 1us)]))
  expect shop.add_job("extra", day(1), steps([("weld", 1us)])) fails :too_much_work
}
