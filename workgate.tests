test "a job is refused once the arrival numbers have run out" {
  var shop = Shop.new()
  shop.add_stage("saw", limit: 1h)
  shop.arrivals = Int.max_value() - 1
  steps: List<Step> = [Step { stage: "saw", work: 1h }]
  shop.add_job("last", Moment.epoch(), steps)
  expect shop.add_job("late", Moment.epoch(), steps) fails :too_many_jobs
  expect shop.pool() == ["last"] and shop.booked == 1h.micros()
}

test "stale entries don't pile up behind a priority job that stays" {
  var shop = Shop.new()
  shop.add_stage("saw", limit: 1h)
  shop.set_cutoff(Moment.epoch())
  steps: List<Step> = [Step { stage: "saw", work: 1h }]
  for id in ["first", "second"] { shop.add_job(id, Moment.epoch(), steps) }
  for number in 0..100 {
    shop.set_due("second", Moment.epoch() + (number % 3) * 1h)
    shop.add_job("passing", Moment.epoch(), steps)
    shop.cancel("passing")
    expect shop.priority_job() == "first" and shop.priority.ranking.size_with_aside <= 4
  }

  for _ in 0..100 {
    shop.pause("second")
    shop.resume("second")
    expect shop.priority_job() == "first" and shop.priority.ranking.size_with_aside <= 4
  }
}
