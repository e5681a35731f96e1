test "a job is refused once the arrival numbers have run out" {
  var shop = Shop.new()
  shop.add_stage("saw", limit: 1h)
  shop.arrivals = Int.max_value() - 1
  steps: List<Step> = [Step { stage: "saw", work: 1h }]
  shop.add_job("last", Moment.epoch(), steps)
  expect shop.add_job("late", Moment.epoch(), steps) fails :too_many_jobs
  expect shop.pool() == ["last"] and shop.booked == 1h.micros()
}
