test "a job is refused once the arrival numbers have run out" {
  var shop = Shop.new()
  shop.add_stage("saw", limit: 1h)
  shop.arrivals = Int.max_value() - 1
  steps: List<Step> = [Step { stage: "saw", work: 1h }]
  shop.add_job("last", Moment.epoch(), steps)
  expect shop.add_job("late", Moment.epoch(), steps) fails :too_much_work
  expect shop.pool() == ["last"] and shop.booked == 1h.micros()
}

test "an empty shop that has no numbers left doesn't blame the job's work" {
  var shop = Shop.new(), message = ""
  shop.add_stage("saw", limit: 1h)
  shop.arrivals = Int.max_value()
  shop.add_job("late", Moment.epoch(), [Step { stage: "saw", work: 1us }]) catch e {
    message = "{e}"
  }

  expect message == "the shop has taken as many jobs as it can number"
}
