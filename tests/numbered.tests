// What a step's number in a report protects against, and what it doesn't.
import workgate { Shop }
import ./helpers { day, loads, metal_shop, review, send_out, steps }

// Job A has two coats of paint, and its first has just been reported as finished.
fn on_second_coat() -> Shop {
  var shop = metal_shop()
  shop.add_job("A", day(1), steps([("paint", 4h), ("paint", 12h)]))
  expect review(edit shop) == ["A"]
  expect shop.finish_step("A", "paint", step: 1) == "paint"
  shop
}

test "a report with another step's number is refused, and changes nothing" {
  var shop = on_second_coat()
  step = each(1, 0, 3, -1, Int.min_value(), Int.max_value())
  expect shop.finish_step("A", "paint", step) fails :job_is_on_step(2)
  expect shop.report_work_left("A", "paint", 1h, step) fails :job_is_on_step(2)
  expect loads(shop) == [0h, 0h, 6h] and shop.stage("paint")?.queue == 12h
  expect shop.finish_step("A", "paint", step: 2) is none
  expect shop.job("A") is none
}

test "the step's number is checked before the work left" {
  var shop = on_second_coat()
  left = each(-1us, 13h)
  expect shop.report_work_left("A", "paint", left, step: 1) fails :job_is_on_step(2)
  expect shop.report_work_left("A", "paint", left, step: 2) fails :work_left_out_of_range(_)
  shop.report_work_left("A", "paint", 1h, step: 2)
  expect shop.stage("paint")?.queue == 1h
}

test "the job and the stage are checked before the step's number" {
  var shop = on_second_coat()
  shop.add_job("B", day(2), steps([("paint", 1h)]))
  step = each(0..=3)
  expect shop.finish_step("C", "paint", step) fails :unknown_job("C")
  expect shop.finish_step("B", "paint", step) fails :not_released("B")
  expect shop.finish_step("A", "saw", step) fails :job_is_at("paint")
  expect shop.report_work_left("C", "paint", 1h, step) fails :unknown_job("C")
  expect shop.report_work_left("B", "paint", 1h, step) fails :not_released("B")
  expect shop.report_work_left("A", "saw", 1h, step) fails :job_is_at("paint")
}

test "a report of the work left needs no number on a later step" {
  var shop = on_second_coat()
  shop.report_work_left("A", "paint", 1h)
  expect shop.stage("paint")?.queue == 1h
}

test "a number can't protect a new job that reuses an old one's id" {
  var shop = metal_shop()
  for _ in 0..2 {
    shop.add_job("A", day(1), steps([("paint", 4h)]))
    expect review(edit shop) == ["A"]
    expect shop.finish_step("A", "paint", step: 1) is none
  }
}

test "a finish that arrives too soon is refused, and its room stays taken until it's sent again" {
  var shop = metal_shop()
  send_out(edit shop, "A", [("saw", 1h), ("weld", 20h)])
  expect shop.finish_step("A", "weld", step: 2) fails :job_is_at("saw")
  shop.finish_step("A", "saw", step: 1)
  expect loads(shop) == [0h, 10h, 0h]
  shop.finish_step("A", "weld", step: 2)
  expect loads(shop) == [0h, 0h, 0h]
}

test "a late report of the work left replaces a newer one about the same step" {
  var shop = metal_shop()
  send_out(edit shop, "A", [("saw", 8h)])
  for left in [10m, 6h] { shop.report_work_left("A", "saw", left, step: 1) }
  expect shop.stage("saw")?.queue == 6h
}

test "a repeated report with no number finishes a second visit to the stage, and frees its room" {
  var shop = metal_shop()
  shop.add_job("gate", day(1), steps([("paint", 4h), ("paint", 12h)]))
  shop.add_job("rail", day(2), steps([("paint", 10h)]))
  expect review(edit shop) == ["gate"]
  for _ in 0..2 { shop.finish_step("gate", "paint") }
  expect shop.job("gate") is none
  expect review(edit shop) == ["rail"]
}
