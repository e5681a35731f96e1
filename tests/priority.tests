// The cutoff, which job it makes the priority job, and the room that this reserves.
import workgate { Bottleneck, StageStatus }
import ./helpers { day, loads, metal_shop, review, send_out, steps, unfed_shop }

test "a cutoff can be set, moved either way and cleared, and moves no job" {
  var shop = metal_shop()
  send_out(edit shop, "A", [("saw", 6h)])
  shop.add_job("P", day(1), steps([("saw", 1h)]))
  expect shop.cutoff() is none and shop.priority_job() is none
  far = 6_000_000
  moves: List<(Moment?, Text?)> = [
    (day(1), "P"),
    (day(1) - 1us, none),
    (day(far), "P"),
    (none, none),
    (day(-far), none),
    (day(2), "P"),
  ]

  for (cutoff, priority) in moves {
    shop.set_cutoff(cutoff)
    expect shop.cutoff() == cutoff and shop.priority_job() == priority
    expect shop.pool() == ["P"] and shop.job("A") == :at("saw") and loads(shop) == [6h, 0h, 0h]
  }
}

test "the priority job follows each change to the limits and the pool" {
  var shop = unfed_shop([("saw", 10h), ("weld", 10h)])
  send_out(edit shop, "A", [("saw", 5h)])
  shop.set_cutoff(day(3))
  shop.add_job("P", day(1), steps([("saw", 11h)]))
  shop.add_job("Q", day(2), steps([("saw", 6h), ("weld", 2h)]))
  shop.add_job("R", day(3), steps([("saw", 7h)]))
  shop.add_job("B", day(4), steps([("saw", 1h)]))
  expect shop.priority_job() == "Q"
  shop.set_limit("weld", 0s)
  expect shop.priority_job() == "R"
  shop.cancel("R")
  expect shop.priority_job() is none
  expect review(edit shop) == ["B"]
  shop.set_limit("saw", 11h)
  expect shop.priority_job() == "P"
  shop.set_due("P", day(3) + 1us)
  expect shop.priority_job() is none
}

test "of jobs that are due together, the one that was added first has priority" {
  var shop = metal_shop()
  shop.add_job("first", day(2), steps([("saw", 1h)]))
  shop.add_job("second", day(1), steps([("saw", 1h)]))
  shop.set_cutoff(day(1))
  expect shop.priority_job() == "second"
  shop.set_due("first", day(1))
  expect shop.priority_job() == "first"
}

test "a job is too large for priority by all its visits to a stage, after the discount" {
  var shop = metal_shop()
  shop.set_cutoff(day(2))
  shop.add_job("over", day(1), steps([("saw", 6h), ("saw", 8h + 1us)]))
  shop.add_job("exact", day(2), steps([("saw", 6h), ("saw", 8h)]))
  expect shop.priority_job() == "exact"
}

test "the priority job reserves room for all its visits, and that isn't load" {
  var shop = metal_shop()
  send_out(edit shop, "A", [("saw", 6h)])
  shop.add_job("P", day(1), steps([("saw", 4h), ("weld", 2h), ("saw", 9h)]))
  shop.add_job("Q", day(2), steps([("saw", 5h), ("paint", 2h)]))
  shop.set_cutoff(day(2))
  expect shop.stage("saw")
    == StageStatus { limit: 10h, feed_at: 0s, load: 6h, queue: 6h, reserved: 7h }
  expect shop.stage("weld")?.reserved == 1h and shop.stage("paint")?.reserved == 0h
  expect loads(shop) == [6h, 0h, 0h]
  expect shop.job("Q") == :blocked(Bottleneck { stage: "saw", needed: 5h, shortfall: 1h })
  shop.set_cutoff(none)
  expect shop.stage("saw")?.reserved == 0h
}

test "a job that's larger than two limits has priority once both have risen, in either order" {
  var shop = unfed_shop([("saw", 0s), ("weld", 0s)])
  shop.set_cutoff(day(1))
  shop.add_job("P", day(1), steps([("saw", 4h), ("weld", 8h)]))
  for name in each(["saw", "weld"], ["weld", "saw"]) {
    shop.set_limit(name, 4h - 1us)
    expect shop.priority_job() is none
    shop.set_limit(name, 4h)
  }

  expect shop.priority_job() == "P"
}
