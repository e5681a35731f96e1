// A less urgent job isn't released if it would take room that the priority job has reserved.
import workgate { Bottleneck, Shop }
import ./helpers { day, gives_way, metal_shop, review, send_out, steps, unfed_shop }

fn busy_saw() -> Shop {
  var shop = unfed_shop([("saw", 10h)])
  send_out(edit shop, "A", [("saw", 6h)])
  shop.add_job("P", day(1), steps([("saw", 7h)]))
  shop.add_job("B", day(2), steps([("saw", 3h)]))
  shop.set_cutoff(day(1))
  shop
}

test "a small job waits until the priority job has had its room" {
  var shop = busy_saw()
  expect review(edit shop).is_empty() and shop.priority_job() == "P"
  expect shop.job("P") == :blocked(Bottleneck { stage: "saw", needed: 7h, shortfall: 3h })
  expect shop.job("B") == gives_way("P", "saw")
  expect shop.stage("saw")?.load == 6h and shop.stage("saw")?.reserved == 7h
  shop.finish_step("A", "saw")
  expect review(edit shop) == ["P", "B"]
  expect shop.priority_job() is none and shop.stage("saw")?.reserved == 0h
}

test "no job gives way if the cutoff is a microsecond before the first due date, or is cleared" {
  var shop = busy_saw()
  shop.set_cutoff(each(some(day(1) - 1us), none))
  expect review(edit shop) == ["B"]
}

test "a job gives way only at a stage that both visit, and only over the limit" {
  var shop = unfed_shop([("saw", 10h), ("weld", 4h), ("paint", 10h)])
  send_out(edit shop, "A", [("weld", 3h)])
  shop.set_cutoff(day(1))
  shop.add_job("P", day(1), steps([("saw", 4h), ("weld", 4h)]))
  shop.add_job("B", day(2), steps([("saw", 6h)]))
  shop.add_job("C", day(3), steps([("saw", 1m)]))
  shop.add_job("D", day(4), steps([("paint", 10h)]))
  shop.add_job("E", day(5), steps([("weld", 1h), ("saw", 2m)]))
  shop.add_job("F", day(6), steps([("weld", 2h)]))
  expect review(edit shop) == ["B", "D"]
  expect shop.job("C") == gives_way("P", "saw") and shop.job("E") == gives_way("P", "weld")
  expect shop.job("F") == :blocked(Bottleneck { stage: "weld", needed: 2h, shortfall: 1h })
}

test "only one job reserves room, and the next takes over in the same review" {
  var shop = unfed_shop([("saw", 10h), ("weld", 10h)])
  send_out(edit shop, "sawn", [("saw", 5h)])
  send_out(edit shop, "welded", [("weld", 5h)])
  shop.set_cutoff(day(2))
  shop.add_job("P", day(1), steps([("saw", 6h)]))
  shop.add_job("Q", day(2), steps([("weld", 6h)]))
  shop.add_job("C", day(3), steps([("weld", 2h)]))
  expect review(edit shop) == ["C"]
  shop.add_job("D", day(4), steps([("weld", 2h)]))
  expect shop.job("D") == :fits
  shop.finish_step("sawn", "saw")
  expect review(edit shop) == ["P"]
  expect shop.priority_job() == "Q" and shop.job("D") == gives_way("Q", "weld")
}

test "a job that gives way doesn't go early, and the next one does" {
  (cutoff, released) = each((some(day(1)), "C!"), (none, "B!"))
  var shop = unfed_shop([("saw", 2h), ("drill", 10h), ("weld", 4h)])
  shop.set_feed_at("saw", 0s)
  send_out(edit shop, "A", [("weld", 3h)])
  shop.set_cutoff(cutoff)
  shop.add_job("P", day(1), steps([("drill", 1h), ("weld", 4h)]))
  shop.add_job("B", day(2), steps([("saw", 3h), ("weld", 1h)]))
  shop.add_job("C", day(3), steps([("saw", 3h)]))
  expect review(edit shop) == [released]
}

test "once the priority job has gone early, a job that gave way to it can too" {
  var shop = unfed_shop([("saw", 10h), ("drill", 10h), ("weld", 4h)])
  for name in ["saw", "drill"] { shop.set_feed_at(name, 0s) }
  send_out(edit shop, "A", [("weld", 3h)])
  shop.add_job("P", day(1), steps([("saw", 1h), ("weld", 4h)]))
  shop.add_job("B", day(2), steps([("drill", 1h), ("saw", 20h)]))
  var without_cutoff = copy shop
  expect review(edit without_cutoff) == ["B", "P!"]
  shop.set_cutoff(day(1))
  expect shop.job("B") == gives_way("P", "saw")
  expect review(edit shop) == ["P!", "B!"]
}

test "a job that's more urgent than the priority job never gives way" {
  var shop = unfed_shop([("saw", 4h), ("weld", 4h)])
  shop.set_feed_at("saw", 0s)
  send_out(edit shop, "A", [("weld", 3h)])
  shop.set_cutoff(day(2))
  shop.add_job("P", day(1), steps([("saw", 5h), ("weld", 2h)]))
  shop.add_job("Q", day(2), steps([("weld", 2h)]))
  expect shop.priority_job() == "Q"
  expect review(edit shop) == ["P!"]
  expect shop.priority_job() == "Q"
  expect shop.job("Q") == :blocked(Bottleneck { stage: "weld", needed: 2h, shortfall: 2h })
}

test "a job that isn't overdue gives way even if that leaves a stage idle" {
  var shop = busy_saw()
  shop.add_stage("drill", limit: 1h)
  shop.cancel("B")
  shop.add_job("C", day(3), steps([("drill", each(1h, 2h)), ("saw", 1us)]))
  expect review(edit shop).is_empty() and shop.stage("drill")?.queue == 0h
}

test "reserved room doesn't make a stage full" {
  var shop = unfed_shop([("saw", 4h), ("weld", 4h)])
  shop.set_feed_at("saw", 0s)
  send_out(edit shop, "A", [("weld", 3h)])
  shop.set_cutoff(day(1))
  shop.add_job("P", day(1), steps([("saw", 1h), ("weld", 8h)]))
  expect shop.stage("weld")?.reserved == 4h
  expect review(edit shop) == ["P!"]
}

test "a stream of small jobs overtakes a large one only until the cutoff reaches it" {
  var shop = unfed_shop([("saw", 10h)])
  send_out(edit shop, "0", [("saw", 3h)])
  shop.add_job("large", day(50), steps([("saw", 8h)]))
  for today in 1..=50 {
    shop.set_cutoff(day(today))
    shop.add_job("{today}", day(365), steps([("saw", 3h)]))
    expect review(edit shop).size == if today < 50 { 1 } else { 0 }
    shop.finish_step("{today - 1}", "saw")
  }

  expect review(edit shop) == ["large"]
}

test "a released job that's given the earliest due date doesn't take the priority job's place" {
  var shop = metal_shop()
  shop.set_cutoff(day(1))
  shop.add_job("A", day(2), steps([("saw", 6h)]))
  expect review(edit shop) == ["A"]
  shop.add_job("P", day(1), steps([("saw", 7h)]))
  shop.add_job("B", day(3), steps([("saw", 3h)]))
  shop.set_due("A", day(0))
  expect shop.job("A") == :at("saw") and shop.pool() == ["P", "B"]
  expect shop.job("B") == gives_way("P", "saw")
  shop.cancel("P")
  expect shop.priority_job() is none and shop.job("B") == :fits
}
