// Closing a stage and opening it again. Two of these tests read their calls from the README, to
// check the order that it shows.
import random
import workgate { Bottleneck, Shop }
import ./helpers { day, gives_way, metal_shop, random_route, review, send_out, steps }

const readme: Str = embed "../README.md"

// The README's calls on weld. The first two close it, and the other two open it.
fn calls_on_weld() -> List<Text> {
  calls =
    readme.lines().filter(line => line.starts_with("    shop.set_")).map(line => copy line.trim())
  expect calls.size == 4
  calls
}

// Makes one of those calls, though weld's own limit here is 10h.
fn make(edit shop: Shop, call: Str) {
  match call {
    `shop.set_feed_at("weld", none)` => shop.set_feed_at("weld", none)
    `shop.set_limit("weld", 0s)` => shop.set_limit("weld", 0s)
    `shop.set_limit("weld", 4h)` => shop.set_limit("weld", 10h)
    `shop.set_feed_at("weld", 0s)` => shop.set_feed_at("weld", 0s)
    else => panic("the README shows a call that this test doesn't know")
  }
}

fn close(edit shop: Shop, name: Str) {
  shop.set_feed_at(name, none)
  shop.set_limit(name, 0s)
}

test "a mark of none and a limit of 0 close a stage, until it's given a limit again" {
  var shop = metal_shop()
  close(edit shop, "weld")
  shop.add_job("A", day(1), steps([("weld", 1h)]))
  shop.add_job("B", day(2), steps([("saw", 1h), ("weld", 1h)]))
  expect review(edit shop).is_empty()
  shop.set_limit("weld", 10h)
  expect review(edit shop) == ["A", "B"]
}

// This uses the order that the README warns against, to show the reason for the warning.
test "a stage that's closed by its limit first can still be fed, until its mark is none too" {
  var shop = metal_shop()
  shop.set_limit("weld", 0s)
  shop.add_job("fed", day(0), steps([("weld", 8h)]))
  expect review(edit shop) == ["fed!"]
  shop.finish_step("fed", "weld")
  shop.set_feed_at("weld", none)
  shop.add_job("A", day(1), steps([("weld", 1h)]))
  shop.add_job("B", day(2), steps([("saw", 1h), ("weld", 1h)]))
  expect review(edit shop).is_empty()
}

test "a job that gives way at weld isn't released by a review after any of the README's calls" {
  var shop = metal_shop()
  send_out(edit shop, "A", [("saw", 10h)])
  shop.set_cutoff(day(1))
  shop.add_job("P", day(1), steps([("saw", 1h), ("weld", 10h)]))
  shop.add_job("B", day(2), steps([("weld", 8h)]))
  expect shop.job("B") == gives_way("P", "weld")
  for call in calls_on_weld() {
    make(edit shop, call)
    expect review(edit shop) == []
  }
}

// Closing begins from a shop that has been reviewed, as it is if a review follows each change.
test "no job that visits weld is released from the README's first call until its limit is back" {
  var rng = random.new(each(0..300)), shop = metal_shop(), visits_weld = Set<Text>()
  if rng.below(4) > 0 { shop.set_cutoff(day(rng.below(6))) }
  for number in 0..12 {
    route = random_route(edit rng, most_hours: 14)
    shop.add_job("{number}", day(rng.below(6)), route)
    if route.any(step => step.stage == "weld") { visits_weld.add("{number}") }
    if rng.below(3) == 0 { _ = shop.review() }
  }

  calls = calls_on_weld()
  for _ in 0..20 {
    id = "{rng.below(12)}"
    if shop.job(id) is some(:at(stage)) { shop.finish_step(id, stage) }
    _ = shop.review()
    var closing = copy shop
    for at, call in calls {
      make(edit closing, call)
      is_open = at >= 2 and closing.stage("weld")?.limit == 10h
      for release in closing.review() { expect is_open or not visits_weld.has(release.job) }
    }
  }
}

test "a job whose id is reused while a stage is closed gets priority by its own size and rank" {
  var shop = metal_shop()
  shop.set_cutoff(day(2))
  close(edit shop, "weld")
  shop.add_job("P", day(1), steps([("weld", 8h)]))
  shop.add_job("Q", day(2), steps([("weld", 4h)]))
  expect shop.priority_job() is none
  shop.cancel("P")
  shop.add_job("P", day(2), steps([("weld", 2h)]))
  shop.set_limit("weld", 2h)
  expect shop.priority_job() == "P" and shop.stage("weld")?.reserved == 2h
  shop.set_limit("weld", 10h)
  expect shop.priority_job() == "Q" and shop.stage("weld")?.reserved == 4h
}

test "a job that's paused or put off while a stage is closed doesn't get priority when it opens" {
  var shop = metal_shop()
  shop.set_cutoff(day(3))
  close(edit shop, "weld")
  for index, id in ["P", "Q", "R"] { shop.add_job(id, day(index + 1), steps([("weld", 4h)])) }
  shop.pause("P")
  shop.set_due("Q", day(4))
  shop.set_limit("weld", 10h)
  expect shop.priority_job() == "R"
  shop.resume("P")
  expect shop.priority_job() == "P"
}

test "a job that's at a closed stage keeps its room at later ones, and can still finish" {
  var shop = metal_shop()
  shop.set_cutoff(day(-1))
  send_out(edit shop, "A", [("weld", 1h), ("paint", 20h)])
  close(edit shop, "weld")
  shop.add_job("P", day(-1), steps([("saw", 1h), ("paint", 1h)]))
  expect review(edit shop).is_empty()
  expect shop.job("P") == :blocked(Bottleneck { stage: "paint", needed: 30m, shortfall: 30m })
  expect shop.finish_step("A", "weld") == "paint"
  expect review(edit shop).is_empty()
  shop.finish_step("A", "paint")
  expect review(edit shop) == ["P"]
}
