// Closing a stage and opening it again, by the calls that the README shows, in the README's order.
import workgate { Reservation, Shop }
import ./helpers { day, metal_shop, review, send_out, steps }

const readme: Str = embed "../README.md"

// The README's calls on weld. The first two close it, and the other two open it.
fn calls_on_weld() -> List<Text> {
  calls =
    readme.lines().filter(line => line.starts_with("    shop.set_")).map(line => copy line.trim())
  expect calls.size == 4
  calls
}

// Makes one of those calls, though weld's own limit here is 10h.
fn make(edit shop: Shop, call: Str) {
  match call {
    `shop.set_feed_at("weld", none)` => shop.set_feed_at("weld", none)
    `shop.set_limit("weld", 0s)` => shop.set_limit("weld", 0s)
    `shop.set_limit("weld", 4h)` => shop.set_limit("weld", 10h)
    `shop.set_feed_at("weld", 0s)` => shop.set_feed_at("weld", 0s)
    else => panic("the README shows a call that this test doesn't know")
  }
}

test "a job that gives way at weld isn't released by a review after any of the calls" {
  var shop = metal_shop()
  send_out(edit shop, "A", [("saw", 10h)])
  shop.set_cutoff(day(1))
  shop.add_job("P", day(1), steps([("saw", 1h), ("weld", 10h)]))
  shop.add_job("B", day(2), steps([("weld", 8h)]))
  expect shop.job("B") == :gives_way(Reservation { job: "P", stage: "weld" })
  for call in calls_on_weld() {
    make(edit shop, call)
    expect review(edit shop) == []
  }
}
