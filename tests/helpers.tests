import workgate { Shop, Step }

pub fn day(number: Int) -> Moment { Moment.epoch() + number * 24h }

pub fn steps(visits: [(Str, Duration)]) -> List<Step> {
  visits.map(((stage, work)) => Step { stage, work })
}

// A shop with the stages saw, weld and paint, each with a limit of 10 hours.
pub fn metal_shop() -> Shop {
  var shop = Shop.new()
  for name in ["saw", "weld", "paint"] { shop.add_stage(name, limit: 10h) }
  shop
}

// The loads of saw, weld and paint.
pub fn loads(shop: Shop) -> List<Duration> {
  ["saw", "weld", "paint"].map(name => shop.stage(name)?.load else panic("it's a metal shop"))
}

// Runs a review, and returns the ids of the jobs that it released, with a "!" after each early one.
pub fn review(edit shop: Shop) -> List<Text> {
  shop.review().map(release => release.job + if release.kind == :early { "!" } else { "" })
}
