import workgate { Shop, Step }

pub fn day(number: Int) -> Moment { Moment.epoch() + number * 24h }

pub fn steps(visits: [(Str, Duration)]) -> List<Step> {
  visits.map(((stage, work)) => Step { stage, work })
}

// A shop with the stages saw, weld and paint, each with a limit of 10 hours.
pub fn metal_shop() -> Shop {
  var shop = Shop.new()
  for name in ["saw", "weld", "paint"] { shop.add_stage(name, limit: 10h) }
  shop
}
