fn route_of(steps: [(Str, Duration)]) -> Route {
  require steps.size > 0 and steps.all(((_, work)) => 0s < work <= 24h)

  Route.new(steps.map(((stage, work)) => Step { stage, work }))
}

fn Route.counts_for(self, stage: Str) -> Duration { @shares[stage] * 1us }

test "the nth step counts for 1/n of its work" {
  route = route_of([("saw", 6h), ("weld", 6h), ("paint", 6h)])
  expect route.counts_for("saw") == 6h
  expect route.counts_for("weld") == 3h
  expect route.counts_for("paint") == 2h
}

test "two visits to one stage add up" {
  expect route_of([("saw", 1h), ("weld", 6h), ("saw", 6h)]).counts_for("saw") == 3h
}

test "the discount rounds up" {
  route = route_of([("saw", 1us), ("weld", 1us), ("paint", 4us)])
  expect route.counts_for("weld") == 1us
  expect route.counts_for("paint") == 2us
}
