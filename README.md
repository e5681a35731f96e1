# workgate

A Stet package that keeps jobs in a pool until every stage on their route has room, and releases one
early only to feed a stage that's about to go idle.
