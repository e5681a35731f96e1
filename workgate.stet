// Keeps jobs in a pool until every stage on their route has room, and releases one early only to
// feed a stage that's about to go idle.

pub module

import ./route

// One visit to a stage, as in `Step { stage: "weld", work: 90m }`.
pub type Step = route.Step
