// A shop's stages, with their limits and feed marks.

part of workgate

// Amounts of work are in microseconds, as they are in a Route.
type Amount = Int where 0 <= it <= max_work

type Stage { limit: Amount, feed_at: Amount?, load: Int = 0, queue: Int = 0 }

// The stages, by name.
type Stages = Map<Text, Stage>

// Adds a stage. An ordinary release may fill its load up to `limit`, and no further.
//
// The stage counts as idle while its queue is `feed_at` or less. Raise that to feed the stage
// before it runs dry, or pass none if no job should ever be released early for it.
pub fn Shop.add_stage(edit self, name: Str, limit: Duration, feed_at: Duration? = 0s)
    fails Refusal {
  claim if fails { identical(self, old self) }
  claim succeeds == (not (old @stages).has(name) and limit >= 0s and (feed_at else 0s) >= 0s)
  claim if succeeds {
    @stages.get(name) is some(stage) and stage.limit == limit.micros() and stage.has_mark(feed_at)
  }

  claim if fails reason {
    match reason {
      :duplicate_stage(named) => named == name and @stages.has(name)
      :negative_limit(named) => named == name and limit < 0s
      :negative_feed_mark(named) => named == name and (feed_at else 0s) < 0s
      else => false
    }
  }

  claim @keeps_other_stages(old self, name)
  claim identical(@jobs, old @jobs)

  if @stages.has(name) { fail :duplicate_stage(name) }
  if limit < 0s { fail :negative_limit(name) }
  if feed_at is some(mark) and mark < 0s { fail :negative_feed_mark(name) }

  // No job can have a new stage on its route, so the stage starts empty.
  prove every job in @jobs.values() { job.load_on(name) == 0 and job.queued_at(name) == 0 }
  @stages[name] = Stage { limit: limit.micros(), feed_at: feed_at?.micros() }
  proof ranking_stands(old self, @jobs, @stages)
}

// Changes a stage's limit. No job is called back, so this may leave the stage over its new limit.
pub fn Shop.set_limit(edit self, name: Str, limit: Duration) fails Refusal {
  claim succeeds == ((old @stages).has(name) and limit >= 0s)
  claim if succeeds {
    @stages.get(name) is some(stage)
      and stage.limit == limit.micros()
      and stage.feed_at == (old @stages)[name].feed_at
  }

  claim if fails { identical(self, old self) }
  claim if fails reason {
    match reason {
      :unknown_stage(named) => named == name and not @stages.has(name)
      :negative_limit(named) => named == name and limit < 0s
      else => false
    }
  }

  claim @keeps_other_stages(old self, name)
  claim identical(@jobs, old @jobs)

  edit stage = @stages.get(name) else fail :unknown_stage(name)
  if limit < 0s { fail :negative_limit(name) }
  before = replace(edit stage.limit, limit.micros())
  @priority.follow_limit(name, before, stage.limit, @jobs, @stages)
}

// Changes a stage's feed mark, which is as in `add_stage`. No job is released or called back.
//
// A mark of none and a limit of 0 close the stage, so that no job that visits it is released. Close
// it by its mark first, and open it by its limit first, or a review in between could feed it.
pub fn Shop.set_feed_at(edit self, name: Str, feed_at: Duration?) fails Refusal {
  claim succeeds == ((old @stages).has(name) and (feed_at else 0s) >= 0s)
  claim if succeeds {
    @stages.get(name) is some(stage)
      and stage.has_mark(feed_at)
      and stage == Stage { ..(old @stages)[name], feed_at: stage.feed_at }
  }

  claim if fails { identical(self, old self) }
  claim if fails reason {
    match reason {
      :unknown_stage(named) => named == name and not @stages.has(name)
      :negative_feed_mark(named) => named == name and @stages.has(name) and (feed_at else 0s) < 0s
      else => false
    }
  }

  claim @keeps_other_stages(old self, name)
  claim identical(@jobs, old @jobs)

  edit stage = @stages.get(name) else fail :unknown_stage(name)
  if feed_at is some(mark) and mark < 0s { fail :negative_feed_mark(name) }
  stage.feed_at = feed_at?.micros()
  proof ranking_stands(old self, @jobs, @stages)
}

// This is negative if the stage is over its limit.
fn Stage.room(self) -> Int {
  proved require @is_in_range()

  @limit - @load
}

fn Stage.is_full(self) -> Bool { @load >= @limit }

fn Stage.is_idle(self) -> Bool { @feed_at is some(mark) and @queue <= mark }

// Adds a job's shares to the stages' loads if sign is 1, and takes them off if it's -1.
fn shift_loads(edit stages: Stages, shares: Map<Text, Int>, sign: Int) {
  proved require sign == 1 or sign == -1
  proved require every name, share in shares { stages.has(name) and 0 < share <= max_work }
  proved require every _, stage in stages { stage.is_in_range() }
  claim same_settings(stages, old stages)
  claim every name, stage in stages {
    (old stages).get(name) is some(before)
      and stage.load == before.load + sign * (shares.get(name) else 0)
      and stage.queue == before.queue
  }

  for name, share in shares {
    invariant every other, stage in stages {
      (old stages).get(other) is some(before)
        and stage.load
          == before.load + if _rest.has(other) { 0 } else { sign * (shares.get(other) else 0) }
    }

    stages[name].load += sign * share
  }
}
