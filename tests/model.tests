// Compares the package with a slow model, which keeps no totals and calls none of its code.
import random
import workgate { Bottleneck, JobStatus, Release, ReleaseKind, Shop, StageStatus, Step }
import ./helpers { day }

type Order {
  id: Text,
  due: Int,
  steps: List<Step>,
  is_released: Bool = false,
  done: Int = 0,
  worked: Duration = 0s,
}

// The orders are kept in the order that they arrived.
type Model {
  limits: Map<Text, Duration> = Map(),
  marks: Map<Text, Duration> = Map(),
  orders: List<Order> = [],
}

fn Order.counts_for(self, stage: Str) -> Duration {
  var total = 0s
  for index, step in @steps {
    if index < @done or step.stage != stage { continue }
    var share = 0s
    while share * (index + 1) < step.work { share += 1us }
    total += share
  }

  total
}

fn Model.stage(self, name: Str) -> StageStatus {
  var load = 0s, queue = 0s
  for order in @orders {
    if not order.is_released { continue }
    load += order.counts_for(name)
    current = order.steps[order.done]
    if current.stage == name { queue += current.work - order.worked }
  }

  StageStatus { limit: @limits[name], load, queue }
}

fn Model.status(self, order: Order) -> JobStatus {
  if order.is_released { return :at(order.steps[order.done].stage) }
  var status = JobStatus.fits, worst = 0s
  for step in order.steps {
    needed = order.counts_for(step.stage)
    shortfall = @stage(step.stage).load + needed - @limits[step.stage]
    if shortfall > worst {
      worst = shortfall
      status = :blocked(Bottleneck { stage: step.stage, needed, shortfall })
    }
  }

  status
}

fn Model.pool(self) -> List<Order> {
  @orders.filter(order => not order.is_released).sorted_by(order => order.due)
}

// Looks at the whole pool afresh for each release.
fn Model.next_release(self) -> Release? {
  for kind in [ReleaseKind.ordinary, :early] {
    for order in @pool() {
      first_stage = order.steps[0].stage
      may_go = match kind {
        :ordinary => @status(order) == :fits
        :early => @marks.get(first_stage) is some(mark) and @stage(first_stage).queue <= mark
      }

      if may_go { return Release { job: order.id, first_stage, kind } }
    }
  }

  none
}

fn Model.review(edit self) -> List<Release> {
  var releases = List<Release>()
  while @next_release() is some(release) {
    for edit order in @orders {
      if order.id == release.job { order.is_released = true }
    }

    releases.push(release)
  }

  releases
}

// Amounts are a few microseconds, so that ties, exact fits and rounding are all common.
type Small = Int where 0 <= it <= 12
type Station = saw | weld | paint
type Visit { station: Station, extra_work: Small }
type Change = finish_step | work_left(Small) | set_due(Small) | cancel

// A change's number picks one of the jobs that are in the shop.
type Event =
  | add(Small, Visit, List<Visit>)
  | review
  | set_limit(Station, Small)
  | change(u8, Change)

fn change_both(edit shop: Shop, edit model: Model, index: Int, change: Change) {
  edit order = model.orders[index]
  current = order.steps[order.done]
  var has_left = false
  match change {
    :finish_step if not order.is_released => {
      expect shop.finish_step(order.id, current.stage) fails :not_released(_)
    }
    :work_left(micros) if not order.is_released => {
      expect shop.report_work_left(order.id, current.stage, micros * 1us) fails :not_released(_)
    }
    :finish_step => {
      order.done += 1
      order.worked = 0s
      has_left = order.done == order.steps.size
      expect shop.finish_step(order.id, current.stage) == order.steps.get(order.done)?.stage
    }
    :work_left(micros) if micros * 1us > current.work => {
      expect shop.report_work_left(
        order.id,
        current.stage,
        micros * 1us,
      ) fails :work_left_out_of_range(_)
    }
    :work_left(micros) => {
      order.worked = current.work - micros * 1us
      shop.report_work_left(order.id, current.stage, micros * 1us)
    }
    :set_due(due) => {
      order.due = due
      shop.set_due(order.id, day(due))
    }
    :cancel => {
      has_left = true
      shop.cancel(order.id)
    }
  }

  if has_left { expect shop.job(model.orders.remove(index).id) is none }
}

fn compare(events: [Event]) {
  var shop = Shop.new(), model = Model {}
  model.marks["saw"] = 0us
  model.marks["weld"] = 4us
  for station in Station.all {
    model.limits[station.name] = 15us
    shop.add_stage(station.name, 15us, model.marks.get(station.name))
  }

  for number, event in events {
    match event {
      :add(due, first, rest) => {
        steps = ([first] + rest).map(visit => Step {
          stage: visit.station.name,
          work: (1 + visit.extra_work) * 1us,
        })

        shop.add_job("{number}", day(due), steps)
        model.orders.push(Order { id: "{number}", due, steps })
      }
      :review => expect shop.review() == model.review()
      :set_limit(station, micros) => {
        shop.set_limit(station.name, micros * 2us)
        model.limits[station.name] = micros * 2us
      }
      :change(pick, change) => if not model.orders.is_empty() {
        change_both(edit shop, edit model, Int(pick) % model.orders.size, change)
      }
    }

    expect shop.pool() == model.pool().map(order => order.id)
    for station in Station.all { expect shop.stage(station.name) == model.stage(station.name) }
    for order in model.orders { expect shop.job(order.id) == model.status(order) }
  }
}

test "a shop agrees with the model after every event" (events: List<Event>) { compare(events) }

fn random_visit(edit rng: random.Rng) -> Visit {
  Visit { station: Station.all[rng.below(3)], extra_work: rng.below(13) }
}

// Generated lists are short, and seldom take a job to the end of its route.
test "they agree over a long, busy run" {
  var rng = random.new(each(1, 2, 3)), events = List<Event>()
  for _ in 0..1500 {
    pick = u8(rng.below(256))
    amount: Small = rng.below(13)
    events.push(match rng.below(30) {
      0..=2 => :add(
        amount,
        random_visit(edit rng),
        List.filled_by(rng.below(4), _ => random_visit(edit rng)),
      )
      3..=7 => :review
      8 => :set_limit(Station.all[rng.below(3)], amount)
      9 => :change(pick, :cancel)
      10 => :change(pick, :set_due(amount))
      11..=14 => :change(pick, :work_left(amount))
      else => :change(pick, :finish_step)
    })
  }

  compare(events)
}
