// Compares the package with a slow model, which keeps no totals and calls none of its code.
import random
import workgate {
  Bottleneck, JobStatus, Refusal, Release, ReleaseKind, Reservation, Shop, StageStatus, Step,
}
import ./helpers { day }

type Order {
  id: Text,
  due: Int,
  steps: List<Step>,
  is_released: Bool = false,
  is_paused: Bool = false,
  done: Int = 0,
  worked: Duration = 0s,
}

// The orders are kept in the order that they arrived.
type Model {
  limits: Map<Text, Duration> = Map(),
  marks: Map<Text, Duration> = Map(),
  orders: List<Order> = [],
  cutoff: Int? = none,
}

fn Order.counts_for(self, stage: Str) -> Duration {
  var total = 0s
  for index, step in @steps {
    if index < @done or step.stage != stage { continue }
    micros = step.work.micros()
    total += (micros / (index + 1)) * 1us
    if micros % (index + 1) != 0 { total += 1us }
  }

  total
}

fn Model.stage(self, name: Str) -> StageStatus {
  var load = 0s, queue = 0s
  for order in @orders {
    if not order.is_released { continue }
    load += order.counts_for(name)
    current = order.steps[order.done]
    if current.stage == name { queue += current.work - order.worked }
  }

  reserved = @priority().map(order => order.counts_for(name)) else 0s
  StageStatus { limit: @limits[name], feed_at: @marks.get(name), load, queue, reserved }
}

fn Model.stages(self) -> Map<Text, StageStatus> {
  Map.of(@limits.keys(), name => (name, @stage(name)))
}

fn Order.status(self, stages: Map<Text, StageStatus>) -> JobStatus {
  if @is_released { return :at(@steps[@done].stage) }
  if @is_paused { return :paused }
  var status = JobStatus.fits, worst = 0s
  for step in @steps {
    needed = @counts_for(step.stage)
    shortfall = stages[step.stage].load + needed - stages[step.stage].limit
    if shortfall > worst {
      worst = shortfall
      status = :blocked(Bottleneck { stage: step.stage, needed, shortfall })
    }
  }

  status
}

fn Order.is_held_back(self, stages: Map<Text, StageStatus>) -> Bool {
  for index, step in @steps {
    if index > 0 and stages[step.stage].load >= stages[step.stage].limit { return true }
  }

  false
}

fn Model.pool(self) -> List<Order> {
  @orders.filter(order => not order.is_released).sorted_by(order => order.due)
}

fn Model.priority(self) -> Order? {
  cutoff = try @cutoff
  for order in @pool() {
    is_too_large = order.steps.any(step => order.counts_for(step.stage) > @limits[step.stage])
    if order.due <= cutoff and not is_too_large and not order.is_paused { return order }
  }

  none
}

// Each waiting order that gives way, and where it first does.
fn Model.giving_way(self) -> Map<Text, Reservation> {
  var found = Map<Text, Reservation>(), is_less_urgent = false
  priority = @priority() else return found
  stages = @stages()
  for order in @pool() {
    first = stages[order.steps[0].stage]
    is_overdue = @cutoff is some(cutoff) and order.due <= cutoff
    is_first_idle = first.feed_at is some(mark) and first.queue <= mark
    for step in order.steps {
      if not is_less_urgent or (is_overdue and is_first_idle) or found.has(order.id) { break }
      if not priority.steps.any(visit => visit.stage == step.stage) { continue }
      stage = stages[step.stage]
      total = stage.load.micros() + stage.reserved.micros() + order.counts_for(step.stage).micros()
      if total > stage.limit.micros() {
        found[order.id] = Reservation { job: priority.id, stage: step.stage }
      }
    }

    if order.id == priority.id { is_less_urgent = true }
  }

  found
}

// Looks at the whole pool afresh for each release.
fn Model.next_release(self) -> Release? {
  stages = @stages()
  giving_way = @giving_way()
  for kind in [ReleaseKind.ordinary, :early] {
    for order in @pool() {
      if order.is_paused or giving_way.has(order.id) { continue }
      first_stage = order.steps[0].stage
      may_go = match kind {
        :ordinary => order.status(stages) == :fits
        :early => @marks.get(first_stage) is some(mark)
          and stages[first_stage].queue <= mark
          and not order.is_held_back(stages)
      }

      if may_go { return Release { job: order.id, first_stage, kind } }
    }
  }

  none
}

fn Model.review(edit self) -> List<Release> {
  var releases = List<Release>()
  while @next_release() is some(release) {
    for edit order in @orders {
      if order.id == release.job { order.is_released = true }
    }

    releases.push(release)
  }

  releases
}

fn Model.add_stage(edit self, name: Str, limit: Duration, mark: Duration?) fails Refusal {
  if @limits.has(name) { fail :duplicate_stage(name) }
  if limit < 0s { fail :negative_limit(name) }
  if mark is some(amount) {
    if amount < 0s { fail :negative_feed_mark(name) }
    @marks[name] = amount
  }

  @limits[name] = limit
}

fn Model.set_limit(edit self, name: Str, limit: Duration) fails Refusal {
  if not @limits.has(name) { fail :unknown_stage(name) }
  if limit < 0s { fail :negative_limit(name) }
  @limits[name] = limit
}

fn Model.set_feed_at(edit self, name: Str, mark: Duration?) fails Refusal {
  if not @limits.has(name) { fail :unknown_stage(name) }
  if mark is some(amount) {
    if amount < 0s { fail :negative_feed_mark(name) }
    @marks[name] = amount
  } else {
    _ = @marks.swap_remove(name)
  }
}

fn Model.add_job(edit self, id: Str, due: Int, steps: List<Step>) fails Refusal {
  if @orders.any(order => order.id == id) { fail :duplicate_job(id) }
  if steps.is_empty() { fail :empty_route }
  var total = @orders.sum(order => order.steps.sum(step => step.work.micros()))
  for step in steps {
    if not @limits.has(step.stage) { fail :unknown_stage(step.stage) }
    if step.work <= 0s { fail :no_work_at(step.stage) }
    total += step.work.micros()
    if total > 1 << 60 { fail :too_much_work }
  }

  @orders.push(Order { id, due, steps })
}

fn Model.find(self, id: Str) -> Int fails Refusal {
  @orders.find_where(order => order.id == id) else fail :unknown_job(id)
}

fn Model.find_at(self, id: Str, stage: Str, step: Int?) -> Int fails Refusal {
  index = @find(id)
  order = @orders[index]
  if not order.is_released { fail :not_released(id) }
  if order.steps[order.done].stage != stage { fail :job_is_at(order.steps[order.done].stage) }
  if step is not none and step != order.done + 1 { fail :job_is_on_step(order.done + 1) }
  index
}

fn Model.finish_step(edit self, id: Str, stage: Str, step: Int?) -> Text? fails Refusal {
  index = @find_at(id, stage, step)
  edit order = @orders[index]
  order.done += 1
  order.worked = 0s
  if order.steps.get(order.done) is some(next) { return next.stage }
  _ = @orders.remove(index)
  none
}

fn Model.report_work_left(edit self, id: Str, stage: Str, left: Duration, step: Int?)
    fails Refusal {
  index = @find_at(id, stage, step)
  edit order = @orders[index]
  work = order.steps[order.done].work
  if left < 0s or left > work { fail :work_left_out_of_range(work) }
  order.worked = work - left
}

fn Model.set_due(edit self, id: Str, due: Int) fails Refusal {
  index = @find(id)
  @orders[index].due = due
}

fn Model.set_paused(edit self, id: Str, is_paused: Bool) fails Refusal {
  index = @find(id)
  if @orders[index].is_released { fail :already_released(id) }
  @orders[index].is_paused = is_paused
}

fn Model.cancel(edit self, id: Str) fails Refusal { _ = @orders.remove(@find(id)) }

// Amounts are a few units each, so that ties, exact fits and rounding are all common.
type Small = Int where -1 <= it <= 13
type Station = saw | weld | paint | polish | pack
type Positive = Int where 1 <= it <= 13
type Visit { pick: u8, work: Positive }
type Settings { limit: Small, feed_at: Small? }

// A report names the stage that the job is at, unless it's given another. If it has an Offset,
// it also gives a step's number, which is that far from the right one.
type Offset = Int where -2 <= it <= 2

type Change =
  | finish_step(Station?, Offset?)
  | work_left(Station?, Small, Offset?)
  | set_due(Small)
  | pause
  | resume
  | cancel

// A u8 picks one of the stages or jobs that are in the shop, so that most calls are good ones. A
// stray event may name any. A new job takes the id that it's given, or else a fresh one.
type Event =
  | add_stage(Station, Settings)
  | set_limit(Station, Small)
  | set_feed_at(Station, Small?)
  | set_cutoff(Small?)
  | add_job(Small?, Small, Visit, List<Visit>)
  | stray_job(Small, List<(Station, Small)>)
  | review
  | change(u8, Change)
  | stray_change(Small, Change)

// Makes a call on the shop and on the model. They have to give the same answer or refusal.
fn agree(in_shop: fn() fails Refusal, in_model: fn() fails Refusal) {
  var refusal: Refusal? = none, expected: Refusal? = none
  in_shop() catch e { refusal = e }
  in_model() catch e { expected = e }
  expect refusal == expected
}

fn change_both(edit shop: Shop, edit model: Model, id: Str, change: Change, unit: Duration) {
  (current, number) = model.orders
      .first_where(order => order.id == id)
      .map(it => (copy it.steps[it.done].stage, it.done + 1))
    else ("saw", 1)
  match change {
    :finish_step(station, offset) => {
      stage = station?.name else current
      step = offset.map(distance => number + distance)
      var next: Text? = none, expected: Text? = none
      agree(
        () => { next = shop.finish_step(id, stage, step) },
        () => { expected = model.finish_step(id, stage, step) },
      )

      expect next == expected
    }
    :work_left(station, left, offset) => {
      stage = station?.name else current
      step = offset.map(distance => number + distance)
      agree(
        () => shop.report_work_left(id, stage, left * unit, step),
        () => model.report_work_left(id, stage, left * unit, step),
      )
    }
    :set_due(due) => agree(() => shop.set_due(id, day(due)), () => model.set_due(id, due))
    :pause => agree(() => shop.pause(id), () => model.set_paused(id, true))
    :resume => agree(() => shop.resume(id), () => model.set_paused(id, false))
    :cancel => agree(() => shop.cancel(id), () => model.cancel(id))
  }

  expect (shop.job(id) is not none) == model.orders.any(order => order.id == id)
}

// The events take turns with the units, so a run with several has amounts of very different sizes.
fn compare(events: [Event], units: [Duration]) {
  var shop = Shop.new(), model = Model {}
  for number, event in events {
    unit = units[number % units.size]
    match event {
      :add_stage(station, settings) => {
        limit = settings.limit * 2 * unit
        mark = settings.feed_at.map(amount => amount * unit)
        agree(
          () => shop.add_stage(station.name, limit, mark),
          () => model.add_stage(station.name, limit, mark),
        )
      }
      :set_limit(station, amount) => agree(
        () => shop.set_limit(station.name, amount * 2 * unit),
        () => model.set_limit(station.name, amount * 2 * unit),
      )
      :set_feed_at(station, feed_at) => {
        mark = feed_at.map(amount => amount * unit)
        agree(
          () => shop.set_feed_at(station.name, mark),
          () => model.set_feed_at(station.name, mark),
        )
      }
      :set_cutoff(cutoff) => {
        shop.set_cutoff(cutoff.map(due => day(due)))
        model.cutoff = cutoff
      }
      :add_job(given, due, first, rest) => if not model.limits.is_empty() {
        id = if given is some(name) { "job {name}" } else { "{number}" }
        names = model.limits.keys()
        steps = ([first] + rest).map(visit => Step {
          stage: names[Int(visit.pick) % names.size],
          work: visit.work * unit,
        })

        agree(() => shop.add_job(id, day(due), steps), () => model.add_job(id, due, steps))
      }
      :stray_job(name, visits) => {
        id = "job {name}"
        steps = visits.map(((station, work)) => Step { stage: station.name, work: work * unit })
        agree(() => shop.add_job(id, day(0), steps), () => model.add_job(id, 0, steps))
      }
      :review => expect shop.review() == model.review()
      :change(pick, change) => if not model.orders.is_empty() {
        id = copy model.orders[Int(pick) % model.orders.size].id
        change_both(edit shop, edit model, id, change, unit)
      }
      :stray_change(name, change) => change_both(edit shop, edit model, "job {name}", change, unit)
    }

    stages = model.stages()
    expect shop.pool() == model.pool().map(order => order.id)
    expect shop.cutoff() == model.cutoff.map(due => day(due))
    expect shop.priority_job() == model.priority()?.id
    for station in Station.all { expect shop.stage(station.name) == stages.get(station.name) }
    giving_way = model.giving_way()
    for order in model.orders {
      var status = order.status(stages)
      if status == :fits and giving_way.get(order.id) is some(reservation) {
        status = :gives_way(reservation)
      }

      expect shop.job(order.id) == status
    }
  }
}

// One stage is fed when it's empty, one before that, and one never. The other two may come later.
const opening: List<Event> = [
  :add_stage(:saw, Settings { limit: 8, feed_at: 0 }),
  :add_stage(:weld, Settings { limit: 8, feed_at: 4 }),
  :add_stage(:paint, Settings { limit: 8, feed_at: none }),
]

test "a shop agrees with the model after every event" (events: List<Event>) {
  compare(each(opening, [], opening + [:set_cutoff(6)]) + events, [1us])
}

test "a shop agrees with the model on amounts of any size" (
  events: List<Event>,
  unit: Duration,
  more: [Duration],
) {
  compare(opening + events, [unit] + copy more)
}

// Now and then this is -1 or 0, which some calls refuse.
fn random_small(edit rng: random.Rng) -> Small { rng.below(15) - 1 }

fn random_station(edit rng: random.Rng) -> Station { Station.all[rng.below(Station.all.size)] }

fn random_settings(edit rng: random.Rng) -> Settings {
  feed_at: Small? = match rng.below(3) {
    0 => none
    1 => 0
    else => random_small(edit rng)
  }

  Settings { limit: random_small(edit rng), feed_at }
}

fn random_visit(edit rng: random.Rng) -> Visit {
  Visit { pick: u8(rng.below(256)), work: 1 + rng.below(13) }
}

fn random_job(edit rng: random.Rng) -> Event {
  given: Small? = if rng.below(3) == 0 { random_small(edit rng) } else { none }
  rest = List.filled_by(rng.below(4), _ => random_visit(edit rng))
  :add_job(given, random_small(edit rng), random_visit(edit rng), rest)
}

fn random_change(edit rng: random.Rng) -> Change {
  station: Station? = if rng.below(10) == 0 { random_station(edit rng) } else { none }
  offset: Offset? = match rng.below(8) {
    0 => rng.below(5) - 2
    1..=4 => 0
    else => none
  }

  match rng.below(29) {
    0 => :cancel
    1 => :set_due(random_small(edit rng))
    2..=5 => :work_left(station, random_small(edit rng), offset)
    // Resuming is the likelier, so that most of the pool can move.
    6..=7 => :pause
    8..=13 => :resume
    else => :finish_step(station, offset)
  }
}

fn random_event(edit rng: random.Rng) -> Event {
  match rng.below(46) {
    0..=4 => random_job(edit rng)
    5 => :stray_job(
      random_small(edit rng),
      List.filled_by(rng.below(3), _ => (random_station(edit rng), random_small(edit rng))),
    )
    6..=10 => :review
    11 => :set_limit(random_station(edit rng), random_small(edit rng))
    12 => :add_stage(random_station(edit rng), random_settings(edit rng))
    13 => :stray_change(random_small(edit rng), random_change(edit rng))
    14 => :set_feed_at(random_station(edit rng), random_settings(edit rng).feed_at)
    15 => :set_cutoff(if rng.below(3) == 0 { none } else { random_small(edit rng) })
    else => :change(u8(rng.below(256)), random_change(edit rng))
  }
}

// With the largest unit, a few jobs are all that a shop can hold.
const scales: List<List<Duration>> = [
  [1us],
  [9h + 1us],
  [(1 << 54) * 1us],
  [1us, 1s, 7m, 30h, 1000h, 100_000h + 1us, (1 << 52) * 1us],
]

// Generated lists are short, and seldom take a job to the end of its route.
test "a shop agrees with the model over a long, busy run" {
  var rng = random.new(each(1, 2, 3))
  events = each(opening, []) + List.filled_by(2000, _ => random_event(edit rng))
  compare(events, each(scales))
}

test "a shop agrees with the model in a crowded shop, where many jobs are due together" {
  var rng = random.new(4)
  crowd = List.filled_by(450, _ => random_job(edit rng))
  compare(opening + crowd + List.filled_by(500, _ => random_event(edit rng)), [each(1us, 9h)])
}

// A long run fills its pool with jobs that can't move, so these start afresh, mostly with a cutoff.
test "a shop agrees with the model over many short runs" {
  var rng = random.new(each(0..300))
  cutoff: Small? = if rng.below(10) == 0 { none } else { 6 + rng.below(8) }
  crowd = List.filled_by(12, _ => random_job(edit rng))
  events = List.filled_by(120, _ => random_event(edit rng))
  compare(opening + [:set_cutoff(cutoff)] + crowd + events, [1us])
}
