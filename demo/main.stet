// A metal shop works through seven orders. Each hour it moves the cutoff up to the present, reviews
// the pool, does an hour's work at each stage, and reports the steps that were finished.
import workgate { Shop, Step }

data Order { id: Text, due_in: Duration, steps: List<(Text, Duration)> }

const orders: List<Order> = [
  Order { id: "gate", due_in: 8h, steps: [("saw", 2h), ("weld", 4h)] },
  Order { id: "stairs", due_in: 24h, steps: [("saw", 3h), ("weld", 6h)] },
  Order { id: "shelf", due_in: 6h, steps: [("saw", 1h), ("paint", 2h)] },
  Order { id: "rail", due_in: 12h, steps: [("saw", 2h), ("weld", 2h), ("paint", 3h)] },
  Order { id: "hinge", due_in: 1h, steps: [("weld", 2h)] },
  Order { id: "frame", due_in: 2h, steps: [("saw", 1h), ("weld", 6h)] },
  Order { id: "sign", due_in: 16h, steps: [("weld", 1h), ("paint", 2h)] },
]

// A released order on the floor. A real program would hear about these from its machines or people.
data Ticket { order: Order, step: Size = 0, worked: Duration = 0s }

// Each stage works on its tickets in the order that they reached it.
type Floor { lines: Map<Text, Deque<Ticket>> = Map() }

fn Floor.send(edit self, stage: Str, take ticket: Ticket) {
  @lines.get_or_insert(stage, Deque()).push_back(ticket)
}

// Returns each stage that finished a step in this hour, with the step's ticket.
fn Floor.work_an_hour(edit self) -> List<(Text, Ticket)> {
  var finished = List<(Text, Ticket)>()
  for stage, edit line in @lines {
    var ticket = line.pop_front() else continue
    ticket.worked += 1h
    (_, work) = ticket.order.steps[ticket.step]
    if ticket.worked < work { line.push_front(ticket) } else { finished.push((stage, ticket)) }
  }

  finished
}

fn release_work(edit shop: Shop, edit floor: Floor, start: Moment, hour: Int) {
  earlier_priority = shop.priority_job()
  shop.set_cutoff(start + hour * 1h)
  for release in shop.review() {
    reason = if release.kind == :early { " early, since {release.first_stage} is idle" } else { "" }
    Console.print("hour {hour}: released {release.job}{reason}")
    order = orders.first_where(order => order.id == release.job) else panic("each job is an order")
    floor.send(release.first_stage, Ticket { order })
  }

  if shop.priority_job() is some(id) and earlier_priority != id {
    Console.print("hour {hour}: {id} is due, and reserves room")
    print_pool(shop)
  }
}

fn print_pool(shop: Shop) {
  for id in shop.pool() {
    match shop.job(id) {
      some(:blocked(bottleneck)) => Console.print(
        "        {id} waits for {bottleneck.shortfall / 1m} minutes of room at {bottleneck.stage}"
      )
      some(:gives_way(reservation)) =>
        Console.print("        {id} gives way to {reservation.job} at {reservation.stage}")
      else => {}
    }
  }
}

fn main() {
  var shop = Shop.new(), floor = Floor {}
  for stage in ["saw", "weld", "paint"] { shop.add_stage(stage, limit: 4h) }
  start = Clock.now()
  for order in orders {
    steps = order.steps.map(((stage, work)) => Step { stage, work })
    shop.add_job(order.id, start + order.due_in, steps)
  }

  var hour = 0
  release_work(edit shop, edit floor, start, hour)
  print_pool(shop)
  while floor.lines.any((_, line) => not line.is_empty()) {
    hour += 1
    for (stage, ticket) in floor.work_an_hour() {
      if shop.finish_step(ticket.order.id, stage, step: ticket.step + 1) is some(next) {
        floor.send(next, Ticket { order: ticket.order, step: ticket.step + 1 })
      } else {
        Console.print("hour {hour}: finished {ticket.order.id}")
      }
    }

    release_work(edit shop, edit floor, start, hour)
  }
}
