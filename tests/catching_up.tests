// A shop that's about 80% busy stops for three days, and then has to work off its backlog.
import workgate { Shop, Step }
import ./helpers { steps }

// A job, and how far the floor has got with it. Times are in hours.
data Ticket { id: Text, added: Int, route: List<Step>, step: Size = 0, worked: Duration = 0s }

data Outcome { longest_wait: Int = 0, late_jobs: Int = 0, latest: Int = 0 }

const days = 365
const hours_stopped = 72
const hours_allowed = 48

fn at_hour(hour: Int) -> Moment { Moment.epoch() + hour * 1h }

fn daily_routes() -> List<List<Step>> {
  [steps([("weld", 5h), ("saw", 9h)]), steps([("weld", 6h)]), steps([("saw", 10h), ("weld", 9h)])]
}

// Each stage works on one step at a time, in the order that they reach it. Returns the tickets
// whose steps were finished in this hour.
fn work_an_hour(edit lines: Map<Text, Deque<Ticket>>) -> List<Ticket> {
  var finished = List<Ticket>()
  for _, edit line in lines {
    var ticket = line.pop_front() else continue
    ticket.worked += 1h
    is_done = ticket.worked == ticket.route[ticket.step].work
    if is_done { finished.push(ticket) } else { line.push_front(ticket) }
  }

  finished
}

fn run_a_year(has_cutoff: Bool) -> Outcome {
  var shop = Shop.new(), lines = Map<Text, Deque<Ticket>>(), waiting = Map<Text, Ticket>()
  for name in ["saw", "weld"] {
    shop.add_stage(name, limit: 10h)
    lines[name] = Deque()
  }

  var outcome = Outcome {}, hour = 0
  while hour < days * 24 or not waiting.is_empty() or lines.any((_, line) => not line.is_empty()) {
    finished = if hour > hours_stopped { work_an_hour(edit lines) } else { [] }
    for ticket in finished {
      stage = ticket.route[ticket.step].stage
      if shop.finish_step(ticket.id, stage, step: ticket.step + 1) is some(next) {
        lines[next].push_back(Ticket { ..ticket, step: ticket.step + 1, worked: 0s })
      } else if hour > ticket.added + hours_allowed {
        outcome.late_jobs += 1
        outcome.latest = max(outcome.latest, hour - ticket.added - hours_allowed)
      }
    }

    if hour % 24 == 0 and hour < days * 24 {
      for number, route in daily_routes() {
        id = "{hour}/{number}"
        shop.add_job(id, at_hour(hour + hours_allowed), route)
        waiting[id] = Ticket { id, added: hour, route }
      }
    }

    if has_cutoff { shop.set_cutoff(at_hour(hour)) }
    for release in shop.review() {
      ticket = waiting.swap_remove(release.job) else panic("only a waiting job is released")
      outcome.longest_wait = max(outcome.longest_wait, hour - ticket.added)
      lines[release.first_stage].push_back(ticket)
    }

    hour += 1
  }

  outcome
}

test "a shop with no cutoff catches up" {
  outcome = run_a_year(has_cutoff: false)
  expect outcome.longest_wait == 77 and outcome.late_jobs == 30
}

test "a shop whose cutoff is kept at the present catches up" {
  expect run_a_year(has_cutoff: true) == Outcome { longest_wait: 77, late_jobs: 35, latest: 44 }
}
