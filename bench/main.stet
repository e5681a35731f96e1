// Times a shop of 50 stages, with the given number of jobs and of steps in each job's route. With
// `cutoff`, every job is overdue.
import random
import workgate { Shop, Step }

const stage_count = 50

fn timed<E>(label: Str, work: fn() fails E) {
  start = Clock.monotonic()
  work()
  Console.print("{label}: {Clock.monotonic() - start}")
}

fn add_jobs(edit shop: Shop, job_count: Int, step_count: Int) {
  var rng = random.new(1)
  for number in 0..job_count {
    steps = List.filled_by(step_count, _ => Step {
      stage: "stage {rng.below(stage_count)}",
      work: (1 + rng.below(120)) * 1m,
    })

    shop.add_job("job {number}", Moment.epoch() + rng.below(10_000) * 1h, steps)
  }
}

fn release_and_finish(edit shop: Shop) {
  for release in shop.review() {
    var stage = release.first_stage
    while shop.finish_step(release.job, stage) is some(next) { stage = next }
  }
}

fn main() -> u8 {
  args = Env.args()
  has_cutoff = args.last() is some(word) and word == "cutoff"
  counts = args[..args.size - if has_cutoff { 1 } else { 0 }]
  [some(job_count), some(step_count)] = counts.map(arg => Size.of(try arg.to_int())) else {
    Log.line("usage: bench JOBS STEPS [cutoff]")
    return 2
  }

  var shop = Shop.new()
  for number in 0..stage_count { shop.add_stage("stage {number}", limit: 40h) }
  timed("add the jobs", () => add_jobs(edit shop, job_count, step_count))
  if has_cutoff {
    timed("set the cutoff", () => shop.set_cutoff(Moment.epoch() + 10_000h))
  }

  timed("fill the shop once, and empty it", () => release_and_finish(edit shop))
  _ = shop.review()
  timed("review a full shop", () => { _ = shop.review() })
  timed("raise every limit", () => {
    for number in 0..stage_count {
      shop.set_limit("stage {number}", 2h * job_count * step_count)
    }
  })

  timed("release and finish the rest", () => release_and_finish(edit shop))
  0
}
