// What the scripts in this folder share. They time the package, which the tests in tests/ can't do,
// since their clock is simulated.

type Problem = wrong_answer(Text) | too_slow(Duration)

pub fn check(is_right: Bool, what: Str) {
  if not is_right { fail Problem.wrong_answer(what) }
}

// Does the work, and prints and returns how long it took.
pub fn time_of<E>(label: Str, work: fn() fails E) -> Duration {
  start = Clock.monotonic()
  work()
  taken = Clock.monotonic() - start
  Console.print("{label}: {taken}")
  taken
}

pub fn check_time<E>(label: Str, limit: Duration, work: fn() fails E) {
  taken = time_of(label, work)
  if taken >= limit { fail Problem.too_slow(taken) }
}
