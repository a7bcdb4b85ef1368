// Compares the times of two jobs. Only built code can be timed, so the scripts in test/ run the
// programs that use this.

const fewest_rounds = 3
const patience = 10s

// Says whether `work` takes at most `limit` times as long as `baseline`. Each says whether its
// answer was right. They take turns, and the best time of each counts, so that a busy machine
// doesn't matter.
pub fn is_within(what: Str, limit: Int, baseline: fn() -> Bool, work: fn() -> Bool) -> Bool {
  var best = 24h, best_baseline = 24h, rounds = 0
  began = Clock.monotonic()
  while rounds < fewest_rounds
      or (best > best_baseline * limit and Clock.monotonic() - began < patience) {
    best_baseline = min(best_baseline, time_of(what, baseline))
    best = min(best, time_of(what, work))
    rounds += 1
  }

  is_quick = best <= best_baseline * limit
  verdict = if is_quick { "within" } else { "OVER" }
  Console.print("{what} takes {best}, which is {verdict} {limit} times {best_baseline}")
  is_quick
}

fn time_of(what: Str, job: fn() -> Bool) -> Duration {
  start = Clock.monotonic()
  if not job() { panic("{what} gives a wrong answer") }
  Clock.monotonic() - start
}
