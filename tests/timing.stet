// Compares the times of two jobs. Only built code can be timed, so the scripts in test/ run the
// programs that use this.

// The jobs are timed at least `fewest` times. While the work is over its limit, they're timed again
// until `patience` has run out.
pub data Rounds { fewest: Int = 3, patience: Duration = 10s }

pub fn Rounds.exactly(count: Int) -> Rounds { Rounds { fewest: count, patience: 0s } }

// Says whether `work` takes less than `limit` times as long as `baseline`. Each says whether its
// answer was right. They take turns, and the best time of each counts, so that a busy machine
// doesn't matter.
//
// This is inline since a call can make a short baseline twice as slow, which would loosen a limit.
pub inline fn is_within(
  what: Str,
  limit: Int,
  baseline: fn() -> Bool,
  work: fn() -> Bool,
  rounds: Rounds = Rounds {},
) -> Bool {
  var best = 24h, best_baseline = 24h, done = 0, is_quick = false
  began = Clock.monotonic()
  while done < rounds.fewest or (not is_quick and Clock.monotonic() - began < rounds.patience) {
    best_baseline = min(best_baseline, time_of(what, baseline))
    best = min(best, time_of(what, work))
    is_quick = best < best_baseline * limit
    done += 1
  }

  verdict = if is_quick { "within" } else { "OVER" }
  Console.print("{what} takes {best}, which is {verdict} {limit} times {best_baseline}")
  is_quick
}

inline fn time_of(what: Str, job: fn() -> Bool) -> Duration {
  start = Clock.monotonic()
  if not job() { panic("{what} gives a wrong answer") }
  Clock.monotonic() - start
}
