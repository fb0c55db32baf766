// Times a benchmark's work.

import ./failure { Failure }

const tries = 3

pub fn timed<E>(work: fn() fails E) -> Duration fails E {
  start = Clock.monotonic()
  work()
  Clock.monotonic() - start
}

// Checks that the first time that `measure` returns is at most `most` times the second. Other work
// on the machine only ever adds time, so a ratio that's too high gets more tries.
pub fn check_ratio<E>(title: Str, most: Int, measure: fn() -> (Duration, Duration) fails E)
    fails E | Failure {
  for _ in 0..tries {
    (time, yardstick) = measure()
    Console.print("{title}: {time.ms()} ms, against {yardstick.ms()}")
    if time <= yardstick * most { return }
  }

  fail Failure.too_slow(title)
}
