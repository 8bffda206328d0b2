// Times work by the processor's clock, so that other programs on the machine don't count.
import runtime

// Logs how long some work takes, and returns its answer with that time.
pub fn timed<T: Owned, E>(label: Str, work: fn() -> T fails E) -> (T, Duration) fails E {
  start = processor_time()
  answer = work()
  taken = processor_time() - start
  Log.line("{F64(taken.micros()) / 1000.0} ms: {label}")
  (answer, taken)
}

fn processor_time() -> Duration {
  1us * (runtime.read(:cpu_micros) else panic("there's no processor clock"))
}

pub fn expect_within(taken: Duration, limit: Duration) {
  if taken > limit { panic("that should take at most {limit}") }
}

// This leaves room for a noisy machine.
pub fn expect_about(taken: Duration, usual: Duration) { expect_within(taken, usual * 3 + 300ms) }
